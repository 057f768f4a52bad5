// What the GPU has drawn. A test has to `look` before it asks for a color.
import test_tabs { BrowserTab, TestColor, css, wait }

pub fn look(tab: BrowserTab) {
  tab.set_gpu_drawing(true)
  wait(100ms)
}

// Drawing in software is slow, so it's only turned on for a moment before each look.
pub fn pass(tab: BrowserTab, time: Duration) {
  tab.set_gpu_drawing(false)
  wait(time)
  look(tab)
}

// The picture's color at a place on the map, which mustn't be zoomed in.
pub fn color(tab: BrowserTab, column: F64, row: F64) -> TestColor {
  tab.color_at(css("canvas"), column * 5.0, row * 5.0)
}

pub fn color_of_cell(tab: BrowserTab, cell: Int) -> TestColor {
  color(tab, F64(cell % 192) + 0.5, F64(cell / 192) + 0.5)
}

// How many of 25 points, a cell apart round this one, have a color of this kind.
pub fn count_near(tab: BrowserTab, column: F64, row: F64, is_kind: fn(TestColor) -> Bool) -> Int {
  var count = 0
  for k in 0..25 {
    count += Int(is_kind(color(tab, column + F64(k % 5 - 2), row + F64(k / 5 - 2))))
  }

  count
}

pub fn is_water(seen: TestColor) -> Bool { seen.b > seen.r + 15 and seen.g > seen.r }

pub fn is_mud(seen: TestColor) -> Bool { seen.r > seen.g > seen.b }

pub fn is_green(seen: TestColor) -> Bool { seen.g > seen.r + 10 and seen.g > seen.b + 30 }

pub fn is_gold(seen: TestColor) -> Bool { seen.r > 225 and seen.g > 195 and seen.b < seen.r - 40 }

pub fn is_red(seen: TestColor) -> Bool { seen.r > seen.g + 70 }

pub fn is_magenta(seen: TestColor) -> Bool { seen.r > 180 and seen.g < 90 and seen.b > 120 }
