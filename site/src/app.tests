import test_tabs { BrowserTab, TestColor, css, open_blank_tab, open_tab, wait }

with test_tabs

// The window is 960 by 600, so a cell is five pixels wide.
fn open_marsh() -> BrowserTab {
  tab = open_blank_tab()
  tab.add_gpu()
  tab.resize(960, 600)
  tab.set_frame_rate(10)
  tab.visit("/")
  pass(tab, 100ms)
  tab
}

// Drawing in software is slow, so it's only turned on for a moment before each look.
fn pass(tab: BrowserTab, time: Duration) {
  tab.set_gpu_drawing(false)
  wait(time)
  tab.set_gpu_drawing(true)
  wait(200ms)
}

fn color(tab: BrowserTab, column: F64, row: F64) -> TestColor {
  tab.color_at(css("canvas"), column * 5.0, row * 5.0)
}

fn is_water(seen: TestColor) -> Bool { seen.b > seen.r + 15 and seen.g > seen.r }

fn is_mud(seen: TestColor) -> Bool { seen.r > seen.g > seen.b }

test "the tide comes in over the mud" {
  set_time_limit(120s)
  tab = open_marsh()
  pass(tab, 8s)
  expect is_water(color(tab, 60.0, 117.0)) and is_mud(color(tab, 84.0, 50.0))
  pass(tab, 10s)
  expect is_water(color(tab, 84.0, 50.0))
}

// How many of 25 points, a cell apart round this one, have a color of this kind.
fn count_near(tab: BrowserTab, column: F64, row: F64, is_kind: fn(TestColor) -> Bool) -> Int {
  var count = 0
  for k in 0..25 {
    count += Int(is_kind(color(tab, column + F64(k % 5 - 2), row + F64(k / 5 - 2))))
  }

  count
}

test "there are woods on the shore" {
  set_time_limit(120s)
  expect count_near(open_marsh(), 8.0, 8.0, seen => seen.r < 50 and seen.g > seen.r + 20) > 2
}

test "a browser with no GPU is told so" {
  expect open_tab("/").is_visible("This page needs WebGPU.")
}
