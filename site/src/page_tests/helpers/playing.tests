// What a player does.
import test_tabs { BrowserTab, css, role, wait }
import ../../rules/bay
import ./reading { card, readout }

// A place in the window, in pixels.
pub data Spot { x: F64, y: F64 }

pub fn at_pixel(x: F64, y: F64) -> Spot { Spot { x, y } }

// This and `at_house` go by the map's cells, so it mustn't be zoomed in, nor the window resized.
pub fn at_cell(column: F64, row: F64) -> Spot { at_pixel(column * 5, row * 5) }

pub fn at_house(house: Int, east: F64 = 0, south: F64 = 0) -> Spot {
  at = bay.sites[house].at.to_f64()
  at_cell(at.x + east, at.y + south)
}

// The mouse gets anywhere in one move, a slow one goes so many pixels in each, and a finger takes
// eight. The keys only go east, by ten pixels a press.
pub type Device = mouse | slow_mouse(F64) | finger | keys

pub fn drag(tab: BrowserTab, from: Spot, to: Spot, using: Device = :mouse) {
  put_down(tab, from, using: using)
  slide(tab, from, to, using: using)
  lift(tab, using: using)
}

// A click or a tap.
pub fn dab(tab: BrowserTab, at: Spot, using: Device = :mouse) {
  put_down(tab, at, using: using)
  lift(tab, using: using)
}

// These three are the parts of a drag, for a test that does something on the way.
pub fn put_down(tab: BrowserTab, at: Spot, using: Device = :mouse) {
  match using {
    :mouse | :slow_mouse(_) => {
      point(tab, at)
      tab.pointer_down()
    }
    :finger => tab.finger_down(css("canvas"), at.x, at.y)
    :keys => {
      point(tab, at)
      tab.focus(css("canvas"))
      tab.key_down("shift")
    }
  }
}

pub fn slide(tab: BrowserTab, from: Spot, to: Spot, using: Device = :mouse) {
  (across, down) = (to.x - from.x, to.y - from.y)
  match using {
    :mouse => point(tab, to)
    :slow_mouse(step) => for k in 1..=(across.hypot(down) / step).ceil().to_int_clamped() {
      share = min(F64(k) * step / across.hypot(down), 1.0)
      point(tab, at_pixel(from.x + across * share, from.y + down * share))
    }
    :finger => tab.finger_move(css("canvas"), to.x, to.y)
    :keys => {
      expect across >= 0.0 and down == 0.0
      for _ in 0..(across / 10.0).to_int_clamped() { tab.press("right") }
    }
  }
}

pub fn lift(tab: BrowserTab, using: Device = :mouse) {
  match using {
    :mouse | :slow_mouse(_) => tab.pointer_up()
    :finger => tab.finger_up()
    :keys => tab.key_up("shift")
  }
}

// Moves the mouse, with its button up or down.
pub fn point(tab: BrowserTab, at: Spot) { tab.point_at(css("canvas"), at.x, at.y) }

pub fn scroll_to_zoom(tab: BrowserTab, turns: Int) {
  for _ in 0..turns { tab.scroll_by(css("canvas"), 0.0, -200.0) }
}

// Makes four drags, along the sides of a square.
pub fn drag_round(tab: BrowserTab, house: Int) {
  for south in [-4.0, 4.0] {
    drag(tab, at_house(house, east: -4, south: south), at_house(house, east: 4, south: south))
  }

  for east in [-4.0, 4.0] {
    drag(tab, at_house(house, east: east, south: -4), at_house(house, east: east, south: 4))
  }
}

pub fn start_new_bay(tab: BrowserTab) {
  tab.click("New bay")
  tab.click("Start again")
}

pub fn pick_from_list(tab: BrowserTab, name: Str) {
  tab.click(css(".pilot-controls [aria-haspopup]"))
  tab.click(role(:menuitemradio, name))
  wait(100ms)
}

pub fn card_of(tab: BrowserTab, name: Str) -> List<Text> {
  pick_from_list(tab, name)
  card(tab)
}

pub fn read_cell(tab: BrowserTab, column: F64, row: F64) -> Text {
  point(tab, at_cell(column + 0.4, row + 0.4))
  readout(tab)
}
