// What a player does.
import test_tabs { BrowserTab, css, role, wait }
import ./reading { card, house_on_screen, readout }

pub fn drag(tab: BrowserTab, from_column: F64, to_column: F64, row: F64) {
  tab.point_at(css("canvas"), from_column * 5.0, row * 5.0)
  tab.pointer_down()
  tab.point_at(css("canvas"), to_column * 5.0, row * 5.0)
  tab.pointer_up()
}

pub fn drag_down(tab: BrowserTab, column: F32, from_row: F32, to_row: F32) {
  tab.point_at(css("canvas"), F64(column) * 5.0, F64(from_row) * 5.0)
  tab.pointer_down()
  tab.point_at(css("canvas"), F64(column) * 5.0, F64(to_row) * 5.0)
  tab.pointer_up()
}

// Drags due south from Curlew, in equal moves.
pub fn drag_south(tab: BrowserTab, cells: F64, moves: Int) {
  tab.point_at(css("canvas"), 355.0, 340.0)
  tab.pointer_down()
  for k in 1..=moves {
    tab.point_at(css("canvas"), 355.0, 340.0 + 5.0 * cells * F64(k) / F64(moves))
  }

  tab.pointer_up()
  wait(200ms)
}

// The mouse goes so many pixels in each move, and a finger takes eight moves.
pub type Hand = mouse(F64) | finger | keys

// Drags straight from the middle of the window, by so many pixels.
pub fn drag_by(tab: BrowserTab, hand: Hand, across: F64, down: F64) {
  (canvas, pixels) = (css("canvas"), across.hypot(down))
  tab.point_at(canvas, 480.0, 300.0)
  match hand {
    :mouse(step) => {
      tab.pointer_down()
      for k in 1..=(pixels / step).ceil().to_int_clamped() {
        share = min(F64(k) * step / pixels, 1.0)
        tab.point_at(canvas, 480.0 + across * share, 300.0 + down * share)
      }

      tab.pointer_up()
    }
    :finger => {
      tab.finger_down(canvas, 480.0, 300.0)
      tab.finger_move(canvas, 480.0 + across, 300.0 + down)
      tab.finger_up()
    }
    :keys => {
      tab.focus(canvas)
      tab.key_down("shift")
      for _ in 0..(across / 10.0).to_int_clamped() { tab.press("right") }
      tab.key_up("shift")
    }
  }

  wait(100ms)
}

pub fn drag_round_curlew(tab: BrowserTab) {
  for row in [64.0, 72.0] { drag(tab, 67.0, 75.0, row) }
  for column in [F32(67), 75] { drag_down(tab, column, 64, 72) }
}

pub fn tap_house(tab: BrowserTab, house: Int) {
  box = house_on_screen(tab, house)
  tab.finger_down(css("canvas"), box.x + box.width / 2.0 + 1.0, box.y + box.height / 2.0 + 1.0)
  tab.finger_up()
}

pub fn pick_from_list(tab: BrowserTab, name: Str) {
  tab.click(css(".pilot-controls [aria-haspopup]"))
  tab.click(role(:menuitemradio, name))
  wait(100ms)
}

pub fn card_of(tab: BrowserTab, name: Str) -> List<Text> {
  pick_from_list(tab, name)
  card(tab)
}

pub fn read_cell(tab: BrowserTab, column: F64, row: F64) -> Text {
  tab.point_at(css("canvas"), column * 5.0 + 2.0, row * 5.0 + 2.0)
  readout(tab)
}
