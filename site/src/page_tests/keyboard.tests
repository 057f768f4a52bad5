// Playing by the keyboard alone.
import test_tabs { css, wait }
import ./helpers/opening { open_marsh }
import ./helpers/picture { pass }
import ./helpers/playing { at_cell, dab, drag, read_cell }
import ./helpers/reading { bundles, picked, pressed, readout, text }

with test_tabs

// What's left in the store and what's in the water, after a dab and a drag with each tool in turn.
fn work_of_each_tool(uses_keys: Bool) -> List<Text> {
  tab = open_marsh()
  tab.press("h")
  wait(1s)  // Now there's water for the rake.
  tab.press("p")
  tab.press("tab")
  var figures = List<Text>()
  for tool in ["1", "3", "1", "2", "4"] {
    tab.press(tool)
    if uses_keys {
      for key in ["left", "space", "down", "down", "shift+right", "shift+up", "up"] {
        tab.press(key)
      }
    } else {
      dab(tab, at_cell(94, 60))
      drag(tab, at_cell(94, 64), at_cell(96, 64))
      drag(tab, at_cell(96, 64), at_cell(96, 62))
    }

    figures.push("{bundles(tab)} {text(tab, ".ledger dd")}")
  }

  tab.close()
  figures
}

test "each tool has its own key, and two more toggle the pace" {
  set_time_limit(480s)
  tab = open_marsh()
  for (key, tool) in [
    ("2", "Screen"), ("3", "Sickle"), ("4", "Rake"), ("5", "Move"), ("1", "Reeds"),
  ] {
    tab.press(key)
    expect pressed(tab, ".toolbar") == tool
  }

  for (key, pace) in [
    ("h", "Hurry"), ("p", "Pause"), ("p", "Play"), ("h", "Hurry"), ("h", "Play"),
  ] {
    tab.press(key)
    expect pressed(tab, ".time-controls") == pace
  }
}

test "reeds can be planted with the keyboard alone" {
  set_time_limit(480s)
  tab = open_marsh()
  for key in ["tab", "up", "enter"] { tab.press(key) }
  expect bundles(tab) == 2468
}

test "each tool does the same by the keyboard as by the mouse" {
  set_time_limit(480s)
  by_mouse = work_of_each_tool(false)
  expect Set.of(by_mouse).size >= 4 and work_of_each_tool(true) == by_mouse
}

test "the keyboard's ring reaches each corner of a zoomed map, and the window follows it" {
  set_time_limit(480s)
  tab = open_marsh()
  for key in ["p", "tab", "+", "+", "+"] { tab.press(key) }
  for (across, down, corner) in [("left", "up", 0.0), ("right", "down", 1.0)] {
    for _ in 0..96 { tab.press(across) }
    for _ in 0..60 { tab.press(down) }
    pass(tab, 100ms)

    // Heron is in column 42, and Egret in column 147.
    middles = tab.bounding_boxes(css(".label")).map(box => box.x + box.width / 2.0)
    cell = (middles[6] - middles[0]) / 105.0
    expect cell > 7.0 and (middles[0] + (192.0 * corner - 42.0) * cell - 960.0 * corner).abs() < 2.0
    inward = 3.2 * cell * 0.707 * (1.0 - 2.0 * corner)
    expect tab.color_at(css("canvas"), 960.0 * corner + inward, 600.0 * corner + inward).r > 200
    tab.set_gpu_drawing(false)
  }
}

test "the keyboard alone turns on Water, picks Teal, reads a cell and drops Teal" {
  set_time_limit(480s)
  tab = open_marsh()
  for key in ["p", "c"] { tab.press(key) }
  for _ in 0..8 { tab.press("tab") }
  for key in ["enter", "down", "down", "down", "enter"] { tab.press(key) }
  expect picked(tab) == "Teal"

  // The list's own keys go no further, though two of its letters are shortcuts.
  for key in ["enter", "h", "c", "escape"] { tab.press(key) }
  expect picked(tab) == "Teal" and pressed(tab, ".time-controls") == "Pause"
  for _ in 0..7 { tab.press("shift+tab") }
  tab.press("left")
  for _ in 0..8 { tab.press("up") }
  by_keys = readout(tab)
  expect text(tab, ".chart-key h2 b") == "Water" and by_keys.starts_with("Water 4")
  tab.press("escape")
  expect picked(tab) == "House" and read_cell(tab, 94.0, 44.0) == by_keys
}
