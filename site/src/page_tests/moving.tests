// Zooming and moving the map.
import test_tabs { css, wait }
import ../rules/bay
import ./helpers/checks { expect_map_to_have_moved }
import ./helpers/opening { open_marsh, open_to_mow }
import ./helpers/picture { color, is_mud, look }
import ./helpers/playing { at_cell, drag, scroll_to_zoom }
import ./helpers/reading { bundles, cell_width, house_on_screen }

with test_tabs

test "the wheel zooms in on the middle of the flat" {
  set_time_limit(480s)
  tab = open_marsh()
  scroll_to_zoom(tab, 4)
  look(tab)

  // The bottom of the window was all sea.
  expect [20.0, 60.0, 100.0, 140.0].any(column => is_mud(color(tab, column, 117.0)))
}

test "with no tool, a drag moves the map and spends nothing" {
  set_time_limit(480s)
  tab = open_marsh()
  tab.click("Move")
  scroll_to_zoom(tab, 2)
  wait(200ms)
  teal = house_on_screen(tab, 3)
  drag(tab, at_cell(100, 50), at_cell(110, 50))
  wait(200ms)
  expect_map_to_have_moved(tab, teal, 50, 0)
  expect bundles(tab) == 2500
}

test "two fingers zoom the map and use no tool, even once one has lifted" {
  set_time_limit(480s)
  (tab, canvas) = (open_marsh(), css("canvas"))
  tab.finger_down(canvas, 440.0, 300.0)
  tab.finger_down(canvas, 520.0, 300.0, finger: 2)
  tab.finger_move(canvas, 400.0, 300.0)
  tab.finger_move(canvas, 560.0, 300.0, finger: 2)
  tab.finger_up(finger: 2)
  tab.finger_move(canvas, 450.0, 300.0)
  tab.finger_up()
  wait(200ms)

  // A cell is now ten pixels wide, and the map's middle, at column 96, has moved 50 to the right.
  for k, box in tab.bounding_boxes(css(".label"))[..7] {
    expect (box.x + box.width / 2.0 - 530.0 - (F64(bay.sites[k].at.x) - 96.0) * 10.0).abs() < 1.0
  }

  expect bundles(tab) == 2500
}

test "with no tool, the arrows move the map, Enter does nothing, and + and - zoom within limits" {
  set_time_limit(480s)
  tab = open_to_mow()
  tab.click("Move")
  for _ in 0..3 { tab.press_in(css("canvas"), "+") }
  wait(100ms)
  teal = house_on_screen(tab, 3)
  for key in ["right", "down", "enter"] { tab.press(key) }
  expect bundles(tab) == 2500
  expect_map_to_have_moved(tab, teal, -96, -60)

  for (key, limit) in [("+", 30.0), ("-", 5.0)] {
    for _ in 0..20 { tab.press(key) }
    wait(100ms)
    expect (cell_width(tab) - limit).abs() < 0.01
  }
}
