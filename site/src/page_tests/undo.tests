// When Undo is on offer, and what the page shows after it.
import test_tabs { BoundingBox, css, wait }
import ./helpers/checks { expect_inside, expect_map_to_have_moved }
import ./helpers/opening { fringe, open_at_high_water, open_marsh, open_paused, open_to_mow }
import ./helpers/picture { count_near, is_green, is_mud, look }
import ./helpers/playing {
  at_cell, at_pixel, card_of, dab, drag, lift, point, put_down, read_cell, scroll_to_zoom,
  start_new_bay,
}
import ./helpers/reading {
  bundles, can_undo, card, has_notice, house_on_screen, pressed, text, ticks_into_tide,
}

with test_tabs

test "Undo pulls a planting off the map, refunds it and says so" {
  set_time_limit(480s)
  tab = open_paused()
  drag(tab, at_cell(94.5, 44.5), at_cell(104.5, 44.5))
  look(tab)
  expect bundles(tab) == 2402 and count_near(tab, 103.0, 44.0, is_green) > 20
  tab.click("Undo")
  look(tab)
  expect bundles(tab) == 2500 and count_near(tab, 103.0, 44.0, is_mud) > 15
  expect has_notice(tab, "Undid Reeds: 98 bundles refunded. That was the whole drag.")
}

test "Ctrl+Z or ⌘Z takes back the drag that has just ended, even before the next frame" {
  set_time_limit(480s)
  tab = open_paused()
  tab.press("3")
  drag(tab, at_cell(62.5, 20.5), at_cell(82.5, 20.5))
  expect bundles(tab) == 2586
  tab.press(each("control+z", "meta+z"))
  expect bundles(tab) == 2500 and has_notice(tab, "Undid Sickle: 86 bundles repaid.")

  tab.press("2")
  for row in [45.0, 50.0] { dab(tab, at_cell(60, row)) }
  tab.press("control+z")
  drag(tab, at_cell(55, 55), at_cell(65, 55))
  expect bundles(tab) == 2500 - 12 - 60 and can_undo(tab)
}

test "the ledger, the readout and the pilot's way follow an Undo at once, even when paused" {
  set_time_limit(480s)
  tab = open_at_high_water()
  for key in ["c", "c", "c", "4"] { tab.press(key) }
  before = [text(tab, ".ledger"), read_cell(tab, 62.0, 35.0)]
  drag(tab, at_cell(62.5, 30.5), at_cell(62.5, 40.5))
  expect bundles(tab) == 2461 and read_cell(tab, 62.0, 35.0) != before[1]
  tab.click("Undo")
  expect bundles(tab) == 2500 and [text(tab, ".ledger"), read_cell(tab, 62.0, 35.0)] == before

  open = card_of(tab, "Curlew")
  tab.press("2")
  dab(tab, at_cell(71.5, 68.5))
  expect card(tab) != open and tab.count(css(".way-marks .screened")) > 0
  tab.click("Undo")
  expect card(tab) == open and tab.count(css(".way-marks .screened")) == 0
}

test "Undo is dimmed at first, once it's used, after twelve hours and in a new bay" {
  set_time_limit(480s)
  tab = open_paused()
  expect not can_undo(tab)
  tab.press("2")
  dab(tab, at_cell(60, 60))
  tab.press("1")
  drag(tab, at_cell(56, 45), at_cell(64, 45))
  dab(tab, at_cell(60, 117))
  expect bundles(tab) == 2408
  tab.click("Undo")
  expect bundles(tab) == 2488 and not can_undo(tab) and tab.is_focused("Undo")
  tab.press("control+z")
  expect bundles(tab) == 2488 and tab.count(css(".toast")) == 1

  drag(tab, at_cell(56, 45), at_cell(64, 45))
  expect can_undo(tab)
  start = ticks_into_tide(tab)
  tab.press("h")
  wait(4600ms)
  expect can_undo(tab) and ticks_into_tide(tab) == start - 30
  expect not can_undo(tab) and ticks_into_tide(tab) == start
  tab.press("p")
  store = bundles(tab)
  tab.press("control+z")
  expect bundles(tab) == store

  drag(tab, at_cell(100, 45), at_cell(110, 45))
  expect can_undo(tab)
  start_new_bay(tab)
  wait(200ms)
  tab.press("control+z")
  expect not can_undo(tab) and bundles(tab) == 2500
}

test "from a press to its release, Undo is dimmed and its key does nothing" {
  set_time_limit(480s)
  tab = open_paused()
  tab.press("2")
  dab(tab, at_cell(60, 45))
  put_down(tab, at_pixel(300, 300))
  for (x, store) in [(300.0, 2488), (320.0, 2464), (340.0, 2440)] {
    point(tab, at_pixel(x, 300))
    tab.press("control+z")
    expect not can_undo(tab) and bundles(tab) == store
  }

  lift(tab)
  expect can_undo(tab)
  tab.press("control+z")
  expect bundles(tab) == 2488
}

test "the keyboard alone takes back the whole of a drag that it made" {
  set_time_limit(480s)
  tab = open_marsh()
  for key in ["p", "tab", "enter"] { tab.press(key) }
  before = bundles(tab)
  tab.key_down("shift")
  for _ in 0..5 {
    tab.press("up")
    expect not can_undo(tab)
  }

  tab.key_up("shift")
  expect bundles(tab) < before - 50
  tab.press("control+z")
  expect bundles(tab) == before < 2500 and has_notice(tab, "That was the whole drag.")
}

test "a finger on a phone takes back a drag and keeps its tool, and the notice is on the screen" {
  set_time_limit(480s)
  tab = open_marsh()
  tab.resize(390, 664)
  for button in ["Pause", "Screen"] { tab.tap(button) }
  wait(100ms)
  drag(tab, at_pixel(150, 330), at_pixel(230, 330), using: :finger)
  expect bundles(tab) == 2260
  tab.tap("Undo")
  expect bundles(tab) == 2500 and pressed(tab, ".toolbar") == "Screen"
  wait(1s)
  for box in tab.bounding_boxes(css(".panel, .toast")) {
    expect_inside(box, BoundingBox { x: 0.0, y: 0.0, width: 390.0, height: 664.0 })
  }

  tab.tap("Help")
  expect tab.has_text(css(".help"), "Undo, or Ctrl+Z or ⌘Z, takes back your last drag")
}

test "Undo is on offer while the map is being moved" {
  set_time_limit(480s)
  tab = open_to_mow()
  drag(tab, fringe, at_pixel(412.5, 102.5))
  expect bundles(tab) == 2586
  tab.click("Move")
  scroll_to_zoom(tab, 2)
  wait(100ms)
  teal = house_on_screen(tab, 3)
  put_down(tab, at_pixel(500, 250))
  point(tab, at_pixel(550, 250))
  expect can_undo(tab)
  tab.press("control+z")
  expect bundles(tab) == 2500
  expect_map_to_have_moved(tab, teal, 50, 0)
}
