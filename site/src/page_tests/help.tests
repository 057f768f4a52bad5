// The sheet that says how to play.
import test_tabs { css }
import ./helpers/opening { fringe, open_marsh, open_to_mow }
import ./helpers/playing { at_pixel, drag, pick_from_list }
import ./helpers/reading { bundles, picked, pressed }

with test_tabs

test "the help explains the charts and what raking a mark does, and fits a phone" {
  set_time_limit(480s)
  tab = open_marsh()
  tab.resize(390, 664)
  pick_from_list(tab, "Teal")
  tab.press("?")
  for words in [
    "Water shows",
    "Waves shows",
    "Mud shows",
    "Raked cells gain hours only as the next tide passes, and last best with reeds on both sides.",
  ] {
    expect tab.has_text(css(".help"), words)
  }

  box = tab.bounding_box(css(".help"))
  expect box.y >= 0.0 and box.y + box.height <= 664.0
  expect tab.bounding_box(css(".help h2")).y >= box.y
  tab.press("escape")
  expect tab.count(css(".help")) == 0 and picked(tab) == "Teal"
}

test "the help says that Space works as Enter does" {
  set_time_limit(480s)
  tab = open_marsh()
  tab.press("?")
  tab.click(css(".help summary"))
  expect tab.has_text(css(".help"), "press Enter or Space to use it on the spot")
}

test "no shortcut works while the help is open" {
  set_time_limit(480s)
  tab = open_to_mow()
  drag(tab, fringe, at_pixel(412.5, 102.5))
  tab.click("Help")
  expect tab.count(css(".help")) == 1
  for key in ["control+z", "1", "h", "escape"] { tab.press(key) }
  expect tab.count(css(".help")) == 0 and bundles(tab) == 2586
  expect pressed(tab, ".toolbar") == "Sickle" and pressed(tab, ".time-controls") == "Pause"
}
