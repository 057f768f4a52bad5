// What each tool does on the page, what it costs and what its hint says.
import test_tabs { BrowserTab, TestColor, css }
import ../plain_model { Replay, replay_until }
import ./helpers/opening { open_marsh, open_paused }
import ./helpers/picture { color, count_near, is_green, is_mud, look }
import ./helpers/playing { at_cell, at_pixel, dab, drag, point, scroll_to_zoom }
import ./helpers/reading { bundles, cells_raked, cubic_meters_afloat, text, ticks_into_tide }

with test_tabs

type Ground = suitable | too_wet | too_dry | reedy

fn Replay.ground_at(self, column: Int, row: Int) -> Ground? {
  cell = row * 192 + column
  (minutes, stems) = (@flooding.yeses[cell] * 15, @flat.stands[cell].stems)
  if stems > 0 {
    return if stems > 200 { :reedy } else { none }
  }

  if minutes < 30 { :too_dry } else if minutes > 450 { :too_wet } else { :suitable }
}

// Where a dot would be, in every third column and row near (20, 92), apart from under the ring. The
// map blends the four cells round a dot, so this only has places where those are alike.
fn places_for_dots(replay: Replay) -> List<(F64, F64, Ground)> {
  var places = List<(F64, F64, Ground)>()
  for row in 75..110 by 3 {
    for column in 3..40 by 3 {
      ground = replay.ground_at(column, row) else continue
      is_even = [1, 2, 3].all(k => replay.ground_at(column + k % 2, row + k / 2) == ground)
      if is_even and 36 < (column - 20).pow(2) + (row - 92).pow(2) < 256 {
        places.push((F64(column) + 0.75, F64(row) + 0.75, ground))
      }
    }
  }

  places
}

fn colors_with_tool(tab: BrowserTab, key: Str, places: [(F64, F64, Ground)]) -> List<TestColor> {
  tab.press(key)
  look(tab)
  places.map(((column, row, _)) => color(tab, column, row))
}

test "reeds appear where they're planted, at a cost, and go where they're cut" {
  set_time_limit(480s)
  tab = open_marsh()
  drag(tab, at_cell(56, 45), at_cell(64, 45))
  look(tab)
  expect count_near(tab, 60.0, 45.0, is_green) > 20 and not is_green(color(tab, 60.0, 52.5))
  expect bundles(tab) == 2420
  expect color(tab, 67.2, 45.0).r > 200  // This is on the cursor's ring.

  tab.click("Sickle")
  expect text(tab, ".hint") == "Drag to clear a way. Grown reeds give bundles back."
  drag(tab, at_cell(54, 45), at_cell(66, 45))
  look(tab)
  expect is_mud(color(tab, 60.0, 44.5))
}

test "green dots mark the bare ground where reeds would live, but only for the reeds' tool" {
  set_time_limit(480s)
  tab = open_paused()
  places = places_for_dots(replay_until(ticks_into_tide(tab)))
  expect Ground.all.all(ground => places.any(place => place.2 == ground))

  point(tab, at_pixel(100, 460))
  plain = colors_with_tool(tab, "5", places)
  for k, seen in colors_with_tool(tab, "1", places) {
    is_greener = seen.g - seen.r > plain[k].g - plain[k].r + 10
    expect if places[k].2 == :suitable { is_greener } else { seen == plain[k] }
  }

  for key in ["2", "3", "4"] { expect colors_with_tool(tab, key, places) == plain }
}

test "a screen appears where it's set" {
  set_time_limit(480s)
  tab = open_marsh()
  tab.click("Screen")
  drag(tab, at_cell(55, 45), at_cell(65, 45))
  look(tab)
  expect color(tab, 60.0, 44.9).b < 70 and color(tab, 60.0, 48.0).b > 90
  expect bundles(tab) == 2440
}

test "a tap sets one screen, and the hint says when the bundles won't buy another" {
  set_time_limit(480s)
  tab = open_marsh()
  tab.click("Screen")
  dab(tab, at_cell(60, 45))
  expect bundles(tab) == 2488 and text(tab, ".hint").starts_with("Drag to set")

  // Each of these rows takes fifty screens.
  for row in 80..85 { drag(tab, at_cell(50, F64(row)), at_cell(150, F64(row))) }
  expect bundles(tab) == 4
  expect text(tab, ".hint") == "You're out of bundles. Canoes bring more from the market."
}

test "a short drag sets a screen when the map is zoomed in" {
  set_time_limit(480s)
  tab = open_marsh()
  tab.click("Screen")
  scroll_to_zoom(tab, 8)
  drag(tab, at_cell(96, 60), at_cell(99, 60))
  expect bundles(tab) == 2488
}

test "the rake's price is given, a dry flat is free, and it stops when the bundles run out" {
  set_time_limit(480s)
  tab = open_paused()
  tab.click("Rake")
  expect text(tab, ".hint").ends_with("It costs a bundle a cell.")
  tab.press("?")
  expect tab.has_text(css(".help"), "costs a bundle for each cell that gives mud")
  tab.click("Back to the marsh")
  drag(tab, at_cell(56, 52), at_cell(68, 52))
  expect bundles(tab) == 2500

  // These 208 screens leave four bundles.
  tab.click("Screen")
  for row in 40..44 { drag(tab, at_cell(44, F64(row)), at_cell(148, F64(row))) }
  tab.click("Rake")
  before = cubic_meters_afloat(tab)
  drag(tab, at_cell(60, 115), at_cell(90, 115))
  expect cells_raked(tab, before) == 4 and bundles(tab) == 0
  expect text(tab, ".hint") == "You're out of bundles. Canoes bring more from the market."
  drag(tab, at_cell(60, 115), at_cell(90, 115))
  expect cells_raked(tab, before) == 4
}
