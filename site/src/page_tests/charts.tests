// The three charts, their legend and the readout.
import test_tabs { css, wait }
import ../plain_model { Replay, replay_until }
import ../rules/bay
import ../rules/flat { Flat }
import ./helpers/opening { open_at_high_water, open_marsh, open_paused }
import ./helpers/picture { color, color_of_cell, is_green, is_mud, look, pass }
import ./helpers/playing { at_cell, at_house, dab, drag, read_cell }
import ./helpers/reading { bundles, minutes_in, number_in, readout, text, ticks_into_tide }

with test_tabs

// Cells in a lattice over the lower bay, which are clear of houses, stalls, reeds and routes.
fn open_cells(flat: Flat) -> List<Int> {
  places = bay.sites.map(site => site.at) + [bay.market]
  List.filled_by(bay.grid.size(), cell => cell).filter(cell => {
    (column, row) = (cell % 192, cell / 192)
    is_clear = places.all(at => (bay.grid.center(cell) - at).length() > 11)
    column % 8 == 4
      and row % 6 == 2
      and 24 < column < 168
      and row > 24
      and is_clear
      and bay.grid.cells_near(bay.grid.center(cell), bay.grid.center(cell), 2)
        .all(near => flat.stands[near].stems == 0)
  })
}

fn centimeters_in(shown: Str) -> Int {
  if shown == "the same" { return 0 }
  number_in(shown) * if shown.ends_with("lower") { -1 } else { 1 }
}

// What the page shows of the marsh after two days, with a stroke in every six hours.
fn figures_after_two_days(is_looking: Bool) -> List<Text> {
  tab = open_marsh()
  tab.press("h")
  for k in 0..8 {
    if is_looking {
      tab.press("c")
      tab.press("5")
      dab(tab, at_house(k % 7))
    }

    tab.press("{k % 4 + 1}")
    drag(tab, at_house(k % 7, east: 2), at_house(k % 7, east: 2, south: 12))
    wait(2400ms)
    expect tab.count(css(".house-card")) == Int(is_looking)
  }

  for key in ["p", "c", "c", "c"] { tab.press(key) }
  bed = bay.sites.map(site => read_cell(tab, F64(site.at.x) + 2.0, F64(site.at.y) + 6.0))
  figures = [".clock", ".ledger dd", ".bundles", ".label"].map(selector => text(tab, selector))
  tab.close()
  figures + bed
}

test "a button and a key step through the three charts and none, and each has a legend" {
  set_time_limit(480s)
  tab = open_marsh()
  uses_key = each(true, false)
  for (name, scale) in [
    ("Water", "0 h|6 h|12 h"),
    ("Waves", "Full shelter|6 h|12 h"),
    ("Mud", "1.5 m lower|Same|1.5 m higher"),
    ("", ""),
  ] {
    if uses_key { tab.press("c") } else { tab.click(css(".pilot-controls > :first-child")) }
    expect text(tab, ".chart-key h2 b") == name and text(tab, ".scale span") == scale
  }
}

test "Water breaks at six hours, Waves at full shelter, and Mud between risen and fallen" {
  set_time_limit(480s)
  tab = open_paused()
  flat = replay_until(ticks_into_tide(tab)).flat
  (cells, hours, rises) = (open_cells(flat), flat.open_quarters(), flat.mud.rises())
  expect cells.any(cell => hours[cell] == 23) and cells.any(cell => hours[cell] == 24)
  tab.press("c")
  look(tab)
  for cell in cells {
    seen = color_of_cell(tab, cell)
    expect if hours[cell] >= 24 { seen.b > seen.r + 60 } else { seen.r > seen.b }
  }

  tab.press("c")
  look(tab)
  sheltered = cells.filter(cell => flat.logbook.waves[cell].quarters() == 0)
  expect not sheltered.is_empty()
  expect cells.filter(cell => color_of_cell(tab, cell).g > 200) == sheltered

  tab.press("c")
  look(tab)
  expect cells.any(cell => rises[cell] > 30_000) and cells.any(cell => rises[cell] < -30_000)
  for cell in cells.filter(cell => rises[cell].abs() > 30_000) {
    seen = color_of_cell(tab, cell)
    expect (seen.r > seen.b) == (rises[cell] > 0)
  }
}

test "a chart looks the same by night at high water, and shows houses, reeds and screens" {
  set_time_limit(480s)
  tab = open_marsh()
  tab.press("c")
  drag(tab, at_cell(56, 45), at_cell(64, 45))
  tab.click("Screen")
  drag(tab, at_cell(100, 102), at_cell(110, 102))
  look(tab)
  expect bundles(tab) == 2360
  (sea, roof) = (color(tab, 30.5, 118.5), color(tab, 71.0, 66.4))
  tab.click("Hurry")
  pass(tab, 6700ms)
  expect text(tab, ".clock") == "Day 2, 00:00 · high water"
  expect color(tab, 30.5, 118.5) == sea and color(tab, 71.0, 66.4) == roof
  expect roof.r > roof.g > roof.b + 40 and is_mud(color(tab, 105.0, 101.9))
  expect List.filled_by(40, k => color(tab, 56.0 + F64(k) * 0.2, 45.2)).any(is_green)
}

test "the readout gives the figures of the cell under the pointer, on any chart" {
  set_time_limit(480s)
  tab = open_paused()
  Replay { flat, flooding, .. } = replay_until(ticks_into_tide(tab))
  expect read_cell(tab, 62.0, 30.0) == ""
  for (column, row) in [(62, 30), (90, 100), (30, 30)] {
    tab.press("c")
    (cell, shown) = (row * 192 + column, read_cell(tab, F64(column), F64(row)))
    [water, waves, mud, flooded] = tab.texts(css(".readout b")) else panic("there are four figures")
    expect [water, waves, flooded].map(shown_time => minutes_in(shown_time) / 15)
      == [flat.open_quarters()[cell], flat.logbook.waves[cell].quarters(), flooding.yeses[cell]]
    expect (centimeters_in(mud) * 10_000 - flat.mud.rises()[cell]).abs() <= 5000
    expect shown.ends_with(
      if column == 90 { "Reeds can't live here" } else { "Reeds can live here" }
    )
  }

  // This window shows woods that are off the map.
  tab.resize(960, 900)
  wait(100ms)
  expect read_cell(tab, 96.0, 20.0) == "Point at a cell to read it."
}

test "a rake or a screen shows in the readout at once, even when paused" {
  set_time_limit(480s)
  tab = open_at_high_water()
  for key in ["c", "4"] { tab.press(key) }
  expect read_cell(tab, 60.0, 116.0).starts_with("Water 12 h|")
  before = tab.texts(css(".readout b"))
  dab(tab, at_cell(60.5, 116.5))
  expect readout(tab).starts_with("Water 12 h|")
  expect centimeters_in(tab.texts(css(".readout b"))[2]) == centimeters_in(before[2]) - 15
  for (key, water) in [("2", "Water 0 h, screened|"), ("3", "Water 12 h|")] {
    tab.press(key)
    dab(tab, at_cell(60.5, 116.5))
    expect readout(tab).starts_with(water)
  }
}

test "two days end the same, whatever is shown or picked on the way" {
  set_time_limit(900s)
  plain = figures_after_two_days(false)
  expect plain[0].starts_with("Day 3,") and plain[4].contains("Mud")
  expect figures_after_two_days(true) == plain
}
