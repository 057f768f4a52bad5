import test_tabs { BoundingBox, BrowserTab, becomes_true, css, wait }
import ./page_tests/helpers/checks { expect_inside, expect_panels_to_fit }
import ./page_tests/helpers/opening { open_at_high_water, open_marsh, open_paused }
import ./page_tests/helpers/picture {
  color, color_of_cell, is_green, is_magenta, is_mud, look, pass,
}
import ./page_tests/helpers/playing {
  at_cell, at_house, at_pixel, card_of, dab, drag, drag_round, pick_from_list, point, read_cell,
  scroll_to_zoom, start_new_bay,
}
import ./page_tests/helpers/reading {
  bundles, can_undo, card, cells_of, house_on_screen, minutes_in, number_in, picked, readout, text,
  ticks_into_tide,
}
import ./plain_model { Replay, replay_until }
import ./rules/bay
import ./rules/flat { Flat }
import ./world

with test_tabs

test "keys pick tools and open the help, and the panels fit a phone" {
  set_time_limit(480s)
  tab = open_marsh()
  tab.press("4")
  expect text(tab, ".toolbar [aria-pressed=true]") == "Rake"
  tab.press("?")
  expect tab.is_visible("Seven houses, one tide")
  tab.click("Back to the marsh")

  tab.resize(390, 800)
  boxes = tab.bounding_boxes(css(".panel"))
  for box in boxes {
    expect box.x >= 0.0 and box.x + box.width <= 390.0
    expect boxes.count(other => other.overlaps(box)) == 1
  }
}

test "a button and a key step through the three charts and none, and each has a legend" {
  set_time_limit(480s)
  tab = open_marsh()
  uses_key = each(true, false)
  for (name, scale) in [
    ("Water", "0 h|6 h|12 h"),
    ("Waves", "Full shelter|6 h|12 h"),
    ("Mud", "1.5 m lower|Same|1.5 m higher"),
    ("", ""),
  ] {
    if uses_key { tab.press("c") } else { tab.click(css(".pilot-controls > :first-child")) }
    expect text(tab, ".chart-key h2 b") == name and text(tab, ".scale span") == scale
  }
}

// Cells in a lattice over the lower bay, which are clear of houses, stalls, reeds and routes.
fn open_cells(flat: Flat) -> List<Int> {
  places = bay.sites.map(site => site.at) + [bay.market]
  List.filled_by(bay.grid.size(), cell => cell).filter(cell => {
    (column, row) = (cell % 192, cell / 192)
    is_clear = places.all(at => (bay.grid.center(cell) - at).length() > 11)
    column % 8 == 4
      and row % 6 == 2
      and 24 < column < 168
      and row > 24
      and is_clear
      and bay.grid.cells_near(bay.grid.center(cell), bay.grid.center(cell), 2)
        .all(near => flat.stands[near].stems == 0)
  })
}

test "Water breaks at six hours, Waves at full shelter, and Mud between risen and fallen" {
  set_time_limit(480s)
  tab = open_paused()
  flat = replay_until(ticks_into_tide(tab)).flat
  (cells, hours, rises) = (open_cells(flat), flat.open_quarters(), flat.mud.rises())
  expect cells.any(cell => hours[cell] == 23) and cells.any(cell => hours[cell] == 24)
  tab.press("c")
  look(tab)
  for cell in cells {
    seen = color_of_cell(tab, cell)
    expect if hours[cell] >= 24 { seen.b > seen.r + 60 } else { seen.r > seen.b }
  }

  tab.press("c")
  look(tab)
  sheltered = cells.filter(cell => flat.logbook.waves[cell].quarters() == 0)
  expect not sheltered.is_empty()
  expect cells.filter(cell => color_of_cell(tab, cell).g > 200) == sheltered

  tab.press("c")
  look(tab)
  expect cells.any(cell => rises[cell] > 30_000) and cells.any(cell => rises[cell] < -30_000)
  for cell in cells.filter(cell => rises[cell].abs() > 30_000) {
    seen = color_of_cell(tab, cell)
    expect (seen.r > seen.b) == (rises[cell] > 0)
  }
}

test "a chart looks the same by night at high water, and shows houses, reeds and screens" {
  set_time_limit(480s)
  tab = open_marsh()
  tab.press("c")
  drag(tab, at_cell(56, 45), at_cell(64, 45))
  tab.click("Screen")
  drag(tab, at_cell(100, 102), at_cell(110, 102))
  look(tab)
  expect bundles(tab) == 2360
  (sea, roof) = (color(tab, 30.5, 118.5), color(tab, 71.0, 66.4))
  tab.click("Hurry")
  pass(tab, 6700ms)
  expect text(tab, ".clock") == "Day 2, 00:00 · high water"
  expect color(tab, 30.5, 118.5) == sea and color(tab, 71.0, 66.4) == roof
  expect roof.r > roof.g > roof.b + 40 and is_mud(color(tab, 105.0, 101.9))
  expect List.filled_by(40, k => color(tab, 56.0 + F64(k) * 0.2, 45.2)).any(is_green)
}

test "the readout gives the figures of the cell under the pointer, on any chart" {
  set_time_limit(480s)
  tab = open_paused()
  Replay { flat, flooding, .. } = replay_until(ticks_into_tide(tab))
  expect read_cell(tab, 62.0, 30.0) == ""
  for (column, row) in [(62, 30), (90, 100), (30, 30)] {
    tab.press("c")
    (cell, shown) = (row * 192 + column, read_cell(tab, F64(column), F64(row)))
    [water, waves, mud, flooded] = tab.texts(css(".readout b")) else panic("there are four figures")
    expect [water, waves, flooded].map(shown_time => minutes_in(shown_time) / 15)
      == [flat.open_quarters()[cell], flat.logbook.waves[cell].quarters(), flooding.yeses[cell]]
    expect (centimeters_in(mud) * 10_000 - flat.mud.rises()[cell]).abs() <= 5000
    expect shown.ends_with(
      if column == 90 { "Reeds can't live here" } else { "Reeds can live here" }
    )
  }

  // This window shows woods that are off the map.
  tab.resize(960, 900)
  wait(100ms)
  expect read_cell(tab, 96.0, 20.0) == "Point at a cell to read it."
}

fn centimeters_in(shown: Str) -> Int {
  if shown == "the same" { return 0 }
  number_in(shown) * if shown.ends_with("lower") { -1 } else { 1 }
}

test "a rake or a screen shows in the readout at once, even when paused" {
  set_time_limit(480s)
  tab = open_at_high_water()
  for key in ["c", "4"] { tab.press(key) }
  expect read_cell(tab, 60.0, 116.0).starts_with("Water 12 h|")
  before = tab.texts(css(".readout b"))
  dab(tab, at_cell(60.5, 116.5))
  expect readout(tab).starts_with("Water 12 h|")
  expect centimeters_in(tab.texts(css(".readout b"))[2]) == centimeters_in(before[2]) - 15
  for (key, water) in [("2", "Water 0 h, screened|"), ("3", "Water 12 h|")] {
    tab.press(key)
    dab(tab, at_cell(60.5, 116.5))
    expect readout(tab).starts_with(water)
  }
}

test "a picked house's way is drawn with or without a chart, with its marks and its ring" {
  set_time_limit(480s)
  tab = open_at_high_water()
  var marsh = world.new(1), guide = world.new_pilot()
  marsh.advance(ticks_into_tide(tab) - 150)
  way = marsh.way(1, edit guide)
  pick_from_list(tab, "Bittern")
  for _ in 0..2 {
    look(tab)
    expect way.cells.all(cell => is_magenta(color_of_cell(tab, cell)))
    tab.press("c")
  }

  marks = cells_of(tab, ".way-marks .shallow")
  expect marks == way.marks.map(mark => (mark.cell % 192, mark.cell / 192))
  expect cells_of(tab, ".ring") == [(62, 30)] and tab.count(css(".way-marks .screened")) == 0

  pick_from_list(tab, "Bittern")
  look(tab)
  expect picked(tab) == "House" and not way.cells.any(cell => is_magenta(color_of_cell(tab, cell)))
}

test "marks lie over the picked house and its label, and can be raked there" {
  set_time_limit(480s)
  tab = open_at_high_water()
  pick_from_list(tab, "Curlew")
  expect tab.count(css(".label ~ .way-marks")) == 1 and tab.count(css(".way-marks ~ .label")) == 0
  (marks, label) =
    (tab.bounding_boxes(css(".way-marks .shallow")), tab.bounding_boxes(css(".label"))[2])
  on_label = marks.first_where(mark => mark.y > label.y + 5.0 and mark.overlaps(label))
  tab.click("Rake")
  for mark in [marks[0], on_label else panic("no mark is on the label")] {
    before = bundles(tab)
    dab(tab, at_pixel(mark.x + mark.width / 2.0, mark.y + mark.height / 2.0))
    expect picked(tab) == "Curlew" and bundles(tab) == before - 9
  }
}

test "a tap with Move picks a house, but a drag doesn't, and a tap with Reeds plants" {
  set_time_limit(480s)
  tab = open_marsh()
  dab(tab, at_cell(94, 44))
  expect picked(tab) == "House" and bundles(tab) < 2500
  tab.click("Move")
  for (column, row, name) in [
    (94.0, 44.0, "Teal"), (105.0, 44.0, "Teal"), (73.0, 66.0, "Curlew"), (71.0, 68.0, "House"),
  ] {
    dab(tab, at_cell(column, row))
    expect picked(tab) == name
  }

  scroll_to_zoom(tab, 1)
  wait(200ms)
  label = tab.bounding_boxes(css(".label"))[3]
  cell = (tab.bounding_boxes(css(".label"))[3].y - tab.bounding_boxes(css(".label"))[1].y) / 14.0
  (x, y) = (label.x + label.width / 2.0, label.y - 6.2 * cell)
  drag(tab, at_pixel(x, y), at_pixel(x + 30, y))
  expect picked(tab) == "House"
  expect (tab.bounding_boxes(css(".label"))[3].x - label.x - 30.0).abs() < 1.0
  dab(tab, at_pixel(x + 30, y))
  expect picked(tab) == "Teal"
}

test "a new bay drops the picked house, and the charts are its own" {
  set_time_limit(480s)
  tab = open_paused()
  tab.press("c")
  pick_from_list(tab, "Teal")
  before = read_cell(tab, 94.0, 44.0)
  expect picked(tab) == "Teal"
  start_new_bay(tab)
  wait(300ms)
  expect picked(tab) == "House" and read_cell(tab, 94.0, 44.0) != before
  expect minutes_in(tab.texts(css(".readout b"))[0]) >= minutes_in(tab.texts(css(".label b"))[3])
}

test "as the game opens, Bittern's card names marks and waves, and Heron's a way that wasn't all open" {
  set_time_limit(480s)
  tab = open_paused()
  expect ticks_into_tide(tab) < 180
  bittern = card_of(tab, "Bittern")
  marks = tab.count(css(".way-marks .shallow"))
  expect cells_of(tab, ".ring") == [(62, 30)]
    and bittern == [
      "Bittern 2½ h",
      "{marks} marks · tightest cell 2½ h",
      "Its way is 111 cells long, and 26¼ h short",
      "Rake {marks} shallow marks.",
      "It needs shelter, and had 2¾ h of waves.",
    ]

  heron = card_of(tab, "Heron")
  expect heron[..2] == ["Heron 4¾ h", "No marks · tightest cell 6 h"]
  expect heron[3..]
    == ["The way wasn't all open at once.", "It needs shelter, and had 4½ h of waves."]
}

test "the cards and readouts on day 5 say what holds each house back" {
  set_time_limit(900s)
  tab = open_marsh()
  tab.press("h")
  wait(37900ms)
  for key in ["p", "c"] { tab.press(key) }
  expect text(tab, ".clock") == "Day 5, 06:00 · low water"
  expect card_of(tab, "Bittern") == [
    "Bittern ½ h",
    "3 marks · tightest cell ½ h",
    "Its way is 97 cells long, and 10¼ h short",
    "Rake 3 shallow marks.",
  ]

  expect cells_of(tab, ".way-marks .shallow") == [(62, 30), (63, 30), (64, 30)]
  expect read_cell(tab, 62.0, 30.0).starts_with("Water ½ h|Waves 0 h|Mud 47 cm higher|")
  expect read_cell(tab, 71.0, 68.0).contains("|Waves 9¾ h|Mud 110 cm lower|")
  egret = card_of(tab, "Egret")
  expect egret[1].starts_with("6 marks") and egret[2].ends_with("14½ h short")
  curlew = card_of(tab, "Curlew")
  expect curlew == [
    "Curlew 8½ h",
    "No marks · tightest cell 8½ h",
    "Its way is 50 cells long, and 0 h short",
    "It needs shelter, and had 9¾ h of waves.",
  ]

  tab.press("2")
  drag_round(tab, 2)
  fenced = card(tab)
  expect fenced[1] == "2 marks · tightest cell 0 h"
    and fenced[3..] == ["Cut 2 screened marks.", curlew[3]]
  screened = cells_of(tab, ".way-marks .screened")
  expect screened.size == 2 and tab.count(css(".way-marks .shallow")) == 0
  for (column, row) in screened {
    expect read_cell(tab, F64(column), F64(row)).starts_with("Water 0 h, screened|")
  }

  tab.press("3")
  drag_round(tab, 2)
  expect card(tab) == curlew and tab.count(css(".way-marks g")) == 0
}

test "on day 12 Snipe's ring is to its southwest, and Avocet's family waits only for shelter" {
  set_time_limit(900s)
  tab = open_marsh()
  pick_from_list(tab, "Snipe")
  tab.press("h")
  wait(105_000ms)
  for key in ["p", "c"] { tab.press(key) }
  expect text(tab, ".clock") == "Day 12, 06:00 · low water"
  snipe = card(tab)
  expect snipe[0] == "Snipe 3½ h"
    and snipe[1].ends_with("cell 3½ h")
    and snipe[2].ends_with(" 13 h short")
  expect read_cell(tab, 128.0, 36.0).starts_with("Water 4¾ h|")
  (column, row) = cells_of(tab, ".ring")[0]
  expect 122 < column < 128 and 36 < row < 42

  avocet = card_of(tab, "Avocet")
  expect avocet[0] == "Avocet 7¾ h" and avocet[1].starts_with("No marks")
  expect avocet.size == 5 and avocet[4] == "Abandoned. Its family waits for shelter."

  // A fence takes its hours away sooner than it clears its record of waves.
  tab.press("2")
  drag_round(tab, 4)
  tab.press("h")
  for awaited in ["shelter and for three hours of reach", "three hours of reach"] {
    expect becomes_true(6s, () => card(tab).last() == "Abandoned. Its family waits for {awaited}.")
  }
}

fn tap_house(tab: BrowserTab, house: Int) {
  box = house_on_screen(tab, house)
  dab(tab, at_pixel(box.x + box.width / 2.0 + 1.0, box.y + box.height / 2.0 + 1.0), using: :finger)
}

test "a finger on a phone turns on Water, picks Teal, reads a cell and drops Teal" {
  set_time_limit(480s)
  tab = open_marsh()
  tab.resize(390, 800)
  for button in ["Pause", "Chart: none", "Move"] { tab.tap(button) }
  wait(100ms)
  tap_house(tab, 3)
  expect picked(tab) == "Teal"
    and card(tab)[0] == "Teal 4 h"
    and readout(tab).starts_with("Water 4")
  dab(tab, at_pixel(100, 515), using: :finger)
  expect picked(tab) == "Teal" and readout(tab).starts_with("Water 12 h|Waves 12 h|")
  expect_panels_to_fit(tab, 390, 800, 3)
  tap_house(tab, 3)
  expect picked(tab) == "House" and card(tab) == [] and tab.is_visible(css(".ledger"))
}

test "in any window the panels fit, and the card moves aside as its house is dragged under it" {
  set_time_limit(480s)
  (width, height) =
    each((960, 600), (390, 800), (390, 664), (560, 700), (700, 500), (844, 390), (568, 320))
  tab = open_paused()
  tab.resize(width, height)
  for key in ["c", "5"] { tab.press(key) }
  for house, site in bay.sites {
    pick_from_list(tab, site.name)
    expect_panels_to_fit(tab, width, height, house)
  }

  pick_from_list(tab, "Curlew")
  for _ in 0..8 { tab.press_in(css("canvas"), "+") }
  for _ in 0..2 {
    wait(200ms)
    (curlew, place) = (house_on_screen(tab, 2), tab.bounding_box(css(".house-card")))
    (x, y) = (F64(width) / 2.0, F64(height) / 2.0)
    to = at_pixel(x + (place.x + 60.0 - curlew.x) / 4.0, y + (place.y + 20.0 - curlew.y) / 4.0)
    for _ in 0..4 { drag(tab, at_pixel(x, y), to, using: :finger) }
    expect_panels_to_fit(tab, width, height, 2)
    expect house_on_screen(tab, 2).overlaps(place)
  }
}

// What the page shows of the marsh after two days, with a stroke in every six hours.
fn figures_after_two_days(is_looking: Bool) -> List<Text> {
  tab = open_marsh()
  tab.press("h")
  for k in 0..8 {
    if is_looking {
      tab.press("c")
      tab.press("5")
      dab(tab, at_house(k % 7))
    }

    tab.press("{k % 4 + 1}")
    drag(tab, at_house(k % 7, east: 2), at_house(k % 7, east: 2, south: 12))
    wait(2400ms)
    expect tab.count(css(".house-card")) == Int(is_looking)
  }

  for key in ["p", "c", "c", "c"] { tab.press(key) }
  bed = bay.sites.map(site => read_cell(tab, F64(site.at.x) + 2.0, F64(site.at.y) + 6.0))
  figures = [".clock", ".ledger dd", ".bundles", ".label"].map(selector => text(tab, selector))
  tab.close()
  figures + bed
}

test "two days end the same, whatever is shown or picked on the way" {
  set_time_limit(900s)
  plain = figures_after_two_days(false)
  expect plain[0].starts_with("Day 3,") and plain[4].contains("Mud")
  expect figures_after_two_days(true) == plain
}

test "in any window the tools, Undo and the bundles fit their panel" {
  set_time_limit(480s)
  tab = open_paused()
  for (width, height) in [(960, 600), (360, 640), (390, 800), (700, 500), (844, 390)] {
    tab.resize(width, height)
    wait(100ms)
    boxes = tab.bounding_boxes(css(".toolbar :is(button, .bundles)"))
    for box in boxes {
      expect_inside(box, tab.bounding_box(css(".toolbar")))
      expect box.width >= 40.0 and boxes.count(other => other.overlaps(box)) == 1
    }
  }
}

test "on a small phone held sideways, each card says it all, clear of its house and the panels" {
  set_time_limit(480s)
  (tab, (width, height)) = (open_paused(), each((568, 320), (600, 400)))
  in_full = card_of(tab, "Bittern")
  tab.resize(width, height)
  expect card(tab) == in_full
  for _ in ["no chart", "Water"] {
    for house, site in bay.sites {
      pick_from_list(tab, site.name)
      point(tab, at_pixel(F64(width) / 2.0, F64(height) / 2.0))
      expect_panels_to_fit(tab, width, height, house)
    }

    tab.press("c")
  }
}

test "on an upright phone, Undo's notices cover no button, nor the houses' count or the storm's" {
  set_time_limit(480s)
  tab = open_paused()
  tab.resize(390, 760)
  if each(false, true) {
    tab.press("c")
    pick_from_list(tab, "Teal")
  }

  for shown in 1..=2 {
    wait(100ms)
    drag(tab, at_pixel(150, 380), at_pixel(230, 380), using: :finger)
    expect can_undo(tab)
    tab.tap("Undo")
    wait(500ms)
    notices = tab.bounding_boxes(css(".toast"))
    expect notices.size == shown and not tab.overflows_horizontally(css(".toast"))
    for notice in notices {
      expect_inside(notice, BoundingBox { x: 0.0, y: 0.0, width: 390.0, height: 760.0 })
      expect not tab.bounding_boxes(css(".panel button, .outlook")).any(box => box.overlaps(notice))
    }
  }
}
