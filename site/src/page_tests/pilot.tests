// Picking a house, and its way and card.
import test_tabs { BoundingBox, BrowserTab, becomes_true, css, wait }
import ../world
import ./helpers/checks { expect_inside, expect_panels_to_fit }
import ./helpers/opening { open_at_high_water, open_marsh, open_paused, open_to_mow }
import ./helpers/picture { color_of_cell, is_magenta, look }
import ./helpers/playing {
  at_cell, at_pixel, card_of, dab, drag, drag_round, pick_from_list, read_cell, scroll_to_zoom,
  start_new_bay,
}
import ./helpers/reading {
  bundles, card, cells_of, house_on_screen, minutes_in, picked, readout, text, ticks_into_tide,
}

with test_tabs

fn tap_house(tab: BrowserTab, house: Int) {
  box = house_on_screen(tab, house)
  dab(tab, at_pixel(box.x + box.width / 2.0 + 1.0, box.y + box.height / 2.0 + 1.0), using: :finger)
}

test "a picked house's way is drawn with or without a chart, with its marks and its ring" {
  set_time_limit(480s)
  tab = open_at_high_water()
  var marsh = world.new(1), guide = world.new_pilot()
  marsh.advance(ticks_into_tide(tab) - 150)
  way = marsh.way(1, edit guide)
  pick_from_list(tab, "Bittern")
  for _ in 0..2 {
    look(tab)
    expect way.cells.all(cell => is_magenta(color_of_cell(tab, cell)))
    tab.press("c")
  }

  marks = cells_of(tab, ".way-marks .shallow")
  expect marks == way.marks.map(mark => (mark.cell % 192, mark.cell / 192))
  expect cells_of(tab, ".ring") == [(62, 30)] and tab.count(css(".way-marks .screened")) == 0

  pick_from_list(tab, "Bittern")
  look(tab)
  expect picked(tab) == "House" and not way.cells.any(cell => is_magenta(color_of_cell(tab, cell)))
}

test "marks lie over the picked house and its label, and can be raked there" {
  set_time_limit(480s)
  tab = open_at_high_water()
  pick_from_list(tab, "Curlew")
  expect tab.count(css(".label ~ .way-marks")) == 1 and tab.count(css(".way-marks ~ .label")) == 0
  (marks, label) =
    (tab.bounding_boxes(css(".way-marks .shallow")), tab.bounding_boxes(css(".label"))[2])
  on_label = marks.first_where(mark => mark.y > label.y + 5.0 and mark.overlaps(label))
  tab.click("Rake")
  for mark in [marks[0], on_label else panic("no mark is on the label")] {
    before = bundles(tab)
    dab(tab, at_pixel(mark.x + mark.width / 2.0, mark.y + mark.height / 2.0))
    expect picked(tab) == "Curlew" and bundles(tab) == before - 9
  }
}

test "a tap with Move picks a house, but a drag doesn't, and a tap with Reeds plants" {
  set_time_limit(480s)
  tab = open_marsh()
  dab(tab, at_cell(94, 44))
  expect picked(tab) == "House" and bundles(tab) < 2500
  tab.click("Move")
  for (column, row, name) in [
    (94.0, 44.0, "Teal"), (105.0, 44.0, "Teal"), (73.0, 66.0, "Curlew"), (71.0, 68.0, "House"),
  ] {
    dab(tab, at_cell(column, row))
    expect picked(tab) == name
  }

  scroll_to_zoom(tab, 1)
  wait(200ms)
  label = tab.bounding_boxes(css(".label"))[3]
  cell = (tab.bounding_boxes(css(".label"))[3].y - tab.bounding_boxes(css(".label"))[1].y) / 14.0
  (x, y) = (label.x + label.width / 2.0, label.y - 6.2 * cell)
  drag(tab, at_pixel(x, y), at_pixel(x + 30, y))
  expect picked(tab) == "House"
  expect (tab.bounding_boxes(css(".label"))[3].x - label.x - 30.0).abs() < 1.0
  dab(tab, at_pixel(x + 30, y))
  expect picked(tab) == "Teal"
}

test "a finger on a phone turns on Water, picks Teal, reads a cell and drops Teal" {
  set_time_limit(480s)
  tab = open_marsh()
  tab.resize(390, 800)
  for button in ["Pause", "Chart: none", "Move"] { tab.tap(button) }
  wait(100ms)
  tap_house(tab, 3)
  expect picked(tab) == "Teal"
    and card(tab)[0] == "Teal 4 h"
    and readout(tab).starts_with("Water 4")
  dab(tab, at_pixel(100, 515), using: :finger)
  expect picked(tab) == "Teal" and readout(tab).starts_with("Water 12 h|Waves 12 h|")
  expect_panels_to_fit(tab, 390, 800, 3)
  tap_house(tab, 3)
  expect picked(tab) == "House" and card(tab) == [] and tab.is_visible(css(".ledger"))
}

test "a new bay drops the picked house, and the charts are its own" {
  set_time_limit(480s)
  tab = open_paused()
  tab.press("c")
  pick_from_list(tab, "Teal")
  before = read_cell(tab, 94.0, 44.0)
  expect picked(tab) == "Teal"
  start_new_bay(tab)
  wait(300ms)
  expect picked(tab) == "House" and read_cell(tab, 94.0, 44.0) != before
  expect minutes_in(tab.texts(css(".readout b"))[0]) >= minutes_in(tab.texts(css(".label b"))[3])
}

test "as the game opens, Bittern's card names marks and waves, and Heron's a way that wasn't all open" {
  set_time_limit(480s)
  tab = open_paused()
  expect ticks_into_tide(tab) < 180
  bittern = card_of(tab, "Bittern")
  marks = tab.count(css(".way-marks .shallow"))
  expect cells_of(tab, ".ring") == [(62, 30)]
    and bittern == [
      "Bittern 2½ h",
      "{marks} marks · tightest cell 2½ h",
      "Its way is 111 cells long, and 26¼ h short",
      "Rake {marks} shallow marks.",
      "It needs shelter, and had 2¾ h of waves.",
    ]

  heron = card_of(tab, "Heron")
  expect heron[..2] == ["Heron 4¾ h", "No marks · tightest cell 6 h"]
  expect heron[3..]
    == ["The way wasn't all open at once.", "It needs shelter, and had 4½ h of waves."]
}

test "the cards and readouts on day 5 say what holds each house back" {
  set_time_limit(900s)
  tab = open_marsh()
  tab.press("h")
  wait(37900ms)
  for key in ["p", "c"] { tab.press(key) }
  expect text(tab, ".clock") == "Day 5, 06:00 · low water"
  expect card_of(tab, "Bittern") == [
    "Bittern ½ h",
    "3 marks · tightest cell ½ h",
    "Its way is 97 cells long, and 10¼ h short",
    "Rake 3 shallow marks.",
  ]

  expect cells_of(tab, ".way-marks .shallow") == [(62, 30), (63, 30), (64, 30)]
  expect read_cell(tab, 62.0, 30.0).starts_with("Water ½ h|Waves 0 h|Mud 47 cm higher|")
  expect read_cell(tab, 71.0, 68.0).contains("|Waves 9¾ h|Mud 110 cm lower|")
  egret = card_of(tab, "Egret")
  expect egret[1].starts_with("6 marks") and egret[2].ends_with("14½ h short")
  curlew = card_of(tab, "Curlew")
  expect curlew == [
    "Curlew 8½ h",
    "No marks · tightest cell 8½ h",
    "Its way is 50 cells long, and 0 h short",
    "It needs shelter, and had 9¾ h of waves.",
  ]

  tab.press("2")
  drag_round(tab, 2)
  fenced = card(tab)
  expect fenced[1] == "2 marks · tightest cell 0 h"
    and fenced[3..] == ["Cut 2 screened marks.", curlew[3]]
  screened = cells_of(tab, ".way-marks .screened")
  expect screened.size == 2 and tab.count(css(".way-marks .shallow")) == 0
  for (column, row) in screened {
    expect read_cell(tab, F64(column), F64(row)).starts_with("Water 0 h, screened|")
  }

  tab.press("3")
  drag_round(tab, 2)
  expect card(tab) == curlew and tab.count(css(".way-marks g")) == 0
}

test "on day 12 Snipe's ring is to its southwest, and Avocet's family waits only for shelter" {
  set_time_limit(900s)
  tab = open_marsh()
  pick_from_list(tab, "Snipe")
  tab.press("h")
  wait(105_000ms)
  for key in ["p", "c"] { tab.press(key) }
  expect text(tab, ".clock") == "Day 12, 06:00 · low water"
  snipe = card(tab)
  expect snipe[0] == "Snipe 3½ h"
    and snipe[1].ends_with("cell 3½ h")
    and snipe[2].ends_with(" 13 h short")
  expect read_cell(tab, 128.0, 36.0).starts_with("Water 4¾ h|")
  (column, row) = cells_of(tab, ".ring")[0]
  expect 122 < column < 128 and 36 < row < 42

  avocet = card_of(tab, "Avocet")
  expect avocet[0] == "Avocet 7¾ h" and avocet[1].starts_with("No marks")
  expect avocet.size == 5 and avocet[4] == "Abandoned. Its family waits for shelter."

  // A fence takes its hours away sooner than it clears its record of waves.
  tab.press("2")
  drag_round(tab, 4)
  tab.press("h")
  for awaited in ["shelter and for three hours of reach", "three hours of reach"] {
    expect becomes_true(6s, () => card(tab).last() == "Abandoned. Its family waits for {awaited}.")
  }
}

test "a tool works through the card, and its house stays picked" {
  set_time_limit(480s)
  tab = open_to_mow()
  pick_from_list(tab, "Bittern")
  expect_inside(
    BoundingBox { x: 740.0, y: 115.0, width: 0.0, height: 0.0 },
    tab.bounding_box(css(".house-card")),
  )
  dab(tab, at_pixel(740, 115))
  expect bundles(tab) == 2514 and picked(tab) == "Bittern"
}
