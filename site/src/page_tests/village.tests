// The houses' hours and fortunes, as the page shows them.
import math { tau }
import test_tabs { BrowserTab, becomes_true, css, wait }
import ../plain_model { Replay, replay_until }
import ../rules/bay
import ./helpers/opening { open_marsh, open_paused }
import ./helpers/picture { color, is_gold, is_red, look }
import ./helpers/playing { at_cell, at_house, at_pixel, drag, drag_round }
import ./helpers/reading { bundles, has_notice, minutes_in, text, ticks_into_tide }

with test_tabs

// How many of nine points on Avocet's roof have the color of straw.
fn thatch_left(tab: BrowserTab) -> Int {
  var count = 0
  for k in 0..9 {
    seen = color(tab, 118.0 + F64(k % 3), 68.8 + F64(k / 3) * 0.6)
    count += Int(seen.r > 150 and seen.r > seen.g > seen.b + 40)
  }

  count
}

fn is_canoe_at_avocet(tab: BrowserTab) -> Bool {
  List.filled_by(10, k => color(tab, 118.7, 73.7 + F64(k) * 0.2)).any(is_red)
}

// Plants both sides of a lane under each house, and cuts the lane.
fn plant_lanes(tab: BrowserTab) {
  for site in bay.sites {
    (column, row) = (F64(site.at.x), F64(site.at.y))
    tab.press("1")
    for side in [column - 5, column + 5] {
      drag(tab, at_cell(side, row - 12), at_cell(side, min(row + 24, 92)))
    }

    tab.press("3")
    drag(tab, at_cell(column, row - 12), at_cell(column, 96))
  }
}

// Makes one pass from Curlew, Avocet, Egret and Bittern to the sea.
fn rake_lanes(tab: BrowserTab) {
  tab.click("Pause")
  tab.click("Rake")
  for k in [2, 4, 6, 1] { drag(tab, at_house(k), at_cell(F64(bay.sites[k].at.x), 100)) }
  tab.click("Hurry")
}

test "the hours and the dials are those of a flood fill, and the mud's figures are the ledger's" {
  set_time_limit(480s)
  tab = open_marsh()
  tab.click("Hurry")
  wait(4400ms)
  tab.click("Pause")
  look(tab)
  expect text(tab, ".clock") == "Day 1, 18:00 · low water"
  Replay { flat, reach, .. } = replay_until(1440 + ticks_into_tide(tab))

  expect tab.texts(css(".label b")).map(minutes_in) == reach.yeses.map(quarters => quarters * 15)
  for age, was_open in reach.pages {
    // A dial turns clockwise from low water, which is at its bottom.
    angle = (F64((flat.now / 30 + age) % 48) + 0.5) / 48.0 * tau
    for k, site in bay.sites {
      (column, row) = (F64(site.at.x) - 5.6 * angle.sin(), F64(site.at.y) + 5.6 * angle.cos())
      expect is_gold(color(tab, column, row)) == was_open[k]
    }
  }

  // A cell is 16 square meters, and a grain is a micron.
  mud = flat.mud
  lost = bay.new(1, 0).mud.bed.sum() - mud.bed.sum()
  expect tab.texts(css(".ledger dd")) == [mud.from_sea, mud.to_sea, mud.afloat.sum(), lost].map(
    grains => "{(grains / 62_500).with_commas()} m³"
  )
  expect text(tab, ".ledger dt")
    == "Mud in from the sea|Back out to sea|In the water|Lost from the bed"
}

test "the hint and the help say to leave a way round, and a house with none reads 0 h" {
  set_time_limit(480s)
  tab = open_marsh()
  tab.click("Screen")
  expect text(tab, ".hint").ends_with("leave a way round.")
  tab.press("?")
  expect tab.has_text(css(".help"), "leave a way round")
  tab.click("Back to the marsh")

  drag_round(tab, 2)
  tab.click("Hurry")
  wait(9600ms)
  expect tab.texts(css(".label b")).map(shown => shown == "0 h") == List.filled_by(7, k => k == 2)
}

test "storms wreck a house, which is told and shown, and a screen brings a family back" {
  set_time_limit(900s)
  tab = open_marsh()
  look(tab)
  expect is_canoe_at_avocet(tab) and thatch_left(tab) == 9
  tab.set_gpu_drawing(false)
  tab.click("Hurry")
  wait(70s)
  expect not has_notice(tab, "abandoned") and not text(tab, ".label small").contains("abandoned")
  expect becomes_true(20s, () => has_notice(tab, "Avocet has been abandoned."))
  expect tab.texts(css(".label small"))[4] == "abandoned"

  // By the next morning its canoe is gone and its thatch is torn.
  wait(8s)
  tab.click("Pause")
  look(tab)
  expect not is_canoe_at_avocet(tab) and thatch_left(tab) < 5

  // The rest of the village is mixed by now, and each house's word goes with its hours.
  (conditions, hours) = (tab.texts(css(".label small")), tab.texts(css(".label b")))
  thriving = conditions.count(condition => condition.starts_with("thriving"))
  expect thriving > 0 and text(tab, ".outlook").starts_with("{thriving} of 7 houses thriving")
  expect conditions.has("needs a creek")
  for k, condition in conditions {
    if condition.starts_with("thriving") { expect minutes_in(hours[k]) >= 360 }
    if condition.starts_with("needs a creek") { expect minutes_in(hours[k]) < 360 }
  }

  tab.click("Screen")
  drag(tab, at_cell(111, 75), at_cell(127, 75))
  tab.set_gpu_drawing(false)
  tab.click("Hurry")
  expect not has_notice(tab, "come back")
  expect becomes_true(10s, () => has_notice(tab, "A family has come back to Avocet."))
  expect tab.texts(css(".label small"))[4].ends_with("40% sound")
}

test "lanes of reeds, two screens and some raking make the whole village thrive in two days" {
  set_time_limit(900s)
  tab = open_paused()
  plant_lanes(tab)
  tab.click("Screen")
  drag(tab, at_cell(67, 73), at_cell(75, 73))
  drag(tab, at_cell(115, 76), at_cell(123, 76))
  tab.click("Hurry")
  wait(11600ms)  // The second day's first ebb has begun.
  rake_lanes(tab)
  wait(4800ms)  // So has the next.
  rake_lanes(tab)

  expect not has_notice(tab, "thriving")
  expect becomes_true(2s, () => has_notice(tab, "The whole village is thriving."))
  expect text(tab, ".outlook").starts_with("7 of 7 houses thriving")
  expect tab.texts(css(".label small")).all(condition => condition == "thriving")
  expect tab.texts(css(".label b")).all(shown => minutes_in(shown) >= 360)
}

test "README's first try: reeds across Heron's label make it thrive by the second evening" {
  set_time_limit(480s)
  tab = open_marsh()
  tab.press("p")
  expect text(tab, ".outlook").starts_with("0 of 7 houses thriving") and bundles(tab) == 2500
  expect tab.texts(css(".label small"))[0] == "needs shelter"
  label = tab.bounding_boxes(css(".label"))[0]
  middle = label.y + label.height / 2.0
  drag(tab, at_pixel(label.x, middle), at_pixel(label.x + label.width, middle))
  expect 80 < 2500 - bundles(tab) < 120

  tab.press("h")
  wait(14s)
  expect text(tab, ".clock").starts_with("Day 2, 18:00")
  expect tab.texts(css(".label small"))[0] == "thriving"
  expect text(tab, ".outlook").starts_with("1 of 7 houses thriving")
}
