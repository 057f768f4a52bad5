// The clock, the pace and the ledger, and starting again or leaving.
import test_tabs { css, wait }
import ./helpers/opening { open_marsh, open_paused }
import ./helpers/playing { at_cell, drag, start_new_bay }
import ./helpers/reading { number_in, text, ticks_into_tide }

with test_tabs

test "the clock runs, pauses and hurries, and the ledger adds up" {
  set_time_limit(480s)
  tab = open_paused()
  wait(3s)
  expect text(tab, ".clock") == "Day 1, 07:00 · flood"
  tab.click("Hurry")
  wait(3200ms)  // This is eight hours.
  expect text(tab, ".clock") == "Day 1, 15:00 · ebb"
  expect text(tab, ".rise") == "The sea has risen 1 cm"

  volumes = tab.texts(css(".ledger dd"))
    .filter_map(shown => shown.replace(",", "").replace(" m³", "").to_int())
  expect volumes.size == 4 and volumes[0] > 1000
  expect text(tab, ".ledger dt").ends_with("Lost from the bed")
  expect (volumes[0] + volumes[3] - volumes[1] - volumes[2]).abs() < 3
}

test "a quarter of a tide takes six seconds" {
  set_time_limit(480s)
  tab = open_marsh()
  start = ticks_into_tide(tab)
  wait(6s)
  expect (ticks_into_tide(tab) - start - 360).abs() <= 1
}

test "a new bay has lost mud from its bed, and by day 12 has added some" {
  set_time_limit(900s)
  tab = open_marsh()
  expect text(tab, ".ledger dt").ends_with("Lost from the bed")
  expect 26_000 < number_in(tab.texts(css(".ledger dd"))[3]) < 27_000
  tab.click("Hurry")
  wait(106s)
  expect text(tab, ".clock").starts_with("Day 12,")
  expect text(tab, ".ledger dt").ends_with("Added to the bed")
  volumes = tab.texts(css(".ledger dd")).map(number_in)
  expect volumes[3] > 0 and (volumes[0] - volumes[1..].sum()).abs() < 3
}

test "a new bay is a different bay, and the marsh is kept if the player thinks again" {
  set_time_limit(480s)
  tab = open_paused()
  (ticks, hours) = (ticks_into_tide(tab), text(tab, ".label b"))
  expect ticks > 150

  tab.click("New bay")
  tab.click("Cancel")
  wait(500ms)
  expect ticks_into_tide(tab) == ticks and text(tab, ".label b") == hours

  start_new_bay(tab)
  wait(500ms)
  expect ticks_into_tide(tab) == 150 and text(tab, ".label b") != hours
}

test "the browser asks before a reload loses the player's work, and only if there's some" {
  set_time_limit(480s)
  tab = open_marsh()
  tab.reload()
  wait(500ms)
  drag(tab, at_cell(56, 45), at_cell(64, 45))
  start_new_bay(tab)
  wait(200ms)
  tab.reload()
  wait(500ms)
  expect tab.browser_messages() == []

  drag(tab, at_cell(56, 45), at_cell(64, 45))
  wait(200ms)
  tab.reload()
  expect tab.browser_messages() == ["Leave site?"]
}
