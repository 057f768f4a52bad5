// A GPU that's late or taken away.
import test_tabs { BrowserTab, becomes_true, css, wait }
import ./helpers/opening { open_loading, open_marsh, open_paused }
import ./helpers/picture { color, count_near, is_green, is_water, pass }
import ./helpers/playing { at_cell, at_pixel, drag, lift, point, put_down, start_new_bay }
import ./helpers/reading { bundles, can_undo, text, ticks_into_tide }

with test_tabs

fn pause_as_map_shows(tab: BrowserTab) {
  expect tab.count(css(".toolbar")) == 0
  expect becomes_true(3s, () => tab.count(css(".toolbar")) == 1)
  tab.press("p")
}

fn set_in_view(tab: BrowserTab, is_in_view: Bool) {
  if is_in_view { tab.show() } else { tab.hide() }
}

test "a press that begins before the map shows plants nothing, and the next one does" {
  set_time_limit(480s)
  tab = open_loading()
  put_down(tab, at_pixel(400, 200))
  pause_as_map_shows(tab)
  if each(false, true) { point(tab, at_pixel(420, 200)) }
  lift(tab)
  expect bundles(tab) == 2500 and not can_undo(tab)
  drag(tab, at_cell(80, 40), at_cell(84, 40))
  expect bundles(tab) == 2445
}

test "the marsh outlasts a lost GPU, and a new bay starts the clock again" {
  set_time_limit(480s)
  tab = open_marsh()
  wait(4s)
  tab.lose_gpu(missing_for: 1s)
  pass(tab, 2500ms)
  expect text(tab, ".clock") == "Day 1, 09:00 · flood" and is_water(color(tab, 60.0, 117.0))

  start_new_bay(tab)
  pass(tab, 300ms)
  expect text(tab, ".clock") == "Day 1, 07:00 · flood"
}

test "the marsh outlasts a GPU that's lost and found while the tab is hidden" {
  set_time_limit(480s)
  tab = open_marsh()
  wait(4s)
  tab.hide()
  tab.lose_gpu(missing_for: 1s)
  wait(10s)
  tab.show()
  pass(tab, 2s)
  expect text(tab, ".clock") == "Day 1, 10:00 · flood" and is_water(color(tab, 60.0, 117.0))
}

test "however the GPU comes and goes, the player's marsh is still drawn and its tide still runs" {
  set_time_limit(480s)
  (sees_loss, sees_return) = (each(true, false), each(true, false))
  tab = open_paused()
  drag(tab, at_cell(56, 45), at_cell(64, 45))
  wait(200ms)
  start = ticks_into_tide(tab)
  for absence in [0s, 5s] {
    set_in_view(tab, sees_loss)
    tab.lose_gpu(missing_for: absence)
    wait(1s)
    set_in_view(tab, sees_return)
    wait(8s)
  }

  tab.show()
  pass(tab, 200ms)
  expect count_near(tab, 60.0, 45.0, is_green) > 20 and ticks_into_tide(tab) == start
  tab.set_gpu_drawing(false)
  tab.click("Play")
  wait(1s)
  expect ticks_into_tide(tab) == start + 60
}
