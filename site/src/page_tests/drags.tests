// What makes one drag: how it begins, who keeps it and what ends it, by mouse, finger or keys.
import test_tabs { BrowserTab, css, wait }
import ./helpers/checks { expect_whole_undo }
import ./helpers/opening { fringe, open_at_high_water, open_paused, open_to_mow }
import ./helpers/picture { color, look }
import ./helpers/playing {
  Device, at_cell, at_house, at_pixel, dab, drag, lift, point, put_down, scroll_to_zoom, slide,
}
import ./helpers/reading {
  bundles, can_undo, cells_raked, cubic_meters_afloat, has_notice, readout,
}

with test_tabs

// What's in the store and in the water after each drag, with each tool in turn. Planting again
// shows what the sickle cleared.
fn work_of_drags(device: Device, drags: [(F64, F64)]) -> List<(Int, Int)> {
  tab = open_at_high_water()
  var figures = List<(Int, Int)>()
  for (across, down) in drags {
    for tool in ["1", "3", "1", "2", "4"] {
      tab.press(tool)
      before = bundles(tab)
      drag(tab, at_pixel(480, 300), at_pixel(480 + across, 300 + down), using: device)
      after = bundles(tab)
      screens = max((across.hypot(down) / 10.0).round().to_int_clamped(), 1)
      expect tool != "2" or before - after == 12 * screens
      figures.push((after, cubic_meters_afloat(tab)))
    }
  }

  tab.close()
  figures
}

// Mows twenty cells east, and presses these keys after sixteen.
fn mow_by_mouse_pressing(tab: BrowserTab, keys: [Str]) {
  put_down(tab, fringe)
  point(tab, at_pixel(392.5, 102.5))
  for key in keys { tab.press(key) }
  point(tab, at_pixel(412.5, 102.5))
  lift(tab)
}

fn begin_mowing_by_keys(tab: BrowserTab) {
  put_down(tab, fringe, using: :keys)
  slide(tab, fringe, at_pixel(392.5, 102.5), using: :keys)
}

// Something that may happen during a drag, and that's neither a new press nor a change of tool.
type Stray = key(Text) | nudge | leave_map | release_old_press | zoom | lose_gpu

fn strays_for(device: Device) -> List<Stray> {
  var strays: List<Stray> = [:key("enter"), :key("space"), :key("control+z"), :lose_gpu]
  if device != :keys { strays += [:key("up"), :key("shift+down"), :key("shift")] }
  if device != :mouse { strays += [:nudge, :leave_map, :release_old_press] }
  if device == :keys { strays.push(:zoom) }
  strays
}

fn befall(tab: BrowserTab, stray: Stray, moment: Int) {
  match stray {
    :key(name) => tab.press(name)
    :nudge => point(tab, at_pixel(500.0 + F64(moment), 300))
    :leave_map => {
      point(tab, at_pixel(500, 300))
      tab.hover("Hurry")
    }
    :release_old_press => if moment == 1 {
      point(tab, at_pixel(500, 300))
      lift(tab)
    }
    :zoom => {
      point(tab, at_pixel(900, 450))
      scroll_to_zoom(tab, 4)
    }
    :lose_gpu => if moment == 1 { tab.lose_gpu(missing_for: 1s) } else { wait(3s) }
  }
}

// Mows twenty cells east, and meets the stray at the start, twice on the way and at the end.
fn mow_despite(tab: BrowserTab, device: Device, stray: Stray) {
  if stray == :release_old_press {
    tab.hover(css(".hint"))
    tab.pointer_down()
  }

  point(tab, fringe)
  tab.press_in(css("canvas"), "0")
  put_down(tab, fringe, using: device)

  // A drag by the keys begins only with its first arrow.
  var at = fringe
  for moment, x in [if device == :keys { 322.5 } else { 312.5 }, 352.5, 382.5, 412.5] {
    if x > at.x { slide(tab, at, at_pixel(x, at.y), using: device) }
    at.x = x

    // The readout is of the ring's cell.
    before = readout(tab)
    befall(tab, stray, moment)
    expect stray == :lose_gpu or (stray, readout(tab)) == (stray, before)
  }

  lift(tab, using: device)
  tab.press("0")
}

test "every press uses the tool, however far it goes, at any zoom, by mouse or by finger" {
  set_time_limit(480s)
  tab = open_paused()
  tab.click("Screen")
  var ignored = List<(Int, F64)>()
  for zoom in 0..3 {
    for pixels in [0.0, 1.0, 3.0, 5.0, 8.0, 12.0, 18.0, 27.0, 40.0] {
      for device in [Device.mouse, :finger] {
        before = bundles(tab)
        drag(tab, at_pixel(480, 300), at_pixel(480 + pixels, 300), using: device)
        if bundles(tab) == before { ignored.push((zoom, pixels)) }
      }
    }

    scroll_to_zoom(tab, 3)
  }

  expect ignored == []
}

test "a drag of 30 cells rakes 15 cm deep and sets 15 screens, quickly or slowly" {
  set_time_limit(480s)
  (tab, mouse) = (open_at_high_water(), each(Device.mouse, :slow_mouse(7.5)))
  before = cubic_meters_afloat(tab)
  tab.click("Rake")
  drag(tab, at_house(2), at_house(2, south: 30), using: mouse)
  wait(200ms)

  // That's 15 cm from each of 132 cells, which are 16 square meters.
  expect cubic_meters_afloat(tab) - before is 316 | 317
  expect bundles(tab) == 2368
  tab.click("Screen")
  drag(tab, at_house(2), at_house(2, south: 30), using: mouse)
  expect bundles(tab) == 2188
}

test "a straight drag of any tool does the same at any speed, by mouse, finger or keys" {
  set_time_limit(900s)
  drags = [(30.0, 0.0), (0.0, -11.0), (-9.0, 12.0), (-26.0, -26.0), (2.0, 0.0)]
  quickly = work_of_drags(:mouse, drags)
  for device in [Device.slow_mouse(2.0), :slow_mouse(7.5), :finger] {
    expect work_of_drags(device, drags) == quickly
  }

  expect work_of_drags(:keys, drags[..1]) == quickly[..5]
}

test "a drag lasts until Shift or the pointer is let go, and a held key is one press" {
  set_time_limit(480s)
  tab = open_at_high_water()
  before = cubic_meters_afloat(tab)
  tab.press_in(css("canvas"), "4")

  // The ring holds 12 cells, and comes over 8 more with each arrow.
  drag(tab, at_pixel(480, 440), at_pixel(500, 440), using: :keys)
  expect cells_raked(tab, before) == 28
  tab.press("shift+right")
  expect cells_raked(tab, before) == 48
  tab.key_down("enter")
  for _ in 0..3 { tab.key_repeat("enter") }
  tab.key_up("enter")
  expect cells_raked(tab, before) == 60

  put_down(tab, at_pixel(480, 400))
  point(tab, at_pixel(490, 400))
  tab.press("4")
  point(tab, at_pixel(500, 400))
  expect cells_raked(tab, before) == 88

  // Another tool starts a drag of its own.
  store = bundles(tab)
  tab.press("2")
  point(tab, at_pixel(520, 400))
  lift(tab)
  expect cells_raked(tab, before) == 88 and bundles(tab) == store - 24
}

test "a key that's brushed during a drag by the mouse leaves it one drag" {
  set_time_limit(480s)
  tab = open_to_mow()
  for key in ["space", "enter", "shift+right"] {
    mow_by_mouse_pressing(tab, [key])
    expect_whole_undo(tab, 86)
  }
}

test "the keys don't move the ring of a drag by the mouse" {
  set_time_limit(480s)
  tab = open_paused()
  tab.press("3")
  put_down(tab, at_pixel(300, 225))
  for key in ["left", "shift+left"] { tab.press(key) }
  look(tab)
  expect color(tab, 62.4, 45.0).r > 200  // This is on the ring.
}

test "a nudge of the mouse leaves a drag by the keys whole, and then the ring follows the mouse" {
  set_time_limit(480s)
  tab = open_to_mow()
  begin_mowing_by_keys(tab)
  point(tab, at_pixel(313.5, 102.5))
  for _ in 0..2 { tab.press("down") }
  tab.key_up("shift")
  expect_whole_undo(tab, 75)

  point(tab, at_pixel(300, 225))
  look(tab)
  expect color(tab, 62.4, 45.0).r > 200  // This is on the ring.
}

test "Enter leaves a drag by the keys whole" {
  set_time_limit(480s)
  tab = open_to_mow()
  begin_mowing_by_keys(tab)
  for key in ["enter", "right", "right"] { tab.press(key) }
  tab.key_up("shift")
  expect_whole_undo(tab, 86)
}

test "whatever began a drag keeps it to the end, and one Undo takes it all back" {
  set_time_limit(900s)
  (tab, device) = (open_to_mow(), each(Device.mouse, :finger, :keys))
  tab.press("c")
  for stray in strays_for(device) {
    mow_despite(tab, device, stray)
    expect (stray, bundles(tab)) == (stray, 2586)
    expect_whole_undo(tab, 86)
  }
}

test "a new press or a change of tool ends a drag by the keys, though Shift is still held" {
  set_time_limit(480s)
  (tab, ending) = (open_to_mow(), each("mouse", "finger", "tool"))
  begin_mowing_by_keys(tab)
  mown = bundles(tab)
  match ending {
    "mouse" => dab(tab, at_cell(82.5, 20.5))
    "finger" => dab(tab, at_cell(82.5, 20.5), using: :finger)
    else => {
      tab.tap("Screen")
      tab.press_in(css("canvas"), "enter")
    }
  }

  tab.key_up("shift")
  expect mown > 2500 and bundles(tab) != mown
  tab.press("control+z")
  expect bundles(tab) == mown
}

test "a touch that's interrupted keeps what it has mown, and mows nothing if it hasn't moved" {
  set_time_limit(480s)
  tab = open_to_mow()
  put_down(tab, fringe, using: :finger)
  tab.cancel_touch()
  expect bundles(tab) == 2500 and not can_undo(tab)

  put_down(tab, fringe, using: :finger)
  slide(tab, fringe, at_pixel(392.5, 102.5), using: :finger)
  tab.cancel_touch()
  expect_whole_undo(tab, 68)
}

test "a drag by the keys ends when the map loses the focus, though Shift is still held" {
  set_time_limit(480s)
  tab = open_to_mow()
  begin_mowing_by_keys(tab)
  expect not can_undo(tab)
  tab.focus("Hurry")
  expect bundles(tab) == 2568 and can_undo(tab)

  tab.focus(css("canvas"))
  for _ in 0..2 { tab.press("right") }
  lift(tab, using: :keys)
  expect bundles(tab) == 2586
  tab.click("Undo")
  expect bundles(tab) == 2568
}

test "after a change of tool the mouse makes a new drag, and Undo takes back only that" {
  set_time_limit(480s)
  tab = open_to_mow()
  mow_by_mouse_pressing(tab, ["2"])
  expect bundles(tab) == 2544
  tab.click("Undo")
  expect bundles(tab) == 2568 and not can_undo(tab)
  expect has_notice(tab, "Undid Screen: 24 bundles refunded. That was the whole drag.")
}

test "after a change to Move the mouse mows no more, and Undo takes back what it had" {
  set_time_limit(480s)
  tab = open_to_mow()
  mow_by_mouse_pressing(tab, ["5"])
  expect_whole_undo(tab, 68)
}

test "a tool that's changed back before it has moved goes on with its drag" {
  set_time_limit(480s)
  tab = open_to_mow()
  mow_by_mouse_pressing(tab, ["2", "3"])
  expect_whole_undo(tab, 86)
}
