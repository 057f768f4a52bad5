// Ways to open the first bay for a test.
import test_tabs { BrowserTab, open_blank_tab, wait }
import ./playing { at_pixel, point }
import ./reading { text }

// The window is 960 by 600, so a cell is five pixels wide.
fn open_page(is_gpu_late: Bool = false) -> BrowserTab {
  tab = open_blank_tab()
  tab.add_gpu()
  tab.resize(960, 600)
  tab.set_frame_rate(10)
  if is_gpu_late { tab.lose_gpu(missing_for: 1s) }
  tab.visit("/")
  tab.set_gpu_drawing(false)
  tab
}

// The page has its canvas, and the map will take two seconds to show.
pub fn open_loading() -> BrowserTab { open_page(is_gpu_late: true) }

pub fn open_marsh(playing_for: Duration = 500ms) -> BrowserTab {
  tab = open_page()
  wait(playing_for)
  tab
}

pub fn open_paused() -> BrowserTab {
  tab = open_marsh(playing_for: 300ms)
  tab.click("Pause")
  tab
}

// A fringe of grown reeds runs east from here.
pub const fringe = at_pixel(312.5, 102.5)

// The first bay, paused, with the Sickle in hand and the mouse over the fringe.
pub fn open_to_mow() -> BrowserTab {
  tab = open_paused()
  tab.press("3")
  point(tab, fringe)
  tab
}

// The first bay, paused at its first high water.
pub fn open_at_high_water() -> BrowserTab {
  tab = open_marsh()
  tab.click("Hurry")
  wait(1800ms)
  tab.click("Pause")
  expect text(tab, ".clock") == "Day 1, 12:00 · high water"
  tab
}
