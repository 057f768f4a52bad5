// The panels and notices in windows of several sizes. test/layout.py tries many more.
import test_tabs { BoundingBox, css, wait }
import ../rules/bay
import ./helpers/checks { expect_inside, expect_panels_to_fit }
import ./helpers/opening { open_marsh, open_paused }
import ./helpers/playing { at_pixel, card_of, drag, pick_from_list, point }
import ./helpers/reading { can_undo, card, house_on_screen, text }

with test_tabs

test "keys pick tools and open the help, and the panels fit a phone" {
  set_time_limit(480s)
  tab = open_marsh()
  tab.press("4")
  expect text(tab, ".toolbar [aria-pressed=true]") == "Rake"
  tab.press("?")
  expect tab.is_visible("Seven houses, one tide")
  tab.click("Back to the marsh")

  tab.resize(390, 800)
  boxes = tab.bounding_boxes(css(".panel"))
  for box in boxes {
    expect box.x >= 0.0 and box.x + box.width <= 390.0
    expect boxes.count(other => other.overlaps(box)) == 1
  }
}

test "in any window the tools, Undo and the bundles fit their panel" {
  set_time_limit(480s)
  tab = open_paused()
  for (width, height) in [(960, 600), (360, 640), (390, 800), (700, 500), (844, 390)] {
    tab.resize(width, height)
    wait(100ms)
    boxes = tab.bounding_boxes(css(".toolbar :is(button, .bundles)"))
    for box in boxes {
      expect_inside(box, tab.bounding_box(css(".toolbar")))
      expect box.width >= 40.0 and boxes.count(other => other.overlaps(box)) == 1
    }
  }
}

test "in any window the panels fit, and the card moves aside as its house is dragged under it" {
  set_time_limit(480s)
  (width, height) =
    each((960, 600), (390, 800), (390, 664), (560, 700), (700, 500), (844, 390), (568, 320))
  tab = open_paused()
  tab.resize(width, height)
  for key in ["c", "5"] { tab.press(key) }
  for house, site in bay.sites {
    pick_from_list(tab, site.name)
    expect_panels_to_fit(tab, width, height, house)
  }

  pick_from_list(tab, "Curlew")
  for _ in 0..8 { tab.press_in(css("canvas"), "+") }
  for _ in 0..2 {
    wait(200ms)
    (curlew, place) = (house_on_screen(tab, 2), tab.bounding_box(css(".house-card")))
    (x, y) = (F64(width) / 2.0, F64(height) / 2.0)
    to = at_pixel(x + (place.x + 60.0 - curlew.x) / 4.0, y + (place.y + 20.0 - curlew.y) / 4.0)
    for _ in 0..4 { drag(tab, at_pixel(x, y), to, using: :finger) }
    expect_panels_to_fit(tab, width, height, 2)
    expect house_on_screen(tab, 2).overlaps(place)
  }
}

test "on a small phone held sideways, each card says it all, clear of its house and the panels" {
  set_time_limit(480s)
  (tab, (width, height)) = (open_paused(), each((568, 320), (600, 400)))
  in_full = card_of(tab, "Bittern")
  tab.resize(width, height)
  expect card(tab) == in_full
  for _ in ["no chart", "Water"] {
    for house, site in bay.sites {
      pick_from_list(tab, site.name)
      point(tab, at_pixel(F64(width) / 2.0, F64(height) / 2.0))
      expect_panels_to_fit(tab, width, height, house)
    }

    tab.press("c")
  }
}

test "on an upright phone, Undo's notices cover no button, nor the houses' count or the storm's" {
  set_time_limit(480s)
  tab = open_paused()
  tab.resize(390, 760)
  if each(false, true) {
    tab.press("c")
    pick_from_list(tab, "Teal")
  }

  for shown in 1..=2 {
    wait(100ms)
    drag(tab, at_pixel(150, 380), at_pixel(230, 380), using: :finger)
    expect can_undo(tab)
    tab.tap("Undo")
    wait(500ms)
    notices = tab.bounding_boxes(css(".toast"))
    expect notices.size == shown and not tab.overflows_horizontally(css(".toast"))
    for notice in notices {
      expect_inside(notice, BoundingBox { x: 0.0, y: 0.0, width: 390.0, height: 760.0 })
      expect not tab.bounding_boxes(css(".panel button, .outlook")).any(box => box.overlaps(notice))
    }
  }
}
