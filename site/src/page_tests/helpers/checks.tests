// Checks that tests of several subjects make.
import test_tabs { BoundingBox, BrowserTab, css, wait }
import ./reading { bundles, house_on_screen }

pub fn expect_whole_undo(tab: BrowserTab, mown: Int) {
  expect bundles(tab) == 2500 + mown
  tab.press("control+z")
  expect bundles(tab) == 2500
  expect tab.texts(css(".toast > span")).last()
    == "Undid Sickle: {mown} bundles repaid. That was the whole drag."
}

pub fn expect_inside(inner: BoundingBox, outer: BoundingBox) {
  expect inner.x >= outer.x and inner.x + inner.width <= outer.x + outer.width
  expect inner.y >= outer.y and inner.y + inner.height <= outer.y + outer.height
}

pub fn expect_panels_to_fit(tab: BrowserTab, width: Int, height: Int, house: Int) {
  wait(200ms)
  boxes = tab.bounding_boxes(css(".panel"))
  for box in boxes {
    expect box.x >= 0.0 and box.x + box.width <= F64(width)
    expect box.y >= 0.0 and box.y + box.height <= F64(height)
    expect boxes.count(other => other.overlaps(box)) == 1
  }

  expect not tab.overflows_horizontally(css(".chart-key, .house-card"))
  expect not tab.bounding_box(css(".house-card")).overlaps(house_on_screen(tab, house))
}

// `teal` is where Teal was on the screen, and the rest are pixels.
pub fn expect_map_to_have_moved(tab: BrowserTab, teal: BoundingBox, across: F64, down: F64) {
  now = house_on_screen(tab, 3)
  expect (now.x - teal.x - across).abs() < 1.0 and (now.y - teal.y - down).abs() < 1.0
}
