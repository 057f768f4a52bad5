// What the panels and labels say, and where they are. Those that wait do so for the next frame.
import test_tabs { BoundingBox, BrowserTab, css, wait }

// The texts of all that match, with a | between them.
pub fn text(tab: BrowserTab, selector: Str) -> Text { tab.texts(css(selector)).join("|") }

pub fn number_in(shown: Str) -> Int {
  shown.cut(' ').0.replace(",", "").to_int() else panic("that isn't a number")
}

// Reads a time such as "5¾ h".
pub fn minutes_in(shown: Str) -> Int {
  hours = shown.replace("¼", ".25").replace("½", ".5").replace("¾", ".75").replace(" h", "")
  (("0{hours}".to_float() else panic("that isn't a time")) * 60.0).to_int_clamped()
}

pub fn pressed(tab: BrowserTab, panel: Str) -> Text {
  tab.name_of(css("{panel} [aria-pressed=true]"))
}

pub fn has_notice(tab: BrowserTab, notice: Str) -> Bool { text(tab, ".toast").contains(notice) }

// How many ticks have gone by since low water, going by the bead on the almanac's curve.
pub fn ticks_into_tide(tab: BrowserTab) -> Int {
  across = tab.attribute(css(".tide circle"), "cx")?.to_float() else panic("the bead has no place")
  (across * 30.0).round().to_int_clamped()
}

pub fn bundles(tab: BrowserTab) -> Int {
  wait(100ms)
  shown = text(tab, ".bundles")
  expect shown == "{number_in(shown).with_commas()} bundles"
  number_in(shown)
}

pub fn can_undo(tab: BrowserTab) -> Bool {
  wait(100ms)
  not tab.is_disabled("Undo")
}

pub fn cubic_meters_afloat(tab: BrowserTab) -> Int { number_in(tab.texts(css(".ledger dd"))[2]) }

// How many cells have been raked since the water held this much, at 2.4 cubic meters each.
pub fn cells_raked(tab: BrowserTab, before: Int) -> Int {
  wait(200ms)
  (F64(cubic_meters_afloat(tab) - before) / 2.4).round().to_int_clamped()
}

pub fn readout(tab: BrowserTab) -> Text {
  wait(100ms)
  text(tab, ".readout p")
}

// This is "House" while none is picked, and then nothing of a way may be left.
pub fn picked(tab: BrowserTab) -> Text {
  wait(100ms)
  name = text(tab, ".pilot-controls [aria-haspopup]")
  expect tab.count(css(".ring")) == Int(name != "House")
  name
}

pub fn card(tab: BrowserTab) -> List<Text> {
  wait(100ms)
  tab.texts(css(".house-card :is(h2, p, li)"))
}

// The column and row under the middle of each of these shapes.
pub fn cells_of(tab: BrowserTab, selector: Str) -> List<(Int, Int)> {
  tab.bounding_boxes(css(selector)).map(box => {
    (x, y) = (box.x + box.width / 2.0, box.y + box.height / 2.0)
    ((x / 5.0).to_int_clamped(), (y / 5.0).to_int_clamped())
  })
}

// These go by the labels. Heron's is 30 cells below Bittern's, and each hangs 6.2 under its house.
pub fn cell_width(tab: BrowserTab) -> F64 {
  labels = tab.bounding_boxes(css(".label"))
  (labels[0].y - labels[1].y) / 30.0
}

pub fn house_on_screen(tab: BrowserTab, house: Int) -> BoundingBox {
  (labels, cell) = (tab.bounding_boxes(css(".label")), cell_width(tab))
  (x, y) = (labels[house].x + labels[house].width / 2.0, labels[house].y - 6.2 * cell)
  BoundingBox { x: x - 3.3 * cell, y: y - 3.3 * cell, width: 6.6 * cell, height: 6.6 * cell }
}
