// What the GPU draws of the bay, the village and the weather.
import test_tabs { BrowserTab, becomes_true, css, wait }
import ../rules/bay
import ./helpers/opening { open_marsh }
import ./helpers/picture { color, count_near, is_gold, is_mud, is_red, is_water, look, pass }
import ./helpers/reading { bundles, text }

with test_tabs

// How many of 960 pixels are pale, in four rows that start from this one.
fn count_pale(tab: BrowserTab, x: F64, y: F64) -> Int {
  List
    .filled_by(960, k => tab.color_at(css("canvas"), x + F64(k % 240), y + F64(k / 240) * 6.0))
    .count(seen => seen.r > 80 and seen.b > 90)
}

test "the tide comes in over the mud" {
  set_time_limit(480s)
  tab = open_marsh()
  look(tab)
  expect is_water(color(tab, 60.0, 117.0)) and count_near(tab, 60.0, 45.0, is_mud) > 10
  pass(tab, 11s)
  expect count_near(tab, 60.0, 45.0, is_water) > 20
}

test "there are woods on the shore" {
  set_time_limit(480s)
  tab = open_marsh()
  look(tab)
  expect count_near(tab, 8.0, 8.0, seen => seen.r < 50 and seen.g > seen.r + 20) > 2
}

test "the map shows the houses, their hours and their routes, and the market" {
  set_time_limit(480s)
  tab = open_marsh()
  pass(tab, 10s)
  expect text(tab, ".label b") == "5¼ h|2¾ h|5¼ h|4½ h|5¼ h|4¼ h|3¾ h"
  names = tab.texts(css(".label")).map(label => "{label.cut(' ').0}")
  expect names.join(" ") == "Heron Bittern Curlew Teal Avocet Snipe Egret Market"

  (roof, awning) = (color(tab, 71.0, 66.4), color(tab, 78.0, 112.6))
  expect roof.r > roof.g > roof.b + 40 and awning.r > awning.g + 100

  // Curlew's dial is lit at high water, which is at its top, and not at low water.
  expect is_gold(color(tab, 69.0, 62.7)) and not is_gold(color(tab, 69.0, 73.2))

  // The routes come together at the market.
  expect [73.0, 78.0, 83.0].sum(column => count_near(tab, column + 0.5, 106.5, is_gold)) > 0
}

test "each house's label hangs under it" {
  set_time_limit(480s)
  boxes = open_marsh().bounding_boxes(css(".label"))
  for k, site in bay.sites {
    expect (boxes[k].x + boxes[k].width / 2.0 - F64(site.at.x) * 5.0).abs() < 1.0
    expect 25.0 < boxes[k].y - F64(site.at.y) * 5.0 < 35.0
  }
}

test "a canoe leaves its mooring on the flood, and canoes bring bundles home" {
  set_time_limit(480s)
  tab = open_marsh()
  look(tab)
  expect is_red(color(tab, 72.9, 71.8))
  pass(tab, 9s)
  expect not is_red(color(tab, 72.9, 71.8))
  tab.set_gpu_drawing(false)
  tab.click("Hurry")
  expect becomes_true(10s, () => bundles(tab) == 2580)
}

test "lamps are lit at night, and a storm is forecast, darkens the day and does damage" {
  set_time_limit(480s)
  tab = open_marsh()
  expect text(tab, ".outlook") == "0 of 7 houses thriving · Storm in 49 h"
  expect tab.count(css(".label small", text: "needs shelter")) == 7
  tab.click("Hurry")
  pass(tab, 7s)
  expect is_gold(color(tab, 71.0, 68.7)) and color(tab, 8.0, 8.0).g < 100

  tab.set_gpu_drawing(false)
  wait(9s)
  expect tab.has_text(css(".toast"), "A storm is coming.")
  pass(tab, 5400ms)
  expect text(tab, ".outlook").ends_with("Storm!") and color(tab, 78.0, 112.6).r < 170
  expect tab.texts(css(".label small"))[2].ends_with("% sound")
}

test "a storm brings rain over the woods, and foam on the sea" {
  set_time_limit(480s)
  tab = open_marsh()
  tab.click("Hurry")
  pass(tab, 2s)
  expect count_pale(tab, 2.0, 2.0) == 0 and count_pale(tab, 500.0, 520.0) < 20
  pass(tab, 19200ms)
  expect text(tab, ".outlook").ends_with("Storm!")
  expect count_pale(tab, 2.0, 2.0) > 2 and count_pale(tab, 500.0, 520.0) > 80
}
