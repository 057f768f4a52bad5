import shading { vec2 }
import ./fixtures { channel, with_bar }

// The bar lies between its two houses.
fn hamlet() -> Village {
  Village(channel, vec2(1.5, 19.5), [
    Site { name: "Far", at: vec2(1.5, 0.5) },
    Site { name: "Near", at: vec2(1.5, 15.5) },
  ])
}

fn run(edit village: Village, from: Int, to: Int, bar: F32, exposure: F32 = 0) {
  depth = with_bar(bar)
  for now in from..to {
    _ = village.tick(Waters { now, grid: channel, depth }, [exposure; 60])
  }
}

test "a house behind a bar reaches the market only while the bar is covered" {
  var village = hamlet()
  run(edit village, 0, 360, 0.5)
  run(edit village, 360, 1441, 0.3)
  expect village.houses.map(house => house.reach.quarters()) == [12, 48]
}

test "a route closes on the very tick that it dries" {
  var village = hamlet()
  run(edit village, 0, 5, 0.5)
  expect village.houses[0].route.size == 20
  run(edit village, 5, 6, 0.3)
  expect village.houses[0].route.is_empty()
}

test "a house doesn't thrive on half a minute less than six hours" {
  var village = hamlet()
  ticks = each(719, 720)
  run(edit village, 0, ticks, 0.5)
  run(edit village, ticks, 1440, 0.3)
  expect village.houses[0].standing() == if ticks == 720 { :thriving } else { :shoaled }
}

test "a house whose route dries takes another, if there's one open" {
  var village = hamlet(), depth = with_bar(0.5)
  run(edit village, 0, 5, 0.5)
  depth[channel.cell(1, 10)] = 0.3
  _ = village.tick(Waters { now: 5, grid: channel, depth }, [0; 60])
  expect village.houses[0].route.size == 22
}

test "storms wreck an exposed house, and its people come back once it's sheltered" {
  var village = hamlet()
  run(edit village, 0, 5760, 1, exposure: 0.5)
  expect village.houses[0].soundness > 95
  run(edit village, 5760, 7000, 0, exposure: 0.5)
  expect village.houses[0].soundness < 50
  run(edit village, 7000, 17_280, 0, exposure: 0.5)
  expect village.houses[0].standing() == :abandoned
  run(edit village, 17_280, 20_160, 1, exposure: 0.5)
  expect village.houses[0].standing() == :abandoned
  run(edit village, 20_160, 21_700, 1)
  expect village.houses[0].standing() == :thriving
}

test "a sheltered house rides out a storm, but rots if it's cut off" {
  var village = hamlet()
  run(edit village, 0, 8640, 0, exposure: 0.2)
  expect village.houses.map(house => house.soundness) == [88, 100]
}

test "a house's route runs from its own door to the market" {
  var village = hamlet()
  run(edit village, 0, 1, 0.5)
  expect village.houses[0].route == List.filled_by(20, row => channel.cell(1, row))
  expect village.houses[1].route == [46, 49, 52, 55, 58]
}

test "one tick with under 40 cm on the bar costs its whole quarter" (is_covered: [Bool; 60]) {
  var village = hamlet()
  for quarter, is_deep in is_covered {
    dip = quarter * 30 + quarter % 30
    run(edit village, quarter * 30, dip, 0.4)
    run(edit village, dip, dip + 1, if is_deep { 0.4 } else { 0.399 })
    run(edit village, dip + 1, quarter * 30 + 30, 0.4)
  }

  run(edit village, 1800, 1801, 0)
  expect village.houses[0].reach.quarters() == is_covered[12..].count(is_deep => is_deep)
  expect village.houses[1].reach.quarters() == 48
}

// For so many ticks, each of the bar's three cells has 40 cm of water or just under.
data Spell { ticks: u8, is_deep: [Bool; 3] }
type Spells = List<Spell> where it.size <= 30

test "a quarter counts just if a stopwatch finds a way open for all of it" (spells: Spells) {
  var village = hamlet(), depth = with_bar(0), was_open = List<Bool>()
  for spell in spells {
    for k, is_deep in spell.is_deep {
      depth[30 + k] = if is_deep { 0.4 } else { 0.399 }
    }

    for _ in 0..Int(spell.ticks) {
      now = was_open.size
      _ = village.tick(Waters { now, grid: channel, depth }, [0; 60])
      was_open.push(spell.is_deep.has(true))

      begun = now / 30 * 30
      last_tide = was_open[max(begun - 1440, 0)..begun]
      far = village.houses[0]
      quarters = last_tide.chunks(30).list()
      expect far.reach.quarters() == quarters.count(quarter => not quarter.has(false))
      expect far.route.is_empty() == was_open[begun..].has(false)
    }
  }
}

test "each house is sheltered or exposed by the waves in its own cell" {
  var village = hamlet(), exposure = [F32(1); 60]
  (exposure[1], exposure[46]) = (0.25, 0.251)
  for now in 0..1440 {
    _ = village.tick(Waters { now, grid: channel, depth: with_bar(1) }, exposure)
  }

  expect village.houses.map(house => house.standing()) == [:thriving, :exposed]
}
