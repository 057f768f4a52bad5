import ./fixtures { beach, living, slope }

// A level flat that shelves into the sea.
fn bare_beach() -> Flat {
  Flat(beach, List.filled_by(beach.size(), cell => min(F32(45 - cell / beach.columns) * 0.13, 0)))
}

// The same with two beds of reeds, and a lane between them from column 9 to column 11.
fn beach_with_lane() -> Flat {
  var flat = bare_beach()
  for cell in 0..beach.cell(0, 42) {
    if cell % beach.columns is not 9..=11 { flat.plant(cell, 1000) }
  }

  flat
}

fn after_tides(take flat: Flat, tides: Int) -> Flat {
  for _ in 0..tides * tide.ticks_per_tide { flat.tick() }
  flat
}

test "reeds gather mud, and the water between them cuts a creek that a bare flat doesn't get" {
  set_time_limit(120s)
  (bare, planted) = (after_tides(bare_beach(), 3), after_tides(beach_with_lane(), 3))
  (lane, bank) = (beach.cell(10, 34), beach.cell(4, 34))
  expect (bare.ground[lane] - bare.ground[bank]).abs() < 0.03
  expect planted.ground[bank] > max(bare.ground[bank], 0) + 0.05
  expect planted.ground[lane] < min(bare.ground[lane], 0) - 0.4
  expect planted.stands[bank].stems == 1000 and planted.stands[lane].stems == 0
}

test "the ebb is slower in reeds than on bare mud, and faster between them" {
  var bare = bare_beach(), planted = beach_with_lane()
  for _ in 0..1080 {
    bare.tick()
    planted.tick()
  }

  (lane, bank) = (beach.cell(10, 34), beach.cell(2, 34))
  expect planted.water.speed[bank] < bare.water.speed[bank] * 0.6
  expect planted.water.speed[lane] > bare.water.speed[lane] * 1.3
}

test "the tide brings mud and takes it away, and the ground stands as high as the ledger says" {
  set_time_limit(120s)
  flat = after_tides(bare_beach(), 1)
  expect flat.mud.from_sea > 0 and flat.mud.to_sea > 0

  raised = flat.ground.sum(height => F64(height)) - bare_beach().ground.sum(height => F64(height))
  kept = flat.mud.from_sea - flat.mud.to_sea - flat.mud.afloat.sum()
  expect (raised - F64(kept) / 1e6).abs() < 0.01
}

test "a new flat has the heights that it was given, but none below the rock" {
  heights: List<F32> = [3.5, 0.25, 0, -0.123, -3.999, -4, -9, 1, 2]
  expected: List<F32> = [3.5, 0.25, 0, -0.123, -3.999, -4, -4, 1, 2]
  flat = Flat(Grid { columns: 3, rows: 3 }, heights)
  for cell, height in expected { expect (flat.ground[cell] - height).abs() < 0.00001 }
}

// The slope, with cuttings tried in every cell.
fn planted_slope() -> Flat {
  var flat = Flat(beach, slope())
  for cell in 0..beach.size() { flat.plant(cell, 500) }
  flat
}

test "reeds live, and cuttings take, just where the last tide's real depths suit them" {
  set_time_limit(120s)
  var flat = planted_slope(), soundings = List<List<F32>>(), floodings_seen = Set<Int>()
  for _ in 0..4 * 48 {
    for _ in 0..30 { flat.tick() }
    soundings.push(flat.water.depth)
    if soundings.size < 48 { continue }

    var replanted = copy flat
    for cell, stand in flat.stands {
      minutes = 15 * soundings[soundings.size - 48..].count(depth => depth[cell] > 0.25)
      floodings_seen.add(minutes)
      replanted.plant(cell, 500)
      expect stand.stems == 0 or 30 <= minutes <= 450
      expect (replanted.stands[cell].stems > 0) == (30 <= minutes <= 450)
    }
  }

  expect [15, 30, 450, 465].all(minutes => floodings_seen.has(minutes))
  expect living(flat) > 300
}

test "by a stopwatch, no reeds are more than a quarter of an hour outside their range" {
  set_time_limit(120s)
  var flat = after_tides(planted_slope(), 1), seconds = List.filled(beach.size(), 0)
  for _ in 0..1440 {
    flat.tick()
    for cell, depth in flat.water.depth {
      seconds[cell] += if depth > 0.25 { 30 } else { 0 }
    }
  }

  for cell, stand in flat.stands {
    expect stand.stems == 0 or 15 * 60 < seconds[cell] < 465 * 60
  }
}

test "a screen calms the water behind it, until it rots away" {
  set_time_limit(120s)
  var open = bare_beach(), screened = bare_beach()
  expect screened.set_screen(Vec2 { x: 0, y: 40 }, Vec2 { x: 12, y: 40 })
  for _ in 0..600 {
    open.tick()
    screened.tick()
  }

  lee = beach.cell(4, 37)
  expect screened.exposure[lee] < open.exposure[lee] * 0.3
  expect screened.water.speed[lee] < open.water.speed[lee] * 0.8
  expect after_tides(screened, 16).screens.is_empty()
}

test "a screen is gone at the very tick when it has rotted" {
  var flat = Flat(Grid { columns: 4, rows: 4 }, [-3; 16], now: 7)
  expect flat.set_screen(Vec2 { x: 0, y: 2 }, Vec2 { x: 2, y: 2 })
  for _ in 0..8 * 2880 - 1 { flat.tick() }
  expect flat.screens.size == 1
  flat.tick()
  expect flat.screens.is_empty()
}
