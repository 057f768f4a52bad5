fn pass_tide(edit stand: Stand, flooded_quarters: Int, is_torn: Bool = false) {
  for quarter in 0..48 { stand.grow(quarter < flooded_quarters, is_torn) }
}

fn planted(flooded_quarters: Int, stems: Stems = 300) -> Stand {
  var stand = Stand.bare(TideLog())
  pass_tide(edit stand, flooded_quarters)
  stand.plant(stems)
  stand
}

test "reeds take root only within their range of flooding" {
  quarters = each(0..49)
  expect (planted(quarters).stems > 0) == (2 <= quarters <= 30)
}

test "cuttings thicken into a full stand in a few tides" {
  var stand = planted(16)
  for _ in 0..4 { pass_tide(edit stand, 16) }
  expect stand.stems == 1000
}

test "a stand that's drowned or left dry is dead within a tide" {
  var stand = planted(16)
  pass_tide(edit stand, each(0, 1, 31, 48))
  expect stand.stems == 0
}

test "a fast current tears reeds out" {
  var stand = planted(16)
  pass_tide(edit stand, 16, is_torn: true)
  expect stand.stems == 0
}

test "reeds spread from a stand, and never come from nowhere" {
  (grid, stems) = (Grid { columns: 5, rows: 5 }, each(0, 300))
  var stands = List.filled(25, planted(16, stems: 0))
  stands[12].plant(stems)
  for quarter in 0..480 {
    depth: F32 = if quarter % 48 < 16 { 1 } else { 0 }
    grow_all(edit stands, grid, [depth; 25], [0; 25], quarter)
  }

  living = stands.count(stand => stand.stems > 0)
  expect if stems == 0 { living == 0 } else { living > 3 }
}

test "water counts as flooding only when it's over 25 cm deep, and only in its own cell" {
  grid = Grid { columns: 3, rows: 3 }
  depth: List<F32> = [0, 0.249, 0.25, 0.251, 3, 0.1, 0.26, 0.24, 0.4]
  var stands = List.filled(9, planted(16))
  for quarter in 0..48 {
    grow_all(edit stands, grid, if quarter < 16 { depth } else { [0; 9] }, [0; 9], quarter)
  }

  expect stands.map(stand => stand.flooding.quarters()) == [0, 0, 0, 16, 16, 0, 16, 0, 16]
  expect stands.map(stand => Int(stand.stems > 0)) == [0, 0, 0, 1, 1, 0, 1, 0, 1]
}

test "only the stand that's in a fast current is torn out" {
  grid = Grid { columns: 3, rows: 3 }
  speed: List<F32> = [0.129, 0.131, 0, 0, 0, 0, 0, 0, 0]
  var stands = List.filled(9, planted(16))
  for quarter in 0..16 { grow_all(edit stands, grid, [1; 9], speed, quarter) }
  expect stands.map(stand => Int(stand.stems > 0)) == [1, 0, 1, 1, 1, 1, 1, 1, 1]
}

test "reeds don't spread round the edge of the map" {
  (grid, shore) = (Grid { columns: 5, rows: 5 }, each(0, 4))

  // A dry ridge runs down the middle, and only one shore is planted.
  var stands = List.filled_by(25, cell => {
    planted(if cell % 5 == 2 { 0 } else { 16 }, stems: if cell % 5 == shore { 1000 } else { 0 })
  })

  for quarter in 0..960 {
    depth = List.filled_by(25, cell => F32(Int(quarter % 48 < 16 and cell % 5 != 2)))
    grow_all(edit stands, grid, depth, [0; 25], quarter)
  }

  for cell, stand in stands { expect stand.stems == 0 or (cell % 5 - shore).abs() <= 1 }
  expect stands.count(stand => stand.stems > 0) > 5
}
