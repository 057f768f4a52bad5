const strip = Grid { columns: 6, rows: 20 }

fn everywhere(value: F32) -> List<F32> { List.filled(strip.size(), value) }

// The water on a dry strip, some ticks after the sea has risen to half a meter.
fn flooded(ground: [F32], drag: F32, ticks: Int) -> Water {
  var water = Water(strip, ground, 0)
  for _ in 0..ticks { water.tick(ground, everywhere(drag), 0.5) }
  water
}

test "the sea fills the flat to its own level" {
  expect flooded(everywhere(0), 0.1, 2000).depth.all(depth => (depth - 0.5).abs() < 0.01)
}

test "drag slows the flood" {
  (bare, rough) = (flooded(everywhere(0), 0.01, 40), flooded(everywhere(0), 1, 40))
  expect rough.depth.sum() < bare.depth.sum() * 0.7
}

test "a bank keeps the land behind it dry" {
  ground = List.filled_by(strip.size(), cell => F32(Int(cell / strip.columns == 10)))
  water = flooded(ground, 0.1, 500)
  expect water.depth[strip.cell(3, 9)] == 0 and water.depth[strip.cell(3, 11)] > 0.4
}

test "water doesn't wrap round from the east edge to the west" {
  var ground = List.filled_by(strip.size(), cell => F32(Int(cell % strip.columns != 5)) * 2)
  ground[strip.cell(0, 10)] = 0
  water = flooded(ground, 0.1, 500)
  expect water.depth[strip.cell(0, 10)] == 0 and water.depth[strip.cell(5, 9)] > 0.4
}

test "a walled pond keeps its water, however rough its bed" (bumps: [u8; 16]) {
  var ground = List.filled_by(strip.size(), cell => F32(bumps[cell % 16]) / 128)
  ground[strip.cell(0, 18)..].fill(20)
  var water = Water(strip, ground.map(height => if height < 20 { 0 } else { height }), 0.5)
  before = water.depth.sum()
  for _ in 0..50 { water.tick(ground, everywhere(0.01), 0) }
  expect (water.depth.sum() - before).abs() < 0.001
  expect water.depth.all(depth => depth > -0.000001)
}
