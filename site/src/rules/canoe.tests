import ./fixtures { channel, with_bar }

const market = 58

fn moored() -> Canoe { Canoe(1, channel.center(1)) }

// Runs a canoe in the channel, with a bar of this depth, and counts the cargoes that it lands.
fn run(edit canoe: Canoe, from: Int, to: Int, bar: F32) -> Int {
  depth = with_bar(bar)
  var cargoes = 0
  for now in from..to {
    waters = Waters { now, grid: channel, depth }
    if now % 30 == 0 { canoe.plan(RouteTree(channel, depth, market), waters) }
    cargoes += Int(canoe.tick(waters))
  }

  cargoes
}

test "a canoe goes to the market, and lands one cargo when it's home again" {
  var canoe = moored()
  expect run(edit canoe, 0, 160, 1) == 0 and canoe.cell == market
  expect run(edit canoe, 160, 320, 1) == 1 and canoe.cell == 1 and canoe.errand == :at_home
}

test "a canoe waits when its way dries, and goes on when the water is back" {
  var canoe = moored()
  _ = run(edit canoe, 0, 80, 1)
  _ = run(edit canoe, 80, 600, 0.3)
  expect canoe.cell == channel.cell(1, 5)
  _ = run(edit canoe, 600, 680, 1)
  expect canoe.cell == market
}

test "a canoe that's stopped on its way home doesn't go back to the market" {
  var canoe = moored()
  _ = run(edit canoe, 0, 240, 1)
  _ = run(edit canoe, 240, 600, 0.3)
  expect run(edit canoe, 600, 660, 1) == 1
}

test "a canoe that's cut off for a whole tide is hauled home empty" {
  var canoe = moored()
  _ = run(edit canoe, 0, 160, 1)
  expect run(edit canoe, 160, 2000, 0) == 0 and canoe.cell == 1 and canoe.errand == :at_home
}
