const pond = Grid { columns: 4, rows: 4 }

// Reads a map whose digits are depths in tenths of a meter.
fn depths(map: Str) -> List<F32> {
  map.bytes.filter(byte => byte != ' ').map(byte => F32(byte - '0') / 10)
}

fn route_on(map: Str, start: Int, goal: Int) -> List<Int>? {
  RouteTree(pond, depths(map), goal).route(start, depths(map))
}

test "a route follows a creek round a bank" {
  expect route_on("9090 9090 9490 0000", 0, 2) == some([0, 4, 8, 9, 10, 6, 2])
}

test "one shallow cell closes a route, at either end or in the middle" {
  map = each("3090 9090 9990 0000", "9090 9090 9390 0000", "9030 9090 9990 0000")
  expect route_on(map, 0, 2) is none
}

test "a route can't cut a corner, or wrap round the edge of the map" {
  expect route_on("9000 0900 0000 0000", 0, 5) is none
  expect route_on("0009 9000 0000 0000", 3, 4) is none
}

test "a route that was found at high water doesn't count once it has dried" {
  tree = RouteTree(pond, depths("9999 0000 0000 0000"), 3)
  expect tree.route(0, depths("9939 0000 0000 0000")) is none
}

test "a canoe takes a deep creek rather than a shallow short cut" {
  expect route_on("9449 9999 0000 0000", 0, 3) == some([0, 4, 5, 6, 7, 3])
}

test "a route is found whenever a slow flood fill finds one" (soundings: [u8; 16], spot: u8) {
  (depth, goal) = (soundings.map(sounding => F32(sounding % 3) / 2), Int(spot % 16))
  var joined = [false; 16]
  joined[goal] = depth[goal] > 0
  for _ in 0..16 {
    for a in 0..16 {
      for b in 0..16 {
        steps = (a % 4 - b % 4).abs() + (a / 4 - b / 4).abs()
        if steps == 1 and joined[a] and depth[b] > 0 { joined[b] = true }
      }
    }
  }

  tree = RouteTree(pond, depth, goal)
  for start in 0..16 {
    expect (tree.route(start, depth) is not none) == joined[start]
  }
}
