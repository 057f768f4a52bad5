// Ten grains lie in the first of nine cells.
fn heap() -> Mud {
  Mud(Grid { columns: 3, rows: 3 }, [10, 0, 0, 0, 0, 0, 0, 0, 0])
}

test "mud that's lifted, carried and dropped ends up in the other cell's bed" {
  var mud = heap()
  mud.lift(0, 7)
  mud.carry(0, 1, 5)
  mud.settle(1, 4)
  expect mud.bed == [3, 4, 0, 0, 0, 0, 0, 0, 0] and mud.afloat == [2, 1, 0, 0, 0, 0, 0, 0, 0]
}

test "a cell gives no more than it has" {
  var mud = heap()
  mud.slide(0, 1, 99)
  mud.lift(1, 99)
  mud.carry(1, 2, 99)
  mud.settle(2, 99)
  expect mud.bed == [0, 0, 10, 0, 0, 0, 0, 0, 0] and mud.afloat == [0; 9]
}

test "what the sea brings and what it takes are counted apart" {
  var mud = heap()
  mud.trade_with_sea(7, 8)
  mud.trade_with_sea(7, 3)
  expect (mud.from_sea, mud.to_sea) == (8, 5)
}
