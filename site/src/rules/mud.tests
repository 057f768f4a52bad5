test "mud that's lifted, carried and dropped ends up in the other cell's bed" {
  var mud = Mud([10, 0])
  mud.lift(0, 7)
  mud.carry(0, 1, 5)
  mud.settle(1, 4)
  expect mud.bed == [3, 4] and mud.afloat == [2, 1]
}

test "a cell gives no more than it has" {
  var mud = Mud([10, 0, 0])
  mud.slide(0, 1, 99)
  mud.lift(1, 99)
  mud.carry(1, 2, 99)
  mud.settle(2, 99)
  expect mud.bed == [0, 0, 10] and mud.afloat == [0, 0, 0]
}

test "what the sea brings and what it takes are counted apart" {
  var mud = Mud([10])
  mud.trade_with_sea(0, 8)
  mud.trade_with_sea(0, 3)
  expect (mud.from_sea, mud.to_sea) == (8, 5)
}
