const field = Grid { columns: 5, rows: 4 }

test "a place is in the cell whose square holds it, and one off the map is in the nearest" {
  places = [vec2(0, 0), vec2(2.99, 1), vec2(3, 0.99), vec2(4.5, 3.5), vec2(-9, 2.5), vec2(5, 40)]
  expect places.map(place => field.nearest_cell(place)) == [0, 7, 3, 19, 10, 19]
  for cell in 0..20 { expect field.nearest_cell(field.center(cell)) == cell }
}

test "the cells near a line are those that a look at every cell finds" (ends: [i8; 4], reach: u8) {
  (from, to) = (vec2(F32(ends[0]), F32(ends[1])) / 8, vec2(F32(ends[2]), F32(ends[3])) / 8)
  radius = F32(reach % 40) / 10 + 0.03
  every_cell = List.filled_by(20, cell => cell)
  near = every_cell.filter(cell => distance_to_line(field.center(cell), from, to) <= radius)
  expect field.cells_near(from, to, radius) == near
}
