// The flat is a rectangle of cells, numbered in rows from the land down to the sea. The last row is
// the sea boundary.
import shading { Vec2, saturate, vec2 }

pub data Grid { columns: Int, rows: Int } where 3 <= columns <= 4096 and 3 <= rows <= 4096

// Pixels and cells often line up, so that a distance falls right on a limit. Moving the limit by
// this much keeps rounding from deciding which side it's on.
pub const hair = 0.001

pub fn Grid.size(self) -> Int { @columns * @rows }

pub fn Grid.cell(self, column: Int, row: Int) -> Int { row * @columns + column }

pub fn Grid.first_sea_cell(self) -> Int { @size() - @columns }

// Whether two cells are in one row and a column apart, or in one column and a row apart. Claims use
// this and not `are_neighbors`, so that a slip in that can't change both a rule and its check.
pub spec fn Grid.share_a_side(self, a: Int, b: Int) -> Bool {
  (a % @columns - b % @columns).abs() + (a / @columns - b / @columns).abs() == 1
}

pub fn Grid.are_neighbors(self, a: Int, b: Int) -> Bool {
  claim if a >= 0 and b >= 0 { result == @share_a_side(a, b) }

  (a - b).abs() == @columns or ((a - b).abs() == 1 and a / @columns == b / @columns)
}

// Places on the map are measured in cells from its top left corner.
pub fn Grid.center(self, cell: Int) -> Vec2 {
  vec2(F32(cell % @columns) + 0.5, F32(cell / @columns) + 0.5)
}

pub fn Grid.nearest_cell(self, at: Vec2) -> Int {
  claim 0 <= result < @columns * @rows

  // A place that's on the map is in the cell whose square holds it.
  claim if 0 <= F64(at.x) < F64(@columns) {
    F64(result % @columns) <= F64(at.x) < F64(result % @columns + 1)
  }

  claim if 0 <= F64(at.y) < F64(@rows) {
    F64(result / @columns) <= F64(at.y) < F64(result / @columns + 1)
  }

  @cell(at.x.to_int_clamped(0, @columns - 1), at.y.to_int_clamped(0, @rows - 1))
}

// The cells whose centers are within `radius` of a line.
pub fn Grid.cells_near(self, from: Vec2, to: Vec2, radius: F32) -> List<Int> {
  first = @nearest_cell(vec2(min(from.x, to.x), min(from.y, to.y)) - radius)
  last = @nearest_cell(vec2(max(from.x, to.x), max(from.y, to.y)) + radius)
  var cells = List<Int>()
  for row in first / @columns..=last / @columns {
    for column in first % @columns..=last % @columns {
      cell = @cell(column, row)
      if distance_to_line(@center(cell), from, to) <= radius { cells.push(cell) }
    }
  }

  cells
}

pub fn distance_to_line(at: Vec2, from: Vec2, to: Vec2) -> F32 {
  along = saturate((at - from).dot(to - from) / max((to - from).length_squared(), 0.000001))
  (at - from.mix(to, along)).length()
}
