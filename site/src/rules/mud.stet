// The ledger of all the mud. The rest of the world works out in floats how much mud ought to move,
// but only these methods can move it, and they count in whole grains, so rounding never loses any.
import ./grid { Grid }

// A grain is enough mud to raise one cell's bed by a micron.
pub const grains_per_meter = 1_000_000

pub type Mud {
  pub readonly grid: Grid,
  pub readonly bed: List<Size>,
  pub readonly afloat: List<Size>,
  pub readonly opening_bed: List<Size>,
  pub readonly at_start: Int,
  pub readonly from_sea: Size = 0,
  pub readonly to_sea: Size = 0,
}
  claim @bed.size == @grid.columns * @grid.rows and @afloat.size == @bed.size
  // All mud is in the bed, in the water, or counted across the sea boundary.
  claim @bed.sum() + @afloat.sum() == @at_start + @from_sea - @to_sea
  claim @opening_bed.size == @bed.size and @opening_bed.sum() == @at_start
  claim every method { @continues(old self) }
  claim every method except [trade_with_sea] { @has_same_accounts(old self) }

pub fn Mud.new(grid: Grid, bed: [Size]) -> Mud {
  require bed.size == grid.size()
  claim result.grid == grid and result.bed == bed and result.at_start == bed.sum()
  claim result.opening_bed == bed
  claim result.from_sea == 0 and result.to_sea == 0

  Mud { grid, bed, afloat: List.filled(bed.size, 0), opening_bed: bed, at_start: bed.sum() }
}

// How many grains a cell's bed has gained since the ledger began.
pub fn Mud.rise(self, cell: Int) -> Int { Int(@bed[cell]) - @opening_bed[cell] }

pub fn Mud.rises(self) -> List<Int> {
  claim result.size == @bed.size
    and every cell, rise in result { @opening_bed[cell] + rise == @bed[cell] }
  claim result.sum() == @bed.sum() - @at_start

  List.filled_by(@bed.size, cell => @rise(cell))
}

// Drops grains from a cell's water onto its bed.
pub inline fn Mud.settle(edit self, cell: Int, wanted: Size) {
  claim @bed[cell] == old @bed[cell] + min(wanted, old @afloat[cell])
  claim @bed[cell] + @afloat[cell] == old @bed[cell] + old @afloat[cell]
  claim @differs_only_in(old self, cell, cell)

  grains = min(wanted, @afloat[cell])
  @afloat[cell] -= grains
  @bed[cell] += grains
}

// Lifts grains from a cell's bed into its water.
pub inline fn Mud.lift(edit self, cell: Int, wanted: Size) {
  claim @bed[cell] == max(old @bed[cell] - wanted, 0)
  claim @bed[cell] + @afloat[cell] == old @bed[cell] + old @afloat[cell]
  claim @differs_only_in(old self, cell, cell)

  grains = min(wanted, @bed[cell])
  @bed[cell] -= grains
  @afloat[cell] += grains
}

// Carries grains from one cell's water to its neighbor's.
pub inline fn Mud.carry(edit self, from: Int, to: Int, wanted: Size) {
  proved require @grid.share_a_side(from, to)
  claim @afloat[to] == old @afloat[to] + min(wanted, old @afloat[from])
  claim @bed == old @bed and @differs_only_in(old self, from, to)

  grains = min(wanted, @afloat[from])
  @afloat[from] -= grains
  @afloat[to] += grains
}

// Slides grains from one cell's bed to its neighbor's.
pub inline fn Mud.slide(edit self, from: Int, to: Int, wanted: Size) {
  proved require @grid.share_a_side(from, to)
  claim @bed[to] == old @bed[to] + min(wanted, old @bed[from])
  claim @afloat == old @afloat and @differs_only_in(old self, from, to)

  grains = min(wanted, @bed[from])
  @bed[from] -= grains
  @bed[to] += grains
}

// Has the sea bring or take whatever leaves this many grains in a cell's water, and counts it.
pub fn Mud.trade_with_sea(edit self, cell: Int, grains: Size) {
  // Mud enters and leaves only at the sea boundary, which is the last row.
  proved require cell / @grid.columns == @grid.rows - 1
  claim @afloat == (old @afloat).with_item_at(cell, grains) and @bed == old @bed
  claim @from_sea == old @from_sea + max(grains - old @afloat[cell], 0)
  claim @to_sea == old @to_sea + max(old @afloat[cell] - grains, 0)

  gain = grains - @afloat[cell]
  if gain > 0 { @from_sea += gain } else { @to_sea -= gain }
  @afloat[cell] = grains
}

// Whether every cell but these two has the mud that it had.
spec fn Mud.differs_only_in(self, before: Mud, a: Int, b: Int) -> Bool {
  every cell in 0..@bed.size {
    cell == a
      or cell == b
      or (@bed[cell] == before.bed[cell] and @afloat[cell] == before.afloat[cell])
  }
}

// Whether this is the same ledger, later on. One that was swapped for a fresh one would balance
// too, so the opening total has to stay, and nothing that the sea was counted for may be forgotten.
pub spec fn Mud.continues(self, before: Mud) -> Bool {
  @grid == before.grid
    and @at_start == before.at_start
    and @opening_bed == before.opening_bed
    and @from_sea >= before.from_sea
    and @to_sea >= before.to_sea
}

// A move inside the bay can't balance the ledger by charging a loss to the sea.
pub spec fn Mud.has_same_accounts(self, before: Mud) -> Bool {
  @continues(before) and @from_sea == before.from_sea and @to_sea == before.to_sea
}
