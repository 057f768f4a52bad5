// What the last tide did in each cell, logged at the same ticks as the houses' own hours and waves.
// Nothing in the marsh depends on it.
import ./routes { draft }
import ./tide
import ./tide_log { TideLog }
import ./waves { safe_exposure }

// `water` logs the quarters of an hour in which a cell would float a canoe throughout, whatever
// screens it had, and `has_held` says whether it has so far in this one.
pub type Logbook {
  pub readonly water: List<TideLog>,
  pub readonly waves: List<TideLog>,
  pub readonly has_held: List<Bool>,
}
  claim @water.size == @has_held.size and @waves.size == @has_held.size

// What a tick does to each cell's logs. A quarter counts if the cell had 40 cm at its first tick
// and at each one after that.
pub spec fn Logbook.follows(
  self,
  before: Logbook,
  now: Int,
  depth: [F32],
  exposure: [F32],
) -> Bool {
  @has_held.size == before.has_held.size and every cell, has_held in @has_held {
    floats = depth.get(cell) is some(meters) and meters >= 0.4
    if now % 30 == 0 {
      has_held == floats
        and @water[cell].follows(before.water[cell], before.has_held[cell])
        and exposure.get(cell) is some(share)
        and @waves[cell].follows(before.waves[cell], share > 0.25)
    } else {
      has_held == (before.has_held[cell] and floats)
        and @water[cell] == before.water[cell]
        and @waves[cell] == before.waves[cell]
    }
  }
}

pub fn Logbook.new(depth: [F32]) -> Logbook {
  blank = List.filled(depth.size, TideLog())
  Logbook { water: blank, waves: blank, has_held: depth.map(meters => meters >= draft) }
}

pub fn Logbook.tick(edit self, now: Int, depth: [F32], exposure: [F32]) {
  claim @follows(old self, now, depth, exposure)

  if now % tide.ticks_per_quarter == 0 {
    for cell in 0..@has_held.size {
      invariant every other in 0..@has_held.size {
        if other < cell {
          @water[other].follows((old @water)[other], @has_held[other])
            and exposure.get(other) is some(share)
            and @waves[other].follows((old @waves)[other], share > 0.25)
        } else {
          @water[other] == (old @water)[other] and @waves[other] == (old @waves)[other]
        }
      }

      @water[cell].record(@has_held[cell])
      @waves[cell].record(exposure[cell] > safe_exposure)
    }

    @has_held.fill(true)
  }

  sound(edit @has_held, depth)
}

simd fn sound(edit has_held: [Bool], depth: [F32]) {
  require depth.size == has_held.size
  claim every cell, still_holds in has_held {
    still_holds == ((old has_held)[cell] and depth[cell] >= 0.4)
  }

  for cell in 0..has_held.size { has_held[cell] = has_held[cell] and depth[cell] >= draft }
}

test "one tick under 40 cm loses a cell the quarter that it's in, and no other" {
  var logbook = Logbook([0.4])
  shallow_tick = each(30, 31, 59)
  for now in 1..=90 {
    logbook.tick(now, [if now == shallow_tick { 0.399 } else { 0.4 }], [0])
  }

  expect [2, 1, 0].map(ago => logbook.water[0].was(ago)) == [true, false, true]
}

test "waves count when over a quarter of the sea's arrives as a quarter of an hour ends" {
  var logbook = Logbook([1; 3])
  for now in 1..=90 {
    logbook.tick(now, [1; 3], [0.25, 0.26, if now % 30 == 0 { 0 } else { 1 }])
  }

  expect logbook.waves.map(log => log.quarters()) == [0, 3, 0]
}
