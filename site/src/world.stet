// The whole world, and all that the page can ask of it. This module and its rules run as Wasm.
import ./rules/bay
import ./rules/flat { Flat }
import ./rules/mud { Mud }
import ./rules/tide
import ./rules/tools { Bundles, Stroke }
import ./survey

// The world runs for a tide before anyone sees it, so that the first gullies have formed.
const opening_tick = 150

pub unique type World { flat: Flat, bundles: Bundles = 2500 }

export fn new(seed: Int) -> World {
  var world = World { flat: bay.new(seed, opening_tick - tide.ticks_per_tide) }
  world.advance(tide.ticks_per_tide)
  world
}

export fn World.advance(edit self, ticks: Int) {
  for _ in 0..ticks { @flat.tick() }
}

export fn World.apply(edit self, stroke: Stroke) { stroke.apply(edit @flat, edit @bundles) }

export fn World.survey(self) -> List<F32> { survey.of(@flat) }

// What the page shows, apart from the cells.
pub data Report { now: Int, bundles: Int, mud: MudTotals }

// In grains. The first is the sum of the other three.
pub data MudTotals { from_sea: Int, to_sea: Int, afloat: Int, added_to_bed: Int }

export fn World.report(self) -> Report { Report { now: @flat.now, bundles: @bundles, mud: totals_of(@flat.mud) } }

fn totals_of(ledger: Mud) -> MudTotals {
  claim result.from_sea == result.to_sea + result.afloat + result.added_to_bed

  MudTotals {
    from_sea: ledger.from_sea,
    to_sea: ledger.to_sea,
    afloat: ledger.afloat.sum(),
    added_to_bed: ledger.bed.sum() - ledger.at_start,
  }
}
