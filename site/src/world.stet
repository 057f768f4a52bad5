// The whole world, and all that the page can ask of it. This module and its rules run as Wasm.
import ./rules/bay
import ./rules/flat { Flat }
import ./rules/tide
import ./survey

// The world runs for a tide before anyone sees it, so that the first gullies have formed.
const opening_tick = 1180

pub unique type World { flat: Flat }

export fn new(seed: Int) -> World {
  var world = World { flat: bay.new(seed, opening_tick - tide.ticks_per_tide) }
  world.advance(tide.ticks_per_tide)
  world
}

export fn World.advance(edit self, ticks: Int) {
  for _ in 0..ticks { @flat.tick() }
}

export fn World.survey(self) -> List<F32> { survey.of(@flat) }

// What the page shows, apart from the cells.
pub data Report { now: Int }

export fn World.report(self) -> Report { Report { now: @flat.now } }
