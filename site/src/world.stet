// The whole world, and all that the page can ask of it. This module and its rules run as Wasm.
import ./charts { ChartKind, Reading }
import ./report { Report }
import ./rules/bay
import ./rules/flat { Flat }
import ./rules/passage
import ./rules/pilot { Pilot, Way }
import ./rules/routes { Waters }
import ./rules/tide
import ./rules/tools { Bundles, Drag, Stroke }
import ./rules/undo { Step, Undone }
import ./rules/village { House, Village }
import ./survey

// The world runs for a tide before anyone sees it, so that the first gullies have formed.
const opening_tick = 150

const bundles_in_a_cargo = 80

// Only the tests' auditor reads its fields from outside.
pub unique type World {
  pub readonly flat: Flat,
  pub readonly village: Village,
  pub readonly bundles: Bundles = 2500,
  drag: Drag? = none,
  last_step: Step? = none,
}
  claim @village.grid == @flat.grid
  // Whenever the page looks, every route is deep enough in the flat's own water.
  claim @village.is_afloat(@flat.water.depth)
  // The charts agree with the houses.
  claim every house in @village.houses { is_charted(house, @flat) }
  // Nothing that the page asks for changes the opening total of mud, or forgets a trade with the
  // sea.
  claim every method { @flat.mud.continues(old @flat.mud) }
  // Only time trades with the sea, logs the reeds' flooding or counts the houses' hours.
  claim every method except [advance, tick] {
    @flat.mud.has_same_accounts(old @flat.mud)
      and @flat.is_same_moment(old @flat)
      and @flat.has_water_for_new_mud(old @flat)
      and identical(@village, old @village)
  }

// A house's cell has just the house's waves, and had water in each quarter that counted for the
// house, or that still may.
spec fn is_charted(house: House, flat: Flat) -> Bool {
  (door, logbook) = (flat.grid.nearest_cell(house.site.at), flat.logbook)
  door < logbook.has_held.size
    and (house.route.is_empty() or logbook.has_held[door])
    and every ago in 0..48 {
      logbook.waves[door].was(ago) == house.waves.was(ago)
        and (logbook.water[door].was(ago) or not house.reach.was(ago))
    }
}

spec fn World.routes_avoid_screens(self) -> Bool {
  every house in @village.houses {
    every cell in house.route { not @flat.is_closed(cell) }
  }
}

export fn new(seed: Int) -> World {
  var world = World {
    flat: bay.new(seed, opening_tick - tide.ticks_per_tide),
    village: Village(bay.grid, bay.market, bay.sites),
  }

  world.advance(tide.ticks_per_tide)
  world
}

export fn World.advance(edit self, ticks: Int) {
  claim @flat.now == old @flat.now + max(ticks, 0)
  claim if ticks > 0 { @routes_avoid_screens() }

  for _ in 0..ticks { @tick() }
}

fn World.tick(edit self) {
  claim @flat.now == old @flat.now + 1
  claim @village.has_counted_hours(old @village, @flat.now, @flat.navigable_depths())
  claim @village.has_logged_waves(old @village, @flat.now, @flat.exposure)
  claim @village.has_paddled_afloat(old @village, @flat.navigable_depths())
  claim @routes_avoid_screens()

  @flat.tick()
  depth = @flat.navigable_depths()
  waters = Waters { now: @flat.now, grid: @flat.grid, depth }
  cargoes = @village.tick(waters, @flat.exposure)
  @bundles = min(@bundles + cargoes * bundles_in_a_cargo, tools.most_bundles)
}

export fn World.apply(edit self, stroke: Stroke) {
  if stroke.apply(edit @flat, edit @bundles, edit @drag) is some(step) { @last_step = step }
}

export fn World.can_undo(self) -> Bool {
  // That's twelve hours, in ticks of half a minute.
  claim result
    == (@drag is none and @last_step is some(step) and @flat.now - step.ended_at < 12 * 120)

  @drag is none and @last_step is some(step) and step.is_on_offer(@flat.now)
}

// Does nothing unless Undo is on offer.
export fn World.undo(edit self) -> Undone? {
  claim (result is none) == not (old self).can_undo() and not @can_undo()
  claim if result is none { identical(self, old self) }
  claim if result is some(undone) and old @last_step is some(step) {
    @bundles - old @bundles == undone.gain <= undo.spent(step.record.changes)
  }

  if not @can_undo() { return none }
  step = try @last_step.take()
  step.take_back(edit @flat, edit @bundles)
}

export fn World.survey(self) -> List<F32> { survey.of(@flat) }

export fn World.report(self) -> Report { report.of(@flat, @village, @bundles) }

export fn World.chart(self, kind: ChartKind) -> List<F32> { charts.figures(@flat, kind) }

export fn World.reading(self, cell: Int) -> Reading {
  claim every house in @village.houses {
    if cell == @flat.grid.nearest_cell(house.site.at) {
      result.waves == house.waves.quarters()
        and (result.is_screened or result.water >= house.reach.quarters())
    }
  }

  charts.reading(@flat, cell)
}

export fn new_pilot() -> Pilot { Pilot() }

export fn World.way(self, house: Int, edit guide: Pilot) -> Way {
  spec start = @flat.grid.nearest_cell(@village.houses[house].site.at)
  spec goal = @flat.grid.nearest_cell(@village.market)
  claim passage.is_best(result.cells, @flat.grid, @flat.open_quarters(), start, goal)
  claim result.is_marked_by(@flat.open_quarters(), @flat.closed_cells())

  door = @flat.grid.nearest_cell(@village.houses[house].site.at)
  guide.way(@flat, door, @flat.grid.nearest_cell(@village.market))
}
