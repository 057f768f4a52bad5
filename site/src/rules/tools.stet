// What the player can do to the flat, and what it costs.
import shading { Vec2, vec2 }
import ./flat { Flat }
import ./grid { Grid, hair }
import ./undo { Record, Step }

// `radius` is that of the tool's ring, in cells.
pub table Tool | radius: F32 {
  reeds        | 3.2
  screen       | 1.0
  sickle       | 2.4
  rake         | 1.7
}

// One straight move of a tool. If it's still held at the end, the same drag goes on from there with
// the next stroke.
pub data Stroke { tool: Tool, from: Vec2, to: Vec2, is_held: Bool = false }

// What a drag remembers between its strokes, so that it doesn't matter how many it's cut into.
// `raked` has the cells that the rake's ring hasn't left yet, and the next screen starts at
// `stake`. `record` is for Undo.
pub type Drag {
  raked: List<Int> = [],
  stake: Vec2,
  last_screen: Outcome? = none,
  pub readonly record: Record,
}
  claim @last_screen != :set or not @record.changes.is_empty()

type Outcome = set | refused

const stems_in_a_cutting = 600

// Only a grown stand gives a cutting back, so mowing what's just been planted wastes it.
const ripe_stems = 900

// A pass of the rake stirs up to this many grains from each cell's bed into its water.
const raked_grains = 150_000

// The ring has left a cell once it's this far clear, so that an unsteady hand doesn't rake it
// twice.
const tremor = 0.3

const screen_length = 2.0
const longest_tap = 0.7
pub const bundles_in_a_screen = 12

pub const most_bundles = 4000

// The village's store of cuttings and brushwood. A bundle plants one cell, or rakes one.
pub type Bundles = Int where 0 <= it <= most_bundles

// `held` is the drag that's under way, if there is one. If this stroke ends a drag that changed
// anything, it returns the step that would take that back.
pub fn Stroke.apply(self, edit flat: Flat, edit bundles: Bundles, edit held: Drag?) -> Step? {
  // No tool makes or loses mud, and only the rake moves any.
  claim flat.mud.has_same_accounts(old flat.mud)
  claim @tool == :rake or flat.mud == old flat.mud
  claim flat.is_same_moment(old flat)
  claim flat.has_water_for_new_mud(old flat)

  // The rake costs a bundle for each cell that it lowers, and a bundle buys no more than 15 cm.
  claim if @tool == :rake { old bundles - bundles == cells_lowered(flat, old flat) }
  claim every cell, grains in flat.mud.bed { 0 <= (old flat).mud.bed[cell] - grains <= 150_000 }

  // The drag's record gains all that the stroke did, and just what it cost or earned.
  spec earlier = (old held)?.record else Record { earlier_screens: (old flat).screens }
  claim (held?.record else result?.record else earlier).follows(
    earlier,
    flat,
    old flat,
    old bundles - bundles,
  )
  claim (held is not none) == @is_held
  claim match result {
    some(step) => not @is_held and step.tool == @tool and step.ended_at == flat.now
    none => @is_held or earlier.changes.is_empty()
  }

  var drag = held.take()
    else Drag { stake: @from, record: Record { earlier_screens: flat.screens } }
  match @tool {
    :reeds => drag.plant(self, edit flat, edit bundles)
    :screen => drag.set_screens(self, edit flat, edit bundles)
    :sickle => drag.mow(self, edit flat, edit bundles)
    :rake => drag.rake(self, edit flat, edit bundles)
  }

  if @is_held {
    held = drag
    return none
  }

  if drag.record.changes.is_empty() { return none }
  Step { tool: @tool, record: drag.record, ended_at: flat.now }
}

spec fn cells_lowered(flat: Flat, before: Flat) -> Int {
  range_list(0, flat.mud.bed.size).count(cell => flat.mud.bed[cell] < before.mud.bed[cell])
}

fn Stroke.radius(self) -> F32 { @tool.radius + hair }

fn Stroke.cells(self, grid: Grid) -> List<Int> { grid.cells_near(@from, @to, @radius()) }

fn Drag.plant(edit self, stroke: Stroke, edit flat: Flat, edit bundles: Bundles) {
  claim @record.follows(old @record, flat, old flat, old bundles - bundles)

  for cell in stroke.cells(flat.grid) {
    invariant @record.follows(old @record, flat, old flat, old bundles - bundles)
      and bundles <= old bundles

    if bundles == 0 or flat.stands[cell].stems > 0 or not flat.stands[cell].is_habitable() {
      continue
    }

    flat.plant(cell, stems_in_a_cutting)
    bundles -= 1
    @record.changes.push(:planted(cell, flat.stands[cell].runners))
  }
}

fn Drag.mow(edit self, stroke: Stroke, edit flat: Flat, edit bundles: Bundles) {
  claim @record.follows(old @record, flat, old flat, old bundles - bundles)

  for cell in stroke.cells(flat.grid) {
    invariant @record.follows(old @record, flat, old flat, old bundles - bundles)
      and bundles >= old bundles

    stems = flat.stands[cell].stems
    if stems == 0 { continue }
    has_earned = stems >= ripe_stems and bundles < most_bundles
    if has_earned { bundles += 1 }
    flat.mow(cell)
    @record.changes.push(:cleared(cell, stems, has_earned))
  }

  spec mown = flat
  for at, screen in flat.pull_screens(stroke.from, stroke.to, stroke.radius()) {
    invariant @record.follows(
      old @record,
      if at == 0 { mown } else { flat },
      old flat,
      old bundles - bundles,
    )

    @record.changes.push(:cut(screen))
  }
}

// The cells are taken in the stroke's own direction, in case the bundles run out on the way.
fn Drag.rake(edit self, stroke: Stroke, edit flat: Flat, edit bundles: Bundles) {
  claim flat.has_water_for_new_mud(old flat)
  claim old bundles - bundles == cells_lowered(flat, old flat)
  claim every cell, grains in flat.mud.bed { 0 <= (old flat).mud.bed[cell] - grains <= 150_000 }
  claim @record.follows(old @record, flat, old flat, old bundles - bundles)

  heading = stroke.to - stroke.from
  cells = stroke.cells(flat.grid).sorted_by(cell => flat.grid.center(cell).dot(heading))
  for cell in cells {
    invariant flat.has_water_for_new_mud(old flat) and identical(flat.water, old flat.water)
    invariant old bundles - bundles == cells_lowered(flat, old flat)
    invariant @record.follows(old @record, flat, old flat, old bundles - bundles)
      and bundles <= old bundles
    invariant every other, grains in flat.mud.bed {
      0 <= (old flat).mud.bed[other] - grains <= if @raked.has(other) { 150_000 } else { 0 }
    }

    if @raked.has(cell) { continue }
    @raked.push(cell)
    spec (start, before) = ((old flat).mud.bed, flat.mud.bed)
    if bundles > 0 and @stir_up(edit flat, cell) {
      bundles -= 1
      proof count_differs_at(
        range_list(0, start.size),
        cell,
        k => flat.mud.bed[k] < start[k],
        k => before[k] < start[k],
      )
    }
  }

  @raked.retain(cell => (flat.grid.center(cell) - stroke.to).length() <= stroke.radius() + tremor)
}

// Returns whether the cell gave any mud.
fn Drag.stir_up(edit self, edit flat: Flat, cell: Int) -> Bool {
  claim @record.follows(old @record, flat, old flat, Int(result))

  (stems, bed) = (flat.stands[cell].stems, flat.mud.bed[cell])
  gave_mud = flat.stir_up(cell, raked_grains)
  if flat.stands[cell].stems < stems { @record.changes.push(:cleared(cell, stems, false)) }
  if gave_mud {
    @record.changes.push(:raked(cell, bed, bed - flat.mud.bed[cell]))
  }

  gave_mud
}

// A drag is set as a row of short screens, end to end, and a tap as one that faces the sea.
fn Drag.set_screens(edit self, stroke: Stroke, edit flat: Flat, edit bundles: Bundles) {
  claim @record.follows(old @record, flat, old flat, old bundles - bundles)

  for stake in stakes_along(stroke, @stake) {
    invariant @record.follows(old @record, flat, old flat, old bundles - bundles)
      and bundles <= old bundles

    @set_screen(@stake, stake, edit flat, edit bundles)
  }

  if stroke.is_held { return }

  // What's left over gets a screen if it's half of one, and otherwise the last screen spans it.
  rest = (stroke.to - @stake).length()
  if @last_screen is none and rest < longest_tap {
    @set_screen(@stake - vec2(1, 0), @stake + vec2(1, 0), edit flat, edit bundles)
  } else if @last_screen is none or rest + hair >= screen_length / 2 {
    @set_screen(@stake, stroke.to, edit flat, edit bundles)
  } else if @last_screen == :set {
    flat.stretch_screen(stroke.to)
  }
}

fn Drag.set_screen(edit self, take from: Vec2, to: Vec2, edit flat: Flat, edit bundles: Bundles) {
  claim @record.follows(old @record, flat, old flat, old bundles - bundles)

  is_set = bundles >= bundles_in_a_screen and flat.set_screen(from, to)
  if is_set {
    bundles -= bundles_in_a_screen
    @record.changes.push(:built(flat.screens[flat.screens.size - 1]))
  }

  @stake = to
  @last_screen = if is_set { Outcome.set } else { Outcome.refused }
}

// The places on a stroke that are each a screen's length from the one before.
fn stakes_along(stroke: Stroke, last_stake: Vec2) -> List<Vec2> {
  heading = (stroke.to - stroke.from).normalize() else return []
  offset = stroke.from - last_stake
  aside = offset.cross(heading)
  first = (screen_length * screen_length - aside * aside).sqrt() - offset.dot(heading)
  beyond_first = (stroke.to - stroke.from).length() + hair - first
  count = (beyond_first / screen_length + 1).to_int_clamped()
  List.filled_by(max(count, 0), k => stroke.from + heading * (first + F32(k) * screen_length))
}
