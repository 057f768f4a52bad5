// Taking back a drag. The marsh goes on living meanwhile, so each thing that the drag did is taken
// back by itself, if it still can be.
import ./flat { Flat }
import ./reeds { Stems }
import ./screens { Screen }
import ./tide
import ./tools { Bundles, Tool, bundles_in_a_screen, most_bundles }

// One thing that a drag did. A cutting notes how often runners had reached its cell, and a pass of
// the rake notes the bed that it took its grains from.
pub type Change =
  | planted(cell: Int, runners: Int)
  | cleared(cell: Int, stems: Stems, has_earned: Bool)
  | raked(cell: Int, bed: Size, grains: Size)
  | built(Screen)
  | cut(Screen)

// A finished drag, with the screens that stood as it began, and its changes in the order that it
// made them.
pub data Step { tool: Tool, earlier_screens: List<Screen>, changes: List<Change>, ended_at: Int }

// What an Undo came to. `gain` is the change in the store.
pub data Undone { tool: Tool, gain: Int, is_whole: Bool }

// In bundles. What the sickle earns is a cost below zero.
fn Change.cost(self) -> Int {
  match self {
    :planted(_, _) | :raked(_, _, _) => 1
    :cleared(_, _, has_earned) => if has_earned { -1 } else { 0 }
    :built(_) => bundles_in_a_screen
    :cut(_) => 0
  }
}

pub fn Step.is_on_offer(self, now: Int) -> Bool { now < @ended_at + tide.ticks_per_tide }

pub fn Step.take_back(self, edit flat: Flat, edit bundles: Bundles) -> Undone {
  // No later drag has changed anything, so only this one and rot have touched the screens.
  flat.restore_screens(@earlier_screens)
  var refund = 0, is_whole = true
  for change in reverse @changes {
    if change.take_back(edit flat) { refund += change.cost() } else { is_whole = false }
  }

  gain = min(refund, most_bundles - bundles)
  bundles += gain
  Undone { tool: @tool, gain, is_whole }
}

// Returns false if it can't be. The screens go back all together, so here they're only counted.
fn Change.take_back(self, edit flat: Flat) -> Bool {
  match self {
    :planted(cell, runners) => pull_cutting(edit flat, cell, runners)
    :cleared(cell, stems, _) => flat.restore_reeds(cell, stems)
    :raked(cell, bed, grains) => refill(edit flat, cell, bed, grains)
    :built(screen) | :cut(screen) => not screen.has_rotted(flat.now)
  }
}

// Runners take only a bare cell, so if they've come since, the cutting had died.
fn pull_cutting(edit flat: Flat, cell: Int, runners: Int) -> Bool {
  is_alive = flat.stands[cell].stems > 0 and flat.stands[cell].runners == runners
  if is_alive { flat.mow(cell) }
  is_alive
}

// Mud can't be made, or fetched back from where the tide has taken it, so a cell gets only what's
// in its own water. Some may have settled already, and that isn't put back a second time. A hole
// that the tide has filled is past taking back, like a screen that has rotted.
fn refill(edit flat: Flat, cell: Int, bed: Size, grains: Size) -> Bool {
  missing = (bed - flat.mud.bed[cell]).clamp(0, grains)
  can_fill = 0 < missing <= flat.mud.afloat[cell]
  flat.fill_in(cell, missing)
  can_fill
}
