// Taking back a drag. The marsh goes on living meanwhile, so each thing that the drag did is taken
// back by itself, if it still can be.
import ./flat { Flat }
import ./tide
import ./tools { Bundles, Tool, most_bundles }

// One thing that a drag did. A cutting notes how often runners had reached its cell.
pub type Change = planted(cell: Int, runners: Int)

// A finished drag, with its changes in the order that it made them.
pub data Step { tool: Tool, changes: List<Change>, ended_at: Int }

// What an Undo came to. `gain` is the change in the store.
pub data Undone { tool: Tool, gain: Int, is_whole: Bool }

// In bundles.
fn Change.cost(self) -> Int {
  match self {
    :planted(_, _) => 1
  }
}

pub fn Step.is_on_offer(self, now: Int) -> Bool { now < @ended_at + tide.ticks_per_tide }

pub fn Step.take_back(self, edit flat: Flat, edit bundles: Bundles) -> Undone {
  var refund = 0, is_whole = true
  for change in reverse @changes {
    if change.take_back(edit flat) { refund += change.cost() } else { is_whole = false }
  }

  gain = min(refund, most_bundles - bundles)
  bundles += gain
  Undone { tool: @tool, gain, is_whole }
}

// Returns false if it can't be.
fn Change.take_back(self, edit flat: Flat) -> Bool {
  match self {
    :planted(cell, runners) => pull_cutting(edit flat, cell, runners)
  }
}

// Runners take only a bare cell, so if they've come since, the cutting had died.
fn pull_cutting(edit flat: Flat, cell: Int, runners: Int) -> Bool {
  is_alive = flat.stands[cell].stems > 0 and flat.stands[cell].runners == runners
  if is_alive { flat.mow(cell) }
  is_alive
}
