// Taking back a drag. The marsh goes on living meanwhile, so each thing that the drag did is taken
// back by itself, if it still can be.
import ./flat { Flat }
import ./reeds { Stems }
import ./screens { Screen }
import ./tide
import ./tools { Bundles, Drag, Stroke, Tool, bundles_in_a_screen, most_bundles }

// One thing that a drag did. A cutting notes how often runners had reached its cell, and a pass of
// the rake notes the bed that it took its grains from.
pub type Change =
  | planted(cell: Int, runners: Int)
  | cleared(cell: Int, stems: Stems, has_earned: Bool)
  | raked(cell: Int, bed: Size, grains: Size)
  | built(Screen)
  | cut(Screen)

// The screens that stood as a drag began, and its changes in the order that it made them.
pub data Record { earlier_screens: List<Screen>, changes: List<Change> = [] }

// A finished drag.
pub data Step { tool: Tool, record: Record, ended_at: Int }

// What an Undo came to. `gain` is the change in the store.
pub data Undone { tool: Tool, gain: Int, is_whole: Bool }

// In bundles. What the sickle earns is a cost below zero.
fn Change.cost(self) -> Int {
  match self {
    :planted(_, _) | :raked(_, _, _) => 1
    :cleared(_, _, has_earned) => if has_earned { -1 } else { 0 }
    :built(_) => bundles_in_a_screen
    :cut(_) => 0
  }
}

pub fn Step.is_on_offer(self, now: Int) -> Bool { now < @ended_at + tide.ticks_per_tide }

pub fn Step.take_back(self, edit flat: Flat, edit bundles: Bundles) -> Undone {
  claim flat.is_same_moment(old flat) and flat.mud.has_same_accounts(old flat.mud)

  // Undo never refunds more than the drag cost, or takes more than it earned.
  claim bundles - old bundles == result.gain
    and -earned(@record.changes) <= result.gain <= spent(@record.changes)
  claim result.tool == @tool
  claim if result.is_whole {
    bundles == min(old bundles + spent(@record.changes) - earned(@record.changes), 4000)
  }

  claim has_only_settled(flat, old flat)

  // It leaves alone any cell that the drag didn't change.
  claim every cell in 0..flat.stands.size {
    @record.changes.any(change => change.is_in(cell))
      or plot_of(flat, cell) == plot_of(old flat, cell)
  }

  claim identical(flat.screens, @record.earlier_screens.filter(screen => screen.lasts(flat.now)))

  // If every cell is as the drag left it, they all go back to what they were.
  spec is_untouched = every cell in 0..(old flat).stands.size {
    rewound(@record.changes, cell, plot_of(old flat, cell)) is not none
  }

  claim if is_untouched {
    result.is_whole and every cell in 0..flat.stands.size {
      rewound(@record.changes, cell, plot_of(old flat, cell)) == plot_of(flat, cell)
    }
  }

  // No later drag has changed anything, so only this one and rot have touched the screens.
  flat.restore_screens(@record.earlier_screens)
  var refund = 0, is_whole = true
  for at, change in reverse @record.changes {
    invariant every cell in 0..flat.stands.size {
      @record.changes.any(other => other.is_in(cell))
        or plot_of(flat, cell) == plot_of(old flat, cell)
    }

    invariant -earned(@record.changes[at..]) <= refund <= spent(@record.changes[at..])
    invariant if is_whole {
      refund == spent(@record.changes[at..]) - earned(@record.changes[at..])
    }

    invariant if is_untouched {
      is_whole and every cell in 0..flat.stands.size {
        rewound(@record.changes[..at], cell, plot_of(flat, cell))
          == rewound(@record.changes, cell, plot_of(old flat, cell))
      }
    }

    if change.take_back(edit flat) { refund += change.cost() } else { is_whole = false }
  }

  gain = min(refund, most_bundles - bundles)
  bundles += gain
  Undone { tool: @tool, gain, is_whole }
}

// Returns false if it can't be. The screens go back all together, so here they're only counted.
fn Change.take_back(self, edit flat: Flat) -> Bool {
  claim has_only_settled(flat, old flat)
  claim every cell in 0..flat.stands.size {
    @is_in(cell) or plot_of(flat, cell) == plot_of(old flat, cell)
  }

  claim if every cell in 0..flat.stands.size {
    @rewound(cell, plot_of(old flat, cell)) is not none
  } {
    result and every cell in 0..flat.stands.size {
      @rewound(cell, plot_of(old flat, cell)) == plot_of(flat, cell)
    }
  }

  match self {
    :planted(cell, runners) => pull_cutting(edit flat, cell, runners)
    :cleared(cell, stems, _) => flat.restore_reeds(cell, stems)
    :raked(cell, bed, grains) => refill(edit flat, cell, bed, grains)
    :built(screen) | :cut(screen) => not screen.has_rotted(flat.now)
  }
}

// Runners take only a bare cell, so if they've come since, the cutting had died.
fn pull_cutting(edit flat: Flat, cell: Int, runners: Int) -> Bool {
  is_alive = flat.stands[cell].stems > 0 and flat.stands[cell].runners == runners
  if is_alive { flat.mow(cell) }
  is_alive
}

// Mud can't be made, or fetched back from where the tide has taken it, so a cell gets only what's
// in its own water. Some may have settled already, and that isn't put back a second time. A hole
// that the tide has filled is past taking back, like a screen that has rotted.
fn refill(edit flat: Flat, cell: Int, bed: Size, grains: Size) -> Bool {
  claim flat.mud.bed[cell] <= max(bed, (old flat).mud.bed[cell])

  missing = (bed - flat.mud.bed[cell]).clamp(0, grains)
  can_fill = 0 < missing <= flat.mud.afloat[cell]
  flat.fill_in(cell, missing)
  can_fill
}

// The rest of this file is only for the proofs.

pub spec fn spent(changes: [Change]) -> Int { changes.sum(change => max(change.cost(), 0)) }

spec fn earned(changes: [Change]) -> Int { changes.sum(change => max(-change.cost(), 0)) }

// All that a change or its undoing goes by in one cell.
spec data Plot { now: Int, stems: Int, runners: Int, is_habitable: Bool, bed: Int, afloat: Int }

spec fn plot_of(flat: Flat, cell: Int) -> Plot {
  stand = flat.stands[cell]
  Plot {
    now: flat.now,
    stems: stand.stems,
    runners: stand.runners,
    is_habitable: 2 <= stand.flooding.quarters() <= 30,
    bed: flat.mud.bed[cell],
    afloat: flat.mud.afloat[cell],
  }
}

// What a cell was before these changes. It's none unless the cell is as they left it.
spec fn rewound(changes: [Change], cell: Int, plot: Plot) -> Plot? {
  last = changes.last() else return plot
  rewound(changes[..changes.size - 1], cell, try last.rewound(cell, plot))
}

spec fn Change.rewound(self, cell: Int, plot: Plot) -> Plot? {
  match self {
    :planted(at, runners) if at == cell => {
      if plot.stems == 0 or plot.runners != runners { return none }
      Plot { ..plot, stems: 0 }
    }
    :cleared(at, stems, _) if at == cell => {
      if plot.stems > 0 or not plot.is_habitable { return none }
      Plot { ..plot, stems }
    }
    :raked(at, bed, grains) if at == cell => {
      if plot.bed + grains != bed or not (0 < grains <= plot.afloat) { return none }
      Plot { ..plot, bed, afloat: plot.afloat - grains }
    }
    :built(screen) | :cut(screen) if not screen.lasts(plot.now) => none
    else => plot
  }
}

// Whether this record leads back from `flat` to just where the `earlier` one led from `before`.
spec fn Record.leads_back(self, earlier: Record, flat: Flat, before: Flat) -> Bool {
  identical(@earlier_screens, earlier.earlier_screens)
    and every cell in 0..flat.stands.size {
      rewound(@changes, cell, plot_of(flat, cell))
        == rewound(earlier.changes, cell, plot_of(before, cell))
    }
    and if @changes.is_empty() {
      earlier.changes.is_empty() and identical(flat.screens, before.screens)
    }
}

// Whether it has gained all that was done since then, at the price that was paid.
pub spec fn Record.follows(self, earlier: Record, flat: Flat, before: Flat, paid: Int) -> Bool {
  @leads_back(earlier, flat, before)
    and spent(@changes) == spent(earlier.changes) + max(paid, 0)
    and earned(@changes) == earned(earlier.changes) + max(-paid, 0)
}

spec fn Change.is_in(self, cell: Int) -> Bool {
  match self {
    :planted(at, _) | :cleared(at, _, _) | :raked(at, _, _) => at == cell
    :built(_) | :cut(_) => false
  }
}

// Whether mud has moved only from a cell's water to its own bed.
spec fn has_only_settled(flat: Flat, before: Flat) -> Bool {
  every cell, grains in flat.mud.afloat {
    0 <= before.mud.afloat[cell] - grains == flat.mud.bed[cell] - before.mud.bed[cell]
  }
}

// The page never calls this. It's here for its claim, that with no time passed, any drag and its
// Undo leave the marsh and the bundles exactly as they were.
pub fn drag_and_undo(moves: [Stroke], release: Stroke, edit flat: Flat, edit bundles: Bundles) {
  claim identical(flat, old flat) and bundles == old bundles

  spec blank = Record { earlier_screens: flat.screens }
  var held: Drag? = none
  for move in moves {
    invariant flat.is_same_moment(old flat) and flat.mud.has_same_accounts(old flat.mud)
    invariant match held {
      some(drag) => drag.record.leads_back(blank, flat, old flat)
        and old bundles - bundles == spent(drag.record.changes) - earned(drag.record.changes)
      none => identical(flat, old flat) and bundles == old bundles
    }

    _ = Stroke { ..move, is_held: true }.apply(edit flat, edit bundles, edit held)
  }

  step = Stroke { ..release, is_held: false }.apply(edit flat, edit bundles, edit held) else return
  prove every cell in 0..flat.stands.size {
    rewound(step.record.changes, cell, plot_of(flat, cell)) == plot_of(old flat, cell)
  }

  prove old bundles - bundles == spent(step.record.changes) - earned(step.record.changes)
  _ = step.take_back(edit flat, edit bundles)
  prove bundles == old bundles
  prove every cell in 0..flat.stands.size { plot_of(flat, cell) == plot_of(old flat, cell) }
  prove identical(flat.screens, (old flat).screens)
  prove identical(flat.stands, (old flat).stands)
  prove identical(flat.mud, (old flat).mud)
  prove identical(flat.ground, (old flat).ground)
}
