// What the page shows of the world, apart from its cells.
import shading { Vec2, vec2 }
import ./rules/canoe { Canoe, Errand }
import ./rules/flat { Flat }
import ./rules/grid { Grid }
import ./rules/mud { Mud }
import ./rules/screens { Screen }
import ./rules/tide { quarters_per_tide }
import ./rules/upkeep { Standing }
import ./rules/village { House, Village }

pub data Report { now: Int, bundles: Int, mud: MudTotals, homes: List<Home>, screens: List<Screen> }

// In grains.
pub data MudTotals { from_sea: Int, to_sea: Int, afloat: Int, added_to_bed: Int }

// `dial` says whether the market could be reached all through each quarter of an hour, from low
// water round to low water. `trail` has points along the route that's open now, and
// `waves` counts the quarters in which the house was exposed.
pub data Home {
  key name: Text,
  at: Vec2,
  dial: List<Bool>,
  trail: List<Vec2>,
  boat: Boat,
  waves: Int,
  standing: Standing,
  soundness: Int,
}

pub data Boat { at: Vec2, heading: Vec2, errand: Errand, is_under_way: Bool }

pub fn Home.quarters(self) -> Int { @dial.count(was_open => was_open) }

pub fn Report.thriving(self) -> Int { @homes.count(home => home.standing == :thriving) }

pub fn of(flat: Flat, village: Village, bundles: Int) -> Report {
  // The page is given the ledger's own totals, and they balance.
  claim result.mud.from_sea == flat.mud.from_sea and result.mud.to_sea == flat.mud.to_sea
  claim result.mud.afloat == flat.mud.afloat.sum()
  claim result.mud.added_to_bed == flat.mud.rises().sum()
  claim result.mud.from_sea == result.mud.to_sea + result.mud.afloat + result.mud.added_to_bed

  // Each house is shown with the hours that are in its own log, and with its own standing.
  claim result.homes.size == village.houses.size
  claim every k, home in result.homes {
    home.name == village.houses[k].site.name
      and home.quarters() == village.houses[k].reach.quarters()
      and home.waves == village.houses[k].waves.quarters()
      and home.standing == village.houses[k].standing()
  }

  Report {
    now: flat.now,
    bundles,
    mud: totals_of(flat.mud),
    homes: village.houses.map(house => home_of(house, flat.grid, flat.now)),
    screens: flat.screens,
  }
}

fn totals_of(ledger: Mud) -> MudTotals {
  claim result.from_sea == result.to_sea + result.afloat + result.added_to_bed

  MudTotals {
    from_sea: ledger.from_sea,
    to_sea: ledger.to_sea,
    afloat: ledger.afloat.sum(),
    added_to_bed: ledger.bed.sum() - ledger.at_start,
  }
}

fn home_of(house: House, grid: Grid, now: Int) -> Home {
  claim result.quarters() == house.reach.quarters()
  claim result.standing == house.standing() and result.waves == house.waves.quarters()

  // A quarter is logged once it's over.
  latest = tide.quarter(now - tide.ticks_per_quarter)
  dial = List.filled_by(quarters_per_tide, quarter => {
    house.reach.was((latest - quarter).floor_mod(quarters_per_tide))
  })

  // The dial is the log read backward, in two parts, which meet at the present.
  spec turn = latest + 1
  spec answers = range_list(0, 48).map(ago => house.reach.was(ago))
  prove dial == answers[..turn].reversed() + answers[turn..].reversed()

  Home {
    name: house.site.name,
    at: house.site.at,
    dial,
    trail: trail_of(house.route, grid),
    boat: boat_of(house.canoe),
    waves: house.waves.quarters(),
    standing: house.standing(),
    soundness: house.soundness,
  }
}

// A canoe that's at home is shown tied up in front of its house, and not hidden under it.
fn boat_of(canoe: Canoe) -> Boat {
  (at, heading) = if canoe.errand == :at_home {
    (canoe.at + vec2(-0.5, 3.3), vec2(1, 0))
  } else {
    (canoe.at, canoe.heading)
  }

  Boat { at, heading, errand: canoe.errand, is_under_way: canoe.is_under_way() }
}

// Averaging each few cells smooths out a route's steps.
fn trail_of(route: [Int], grid: Grid) -> List<Vec2> {
  List.filled_by(route.size / 3, k => {
    first = route.size % 3 + k * 3
    (grid.center(route[first]) + grid.center(route[first + 1]) + grid.center(route[first + 2])) / 3
  })
}

test "a dial puts each answer at its own time of tide" {
  pond = Grid { columns: 3, rows: 3 }
  var house = House(village.Site { name: "Teal", at: Vec2.zero() }, pond)
  for answer in [true, false, false, true, false] { house.reach.record(answer) }
  dial = home_of(house, pond, 1440 + 60).dial
  expect dial[45] and dial[0] and dial.count(was_open => was_open) == 2
}
