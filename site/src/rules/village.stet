// The houses on their stilts: how long each can reach the market, and how well it's sheltered.
import shading { Vec2 }
import ./canoe { Canoe }
import ./grid { Grid }
import ./routes { RouteTree, Waters }
import ./tide
import ./tide_log { TideLog }
import ./upkeep { Fortunes, Soundness, Standing }
import ./waves { safe_exposure }
import ./weather

pub data Site { name: Text, at: Vec2 }

// `route` is the way to the market, and is empty if there's been a moment in this quarter of an
// hour with none. `reach` logs the quarters that had one throughout, and `waves` logs when the
// house was exposed.
pub data House {
  site: Site,
  canoe: Canoe,
  route: List<Int> = [],
  reach: TideLog = TideLog(),
  waves: TideLog = TideLog(),
  soundness: Soundness = 100,
}

pub type Village {
  pub readonly grid: Grid,
  pub readonly market: Vec2,
  pub readonly houses: List<House>,
}
  // A house's route joins that house to the market.
  claim every house in @houses { house.has_own_route(@grid, @market) }

spec fn House.has_own_route(self, grid: Grid, market: Vec2) -> Bool {
  @route.is_empty()
    or routes.joins(@route, grid, grid.nearest_cell(@site.at), grid.nearest_cell(market))
}

// Whether no house has a route with a cell that's too shallow for a canoe.
pub spec fn Village.is_afloat(self, depth: [F32]) -> Bool {
  every house in @houses { routes.is_afloat(house.route, depth) }
}

// What a tick does to the houses' routes and hours.
pub spec fn Village.has_counted_hours(self, before: Village, now: Int, depth: [F32]) -> Bool {
  @houses.size == before.houses.size and every k, house in @houses {
    (door, market) = (@grid.nearest_cell(house.site.at), @grid.nearest_cell(@market))
    house.has_sounded(before.houses[k], now, routes.is_reachable(@grid, depth, door, market))
  }
}

// A house gets a route as a quarter of an hour begins, if there's any way to the market, and has
// one for just as long as there's still a way. The quarter counts if that lasts to its end.
spec fn House.has_sounded(self, before: House, now: Int, is_reachable: Bool) -> Bool {
  (had_route, has_route) = (not before.route.is_empty(), not @route.is_empty())
  if now % 30 == 0 {
    @reach.follows(before.reach, had_route) and has_route == is_reachable
  } else {
    @reach == before.reach and has_route == (had_route and is_reachable)
  }
}

// Every quarter of an hour, and only then, each house logs whether over a quarter of the sea's
// waves reaches its cell.
pub spec fn Village.has_logged_waves(self, before: Village, now: Int, exposure: [F32]) -> Bool {
  @houses.size == before.houses.size and every k, house in @houses {
    if now % 30 == 0 {
      exposure.get(@grid.nearest_cell(house.site.at)) is some(share)
        and house.waves.follows(before.houses[k].waves, share > 0.25)
    } else {
      house.waves == before.houses[k].waves
    }
  }
}

// A canoe that has moved, and wasn't hauled home, has left and entered cells that are deep enough.
pub spec fn Village.has_paddled_afloat(self, before: Village, depth: [F32]) -> Bool {
  @houses.size == before.houses.size and every k, house in @houses {
    (from, to) = (before.houses[k].canoe.cell, house.canoe.cell)
    from == to or house.canoe.is_moored() or routes.is_afloat([from, to], depth)
  }
}

pub fn Village.new(grid: Grid, market: Vec2, sites: [Site]) -> Village {
  Village { grid, market, houses: sites.map(site => House(site, grid)) }
}

// Returns how many canoes got home from the market.
pub fn Village.tick(edit self, waters: Waters, exposure: [F32]) -> Int {
  proved require waters.grid == @grid
  claim @grid == old @grid and identical(@market, old @market)
  claim @is_afloat(waters.depth)
  claim @has_counted_hours(old self, waters.now, waters.depth)
  claim @has_logged_waves(old self, waters.now, exposure)
  claim @has_paddled_afloat(old self, waters.depth)

  // A search is costly, so within a quarter there's one only when a route has dried.
  is_new_quarter = waters.now % tide.ticks_per_quarter == 0
  if is_new_quarter or @houses.any(house => not routes.is_open(house.route, @grid, waters.depth)) {
    tree = RouteTree(waters.grid, waters.depth, waters.grid.nearest_cell(@market))
    for edit house in @houses {
      house.take_soundings(tree, waters)
      if not is_new_quarter { continue }
      house.send_canoe(tree, waters)
      house.face_weather(waters.now, exposure[waters.grid.nearest_cell(house.site.at)])
    }
  }

  spec sounded = self
  prove sounded.has_logged_waves(old self, waters.now, exposure)
  var cargoes = 0
  for edit house in @houses {
    if house.paddle(waters) { cargoes += 1 }
  }

  cargoes
}

pub fn House.new(site: Site, grid: Grid) -> House { House { site, canoe: moored_at(site, grid) } }

fn moored_at(site: Site, grid: Grid) -> Canoe { Canoe(grid.nearest_cell(site.at), site.at) }

pub fn House.standing(self) -> Standing {
  // A house thrives when it's lived in, is sheltered, and reaches the market for six hours a tide.
  claim (result == :thriving)
    == (@soundness > 0 and @waves.quarters() == 0 and @reach.quarters() * 15 >= 360)

  upkeep.standing(@soundness, @fortunes())
}

fn House.fortunes(self) -> Fortunes {
  Fortunes { reach: @reach.quarters(), is_sheltered: @waves.quarters() == 0 }
}

fn House.take_soundings(edit self, tree: RouteTree, waters: Waters) {
  proved require tree.grid == waters.grid and tree.is_grown_from(waters.depth)
  spec door = waters.grid.nearest_cell((old @site).at)
  spec is_reachable = routes.is_reachable(waters.grid, waters.depth, door, tree.goal)
  claim @has_sounded(old self, waters.now, is_reachable)
  claim identical(self, House { ..old self, route: @route, reach: @reach })
  claim routes.is_afloat(@route, waters.depth)
  claim @route.is_empty() or routes.joins(@route, waters.grid, door, tree.goal)

  if waters.now % tide.ticks_per_quarter == 0 {
    @reach.record(not @route.is_empty())
  } else if @route.is_empty() {
    return
  }

  @route = tree.route(waters.grid.nearest_cell(@site.at), waters.depth) else []
}

fn House.send_canoe(edit self, tree: RouteTree, waters: Waters) {
  claim identical(self, House { ..old self, canoe: @canoe })
  claim @canoe.cell == old @canoe.cell or @canoe.is_moored()

  if @soundness > 0 { @canoe.plan(tree, waters) } else { @canoe = moored_at(@site, waters.grid) }
}

fn House.face_weather(edit self, now: Int, exposure: F32) {
  claim identical(self, House { ..old self, waves: @waves, soundness: @soundness })
  claim @waves.follows(old @waves, exposure > 0.25)

  is_exposed = exposure > safe_exposure
  @waves.record(is_exposed)
  if tide.quarter(now) == 0 { @soundness = upkeep.after_tide(@soundness) }
  is_battered = is_exposed and weather.storm(now) > 0.5
  @soundness = upkeep.after_quarter(@soundness, @fortunes(), is_battered)
}

// Returns whether the canoe has just landed a cargo.
fn House.paddle(edit self, waters: Waters) -> Bool {
  claim identical(self, House { ..old self, canoe: @canoe, soundness: @soundness })
  claim if old @canoe.is_moored() { @canoe.is_moored() }
  claim @canoe.cell == old @canoe.cell
    or routes.is_afloat([old @canoe.cell, @canoe.cell], waters.depth)

  if @soundness == 0 or not @canoe.tick(waters) { return false }
  @soundness = upkeep.after_cargo(@soundness)
  true
}
