// The houses on their stilts, and how long each can reach the market.
import shading { Vec2 }
import ./canoe { Canoe }
import ./grid { Grid }
import ./routes { Chart, Waters }
import ./tide
import ./tide_log { TideLog }

pub data Site { name: Text, at: Vec2 }

// `route` is the way to the market, and is empty while there's none. `reach` logs when there was.
pub data House { site: Site, canoe: Canoe, route: List<Int> = [], reach: TideLog = TideLog() }

pub type Village { pub readonly market: Vec2, pub readonly houses: List<House> }

pub fn Village.new(grid: Grid, market: Vec2, sites: [Site]) -> Village {
  Village { market, houses: sites.map(site => House(site, grid)) }
}

pub fn House.new(site: Site, grid: Grid) -> House {
  House { site, canoe: Canoe(grid.nearest_cell(site.at), site.at) }
}

// Returns how many canoes got home from the market.
pub fn Village.tick(edit self, waters: Waters) -> Int {
  // No house is left with a route that has a cell too shallow for a canoe.
  claim every house in @houses { routes.is_afloat(house.route, waters.depth) }

  if waters.now % tide.ticks_per_quarter == 0 {
    chart = Chart(waters.grid, waters.depth, waters.grid.nearest_cell(@market))
    for edit house in @houses { house.take_soundings(chart, waters) }
  }

  var cargoes = 0
  for edit house in @houses {
    if not routes.is_open(house.route, waters.grid, waters.depth) { house.route = [] }
    if house.canoe.tick(waters) { cargoes += 1 }
  }

  cargoes
}

fn House.take_soundings(edit self, chart: Chart, waters: Waters) {
  @route = chart.route(waters.grid.nearest_cell(@site.at), waters.depth) else []
  @reach.record(not @route.is_empty())
  @canoe.plan(chart, waters)
}
