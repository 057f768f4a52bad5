// The houses on their stilts, and how long each can reach the market.
import shading { Vec2 }
import ./grid { Grid }
import ./routes { Chart }
import ./tide
import ./tide_log { TideLog }

pub data Site { name: Text, at: Vec2 }

// All that the village knows of the flat, at one tick.
pub data Waters { now: Int, grid: Grid, depth: [F32] }

// `route` is the way to the market, and is empty while there's none. `reach` logs when there was.
pub data House { site: Site, route: List<Int> = [], reach: TideLog = TideLog() }

pub type Village { pub readonly market: Vec2, pub readonly houses: List<House> }

pub fn Village.new(market: Vec2, sites: [Site]) -> Village {
  Village { market, houses: sites.map(site => House { site }) }
}

pub fn Village.tick(edit self, waters: Waters) {
  // No house is left with a route that has a cell too shallow for a canoe.
  claim every house in @houses { routes.is_afloat(house.route, waters.depth) }

  if waters.now % tide.ticks_per_quarter == 0 {
    chart = Chart(waters.grid, waters.depth, waters.grid.nearest_cell(@market))
    for edit house in @houses { house.take_soundings(chart, waters) }
  }

  for edit house in @houses {
    if not routes.is_open(house.route, waters.grid, waters.depth) { house.route = [] }
  }
}

fn House.take_soundings(edit self, chart: Chart, waters: Waters) {
  @route = chart.route(waters.grid.nearest_cell(@site.at), waters.depth) else []
  @reach.record(not @route.is_empty())
}
