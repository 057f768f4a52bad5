// A household's canoe, which goes to the market and back whenever the water lets it.
import shading { Vec2, vec2 }
import ./routes { RouteTree, Waters }
import ./tide

const ticks_per_cell = 4
const ticks_in_port = 2 * tide.ticks_per_quarter

// A crew that has waited through a whole tide gives up, and hauls the canoe home empty.
const patience = tide.ticks_per_tide + 2 * ticks_in_port

pub type Errand = at_home | outbound | homebound

// `way` runs from the canoe's cell to where it's bound, and is empty while it waits. `at` glides
// after the cell, and `last_moved` is a tick.
pub type Canoe {
  home: Int,
  pub readonly cell: Int,
  pub readonly at: Vec2,
  pub readonly heading: Vec2 = vec2(1, 0),
  pub readonly errand: Errand = :at_home,
  way: List<Int> = [],
  last_moved: Int = 0,
}
  claim @way.is_empty() or @way[0] == @cell
  claim @way.is_empty() or @errand != :homebound or @way.last() == @home
  claim every method { @home == old @home }

pub fn Canoe.new(home: Int, at: Vec2) -> Canoe { Canoe { home, cell: home, at } }

pub fn Canoe.is_under_way(self) -> Bool { not @way.is_empty() }

pub spec fn Canoe.is_moored(self) -> Bool {
  @cell == @home and @errand == :at_home and @way.is_empty()
}

// Sets a waiting canoe on its way, if the tree has one.
pub fn Canoe.plan(edit self, tree: RouteTree, waters: Waters) {
  // A canoe is hauled home only when it has been stuck for over a tide, and then has no cargo.
  claim if @cell != old @cell {
    waters.now - old @last_moved > 1440 and @cell == @home and @errand == :at_home
  }

  // Nothing but a haul home makes it forget when it last moved.
  claim @last_moved == old @last_moved or (@cell == @home and @errand == :at_home)

  // One that sets out is bound for the market.
  claim if not old @is_under_way() and @is_under_way() and @errand != :homebound {
    @way.last() == tree.goal
  }

  waited = waters.now - @last_moved
  if @is_under_way() or waited < ticks_in_port { return }
  if @find_way(tree, waters.depth) is some(way) {
    @way = way
    if @errand == :at_home { @errand = :outbound }
  } else if waited > patience {
    self = Canoe(@home, waters.grid.center(@home))
  }
}

// The tree only leads to the market. So the way home follows it until it meets the route from
// home, and goes back along that.
fn Canoe.find_way(self, tree: RouteTree, depth: [F32]) -> List<Int>? {
  outward = try tree.route(@cell, depth)
  if @errand != :homebound { return outward }
  homeward = (try tree.route(@home, depth)).reversed()
  fork = try outward.find_where(cell => homeward.has(cell))
  outward[..fork] + homeward[(try homeward.find(outward[fork]))..]
}

// Returns true on the tick when it gets home from the market.
pub fn Canoe.tick(edit self, waters: Waters) -> Bool {
  // A canoe moves only while every cell of its way is deep enough, and only to the next cell.
  claim if @cell != old @cell { routes.is_afloat(old @way, waters.depth) }
  claim if @cell != old @cell {
    waters.depth[@cell] >= 0.4 and waters.grid.share_a_side(old @cell, @cell)
  }

  claim @last_moved == waters.now or (@last_moved == old @last_moved and @cell == old @cell)

  // It takes on a cargo only at the end of its way, and lands it only at home.
  claim if @errand != old @errand { (old @way).last() == @cell }
  claim if result {
    old @errand == :homebound and @cell == @home and @errand == :at_home
  }

  @glide_toward(waters.grid.center(@cell))
  if waters.now % ticks_per_cell != 0 { return false }
  if not routes.is_open(@way, waters.grid, waters.depth) { @way = [] }
  if @way.is_empty() { return false }

  @last_moved = waters.now
  _ = @way.remove(0)
  if @way.first() is some(next) {
    @cell = next
    return false
  }

  is_home = @errand == :homebound
  @errand = if is_home { :at_home } else { :homebound }
  is_home
}

fn Canoe.glide_toward(edit self, place: Vec2) {
  ahead = place - @at
  @at += ahead * 0.09
  @heading = (@heading + ahead * 0.08).normalize() else @heading
}
