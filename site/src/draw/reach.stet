// How each house reaches the market: a dial of the hours when it can, dots along the route that's
// open, and a line along the pilot's way.
import math { tau }
import shading { direction, rgba, srgb, white }
import ../report { Home }
import ../rules/bay
import ../rules/pilot { Way }
import ../rules/tide
import ./lines { Line, dot, line }
import ./sky { Sky }

const dial_radius = 5.6

pub fn add_trail(edit all: List<Line>, home: Home) {
  for point in home.trail { all.push(dot(point, 0.26, rgba(1, 0.9, 0.55, 0.8))) }
}

// Its white edge sets it off from any ground, by day or night.
pub fn way_line(way: Way, sky: Sky) -> List<Line> {
  (stops, radius) = (way.cells.map(cell => bay.grid.center(cell)), max(0.16, sky.pixel * 1.2))
  [(white, radius + sky.pixel * 0.8), (srgb(0xd6009a), radius)].flat_map(((color, width)) => {
    List.filled_by(stops.size - 1, k => line(stops[k], stops[k + 1], width, color.opaque()))
  })
}

// The dial goes round once a tide, with low water at the bottom. A bead marks the present.
pub fn add_dial(edit all: List<Line>, home: Home, now: Int) {
  for quarter, was_open in home.dial {
    (from, to) = (on_dial(home, F32(quarter) / 48), on_dial(home, F32(quarter + 1) / 48))
    all.push(
      if was_open {
        line(from, to, 0.3, rgba(1, 0.72, 0.12, 1))
      } else {
        dot(from, 0.17, rgba(0.01, 0.03, 0.04, 0.7))
      }
    )
  }

  present = on_dial(home, tide.phase(now))
  all.push(dot(present, 0.62, rgba(0.02, 0.04, 0.05, 0.8)))
  all.push(dot(present, 0.42, rgba(1, 1, 1, 1)))
}

fn on_dial(home: Home, phase: F32) -> shading.Vec2 {
  home.at + direction((phase + 0.25) * tau) * dial_radius
}
