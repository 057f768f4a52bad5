// A canoe, seen from above, with its paddler, its cargo and its wake.
import shading { Rgb, Vec2, rgb, sin, white }
import ../report { Boat }
import ./lines { Line, dot, line }
import ./sky { Sky }

const hull = rgb(0.62, 0.07, 0.03)
const straw = rgb(0.95, 0.8, 0.42)

pub fn add_boat(edit all: List<Line>, boat: Boat, sky: Sky) {
  (at, ahead) = (boat.at, boat.heading)
  if boat.is_under_way { add_wake_and_paddle(edit all, at, ahead, sky) }

  // Lines that get longer as they get thinner make a hull that's pointed at both ends.
  for k in 0..4 {
    half_length = ahead * (0.8 + F32(k) * 0.55)
    all.push(line(at - half_length, at + half_length, 0.66 - F32(k) * 0.16, lit(hull, sky)))
  }

  all.push(line(at - ahead * 1.2, at + ahead * 1.2, 0.36, lit(hull * 0.15, sky)))
  if boat.errand == :homebound {
    all.push(dot(at + ahead * 0.7, 0.45, lit(rgb(0.3, 0.6, 0.1), sky)))
  }

  if boat.errand == :at_home { return }
  all.push(dot(at - ahead * 0.6, 0.55, lit(straw, sky)))
  all.push(dot(at + ahead * 2, 0.35, rgb(1, 0.7, 0.2).with_alpha(sky.night)))
}

fn add_wake_and_paddle(edit all: List<Line>, at: Vec2, ahead: Vec2, sky: Sky) {
  side = ahead.perpendicular()
  for spread in [side * 1.6, side * -1.6] {
    all.push(
      line(at + ahead * 1.5, at - ahead * 4 + spread, 0.14, (white * sky.light).with_alpha(0.3))
    )
  }

  blade = at + side * 1.5 + ahead * (sin(sky.time * 11) * 0.8 - 0.6)
  all.push(line(at - ahead * 0.5, blade, 0.13, lit(straw * 0.6, sky)))
}

fn lit(color: Rgb, sky: Sky) -> shading.Rgba { (color * sky.light).opaque() }
