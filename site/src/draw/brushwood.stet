// A brush screen is three woven rails between two stakes, which fade as they rot.
import shading { black, rgb, vec2, white }
import ../rules/screens { Screen }
import ./lines { Line, line }
import ./sky { Sky }

pub fn add_screen(edit all: List<Line>, screen: Screen, now: Int, sky: Sky) {
  solidity = screen.strength(now).sqrt()
  all.push(line(screen.from + 0.4, screen.to + 0.4, 0.45, black.with_alpha(0.25 * solidity)))
  for rail in 0..3 {
    (lift, sag) = (vec2(0, 0.2 - F32(rail) * 0.38), vec2(0, F32(rail % 2) * 0.24 - 0.12))
    color = rgb(0.3, 0.13, 0.04) * sky.light * (0.5 + F32(rail) * 0.4)
    all.push(
      line(screen.from + lift + sag, screen.to + lift - sag, 0.26, color.with_alpha(solidity))
    )
  }

  stake = (rgb(0.06, 0.03, 0.015) * sky.light).with_alpha(solidity)
  for foot in [screen.from, screen.to] {
    all.push(line(foot + vec2(0, 0.4), foot - vec2(0, 1.2), 0.16, stake))
  }
}

// A pale edge, so that a screen shows on a chart's darkest colors.
pub fn outline(screen: Screen) -> Line {
  line(screen.from - vec2(0, 0.2), screen.to - vec2(0, 0.2), 0.9, white.with_alpha(0.7))
}
