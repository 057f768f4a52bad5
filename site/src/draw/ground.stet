// The mud, the marsh floor and the shore, before any water covers them.
import shading { Rgb, Vec2, clamp, noise, rgb, sin, smoothstep, vec2 }
import ./fields { Bed }

const wet_mud = rgb(0.15, 0.115, 0.09)
const dry_mud = rgb(0.5, 0.38, 0.24)
const sand = rgb(0.72, 0.6, 0.38)
const marsh_floor = rgb(0.07, 0.17, 0.035)

// `sunward` is the bed a little way toward the sun, and `sea_level` is the sea's mean level.
pub fn color_at(at: Vec2, bed: Bed, sunward: Bed, sea_level: F32) -> Rgb {
  height = bed.ground - sea_level
  (patches, grain) = (noise(at * 0.23), noise(at.rotate(vec2(2.4, 1.5))))
  ripple_marks = sin(at.y * 6 + at.x * 1.5 + noise(at * 0.6) * 9) * patches

  mud = wet_mud.mix(dry_mud, smoothstep(-1.1, 0.6, height)) * (0.95 + ripple_marks * 0.05)
  meadow = rgb(0.07, 0.16, 0.055).mix(rgb(0.17, 0.25, 0.07), patches)
  surface = mud
    .mix(sand, smoothstep(0.6, 1.3, height))
    .mix(marsh_floor, smoothstep(0.1, 0.8, bed.reeds))
    .mix(meadow, smoothstep(1.5, 1.8, height + (grain + patches - 1) * 0.5))

  relief = clamp((bed.ground - sunward.ground) * 1.7, -0.35, 0.25)
  reed_shadow = max(sunward.reeds - bed.reeds, 0) * 0.45
  surface * ((0.96 + grain * 0.08 + relief) * (1 - reed_shadow))
}
