// The water: its depth, the mud that it carries, the streaks of its current, and its waves.
import shading { Rgb, Vec2, abs, exp, fract, mix, noise, rgb, saturate, sin, smoothstep, vec2 }
import ../rules/bay
import ./fields { Flow }
import ./sky { Sky }

const shallows = rgb(0.08, 0.46, 0.47)
const deeps = rgb(0.008, 0.11, 0.24)
const silty = rgb(0.36, 0.38, 0.25)
const foam = rgb(0.9, 0.95, 0.92)

// How ground of this color looks through the water that's over it.
pub fn color_at(at: Vec2, ground: Rgb, depth_on_map: F32, flow: Flow, sky: Sky) -> Rgb {
  // The sea floor falls away beyond the map.
  offshore = at.y - bay.size.y
  depth =
    depth_on_map * (1 + smoothstep(-24, 0, offshore)) + smoothstep(-10, 20, offshore) * 3 - 0.06
  sheen = ground.mix(rgb(0.3, 0.36, 0.36), smoothstep(-0.055, 0.08, depth) * 0.22)
  if depth < 0.06 { return sheen }

  water =
    deeps.mix(shallows, exp(-depth * 0.75)).mix(silty, smoothstep(0.12, 0.9, flow.muddiness) * 0.4)
  body = (ground * rgb(0.6, 0.95, 1.1)).mix(water, 1 - 0.7 * exp(-depth * 1.7))

  ripples = carried_ripples(at, flow.velocity, sky.time)
  streaks = smoothstep(0.6, 0.85, ripples) * smoothstep(0.02, 0.3, flow.velocity.length())
  swell = swell_at(at, sky.time) * flow.exposure
  breaking = swell * (1 + sky.storm * 1.1) + (ripples - 0.5) * 0.5
  crests = smoothstep(0.72, 1, breaking) * (0.2 + sky.storm * 0.5)

  // The flood pushes a line of froth ahead of it.
  froth =
    smoothstep(0.17, 0.08, depth + (ripples - 0.5) * 0.08) * saturate(0.12 - flow.velocity.y * 7)
  lit = body * (0.95 + ripples * 0.1 + swell * (0.12 + sky.storm * 0.45))
  sheen.mix(
    lit.mix(foam, saturate(streaks * 0.07 + crests + froth * 0.7)),
    smoothstep(0.06, 0.1, depth),
  )
}

// Noise that drifts with the current. Two copies take turns, each fading before it's too stretched.
fn carried_ripples(at: Vec2, velocity: Vec2, time: F32) -> F32 {
  age = fract(time * 0.9 + noise(at * 0.1))
  first = noise((at - velocity * ((age - 0.5) * 24)).rotate(vec2(1.1, 0.6)))
  second = noise((at - velocity * ((fract(age + 0.5) - 0.5) * 24)).rotate(vec2(0.6, 1.1)))
  mix(first, second, abs(age * 2 - 1))
}

// The height of the waves that roll north, from -1 to 1.
fn swell_at(at: Vec2, time: F32) -> F32 {
  groups = noise(vec2(at.x * 0.14, at.y * 0.3 + time * 0.3))
  sin(at.y * 1.5 + at.x * 0.2 + time * 2.4 + noise(at * 0.11) * 7) * groups
}
