// Streaks of rain, which cross the whole picture in a storm.
import shading { Camera2d, fract, random, rgba, vec2 }
import ./lines { Line, line }
import ./sky { Sky }

pub fn streaks(camera: Camera2d, sky: Sky) -> List<Line> {
  slant = vec2(0.35, 1)
  List.filled_by((sky.storm * 500).to_int_clamped(0, 500), k => {
    uv = (vec2(random(2 * k), random(2 * k + 1)) + slant * (sky.time * 1.3)).map(fract)
    top = camera.top_left + uv * camera.size
    line(top, top + slant * camera.size * 0.025, sky.pixel * 0.5, rgba(0.7, 0.8, 0.9, 0.25))
  })
}
