// The light of the moment. Everything is colored by it, which makes the parts look like one place.
import math { tau }
import shading { Rgb, cos, rgb, smoothstep, white }
import ../rules/tide
import ../rules/weather

// `time` is in seconds, for ripples and swaying. `pixel` is the width of one pixel, in cells.
pub data Sky { time: F32, pixel: F32, light: Rgb, night: F32, storm: F32 }

pub fn Sky.new(now: Int, time: F32, pixel: F32) -> Sky {
  // It's high summer, and the nights are short and moonlit.
  hour = F32(tide.minutes_since_first_midnight(now) % (24 * 60)) / 60
  sun = 0.62 + cos((hour - 13) / 24 * tau)
  (day, night) = (smoothstep(0.1, 0.55, sun), smoothstep(0.15, -0.25, sun))
  light = rgb(1.05, 0.74, 0.6).mix(rgb(1.04, 1, 0.95), day).mix(rgb(0.26, 0.38, 0.72), night)
  storm = weather.storm(now)
  Sky { time, pixel, light: light.mix(rgb(0.42, 0.47, 0.54), storm), night, storm }
}

// A chart is read by plain light, whatever the hour or the weather.
pub fn Sky.cleared(self) -> Sky { Sky { ..self, light: white, night: 0, storm: 0 } }

// How much of a pixel a shape covers, given the distance to its outline, which is negative inside.
pub fn Sky.coverage(self, distance: F32) -> F32 {
  smoothstep(@pixel * 0.7, @pixel * -0.7, distance)
}
