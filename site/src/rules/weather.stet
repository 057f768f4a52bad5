// A storm comes in with the afternoon's high water on every third day.
import shading { smoothstep }
import ./tide { ticks_per_day }

const period = 3 * ticks_per_day
const first_peak = 2 * ticks_per_day + 820
const half_length = 520

// How hard it's blowing, from 0 to 1.
pub fn storm(now: Int) -> F32 {
  smoothstep(half_length, 100, F32((now.floor_mod(period) - first_peak).abs()))
}

// This is 0 while a storm lasts.
pub fn ticks_until_storm(now: Int) -> Int {
  if storm(now) > 0 { 0 } else { (first_peak - half_length - now).floor_mod(period) }
}

test "storms come on the third day, the sixth and the ninth" {
  day = each(1..11)
  expect storm((day - 1) * ticks_per_day + 820) == (if day % 3 == 0 { 1 } else { 0 })
}
