// The clock and the level of the sea. Time is counted in ticks of half a minute, from a low tide.
import math { tau }

pub const ticks_per_quarter = 30
pub const quarters_per_tide = 48
pub const ticks_per_tide = ticks_per_quarter * quarters_per_tide
pub const ticks_per_day = 2 * ticks_per_tide

// Levels are in meters above the first day's mean sea level.
pub const amplitude = 1.0
const rise_per_day = 0.02

pub fn mean_level(tick: Int) -> F32 { F32(rise_per_day * F64(tick) / ticks_per_day) }

// How far the tide has got, from 0 at one low water to 1 at the next.
pub fn phase(tick: Int) -> F32 { F32(tick.floor_mod(ticks_per_tide)) / ticks_per_tide }

// The first tick is at six in the morning.
pub fn minutes_since_first_midnight(tick: Int) -> Int { 6 * 60 + tick / 2 }

// Which quarter of an hour of its tide a tick is in.
pub fn quarter(tick: Int) -> Int { tick.floor_mod(ticks_per_tide) / ticks_per_quarter }

pub fn level(tick: Int) -> F32 { mean_level(tick) - amplitude * (phase(tick) * tau).cos() }

test "high water comes twice a day" {
  peaks = List
    .filled_by(ticks_per_day, tick => tick)
    .filter(tick => level(tick - 1) < level(tick) and level(tick) >= level(tick + 1))
  expect peaks == [720, 2160]
}

test "the sea rises by a meter in fifty days" {
  expect (level(50 * ticks_per_day) - level(0) - 1).abs() < 0.001
}
