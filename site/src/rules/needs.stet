// All that holds a house back. Its standing names only the most pressing.
import ./pilot { Mark }
import ./upkeep { Standing, reach_to_return, reach_to_thrive }

// `shallow` and `screened` count marks, and `waves` counts quarters of an hour.
pub data Needs {
  shallow: Int,
  screened: Int,
  was_not_open_at_once: Bool,
  waves: Int,
  awaits_shelter: Bool,
  awaits_hours: Bool,
}

// `reach` and `waves` are the house's own, in quarters of an hour.
pub fn of(standing: Standing, reach: Int, waves: Int, marks: [Mark]) -> Needs {
  claim result.shallow == marks.count(mark => not mark.is_screened)
  claim result.screened == marks.count(mark => mark.is_screened) and result.waves == waves
  claim result.was_not_open_at_once == (reach * 15 < 360 and marks.size == 0)
  claim result.awaits_shelter == (standing == :abandoned and waves > 0)
  claim result.awaits_hours == (standing == :abandoned and reach * 15 < 180)

  // A house that's exposed or under six hours is never left without a reason.
  claim if waves > 0 or reach * 15 < 360 {
    result.shallow > 0 or result.screened > 0 or result.waves > 0 or result.was_not_open_at_once
  }

  screened = marks.count(mark => mark.is_screened)
  Needs {
    shallow: marks.size - screened,
    screened,
    was_not_open_at_once: reach < reach_to_thrive and marks.is_empty(),
    waves,
    awaits_shelter: standing == :abandoned and waves > 0,
    awaits_hours: standing == :abandoned and reach < reach_to_return,
  }
}

test "a family waits for something just as long as it wouldn't come back" {
  (reach, waves) = (each(0, 11, 12, 48), each(0, 1))
  wanted = of(:abandoned, reach, waves, [])
  fortunes = upkeep.Fortunes { reach, is_sheltered: waves == 0 }
  expect (wanted.awaits_shelter or wanted.awaits_hours)
    == (upkeep.after_quarter(0, fortunes, false) == 0)
}
