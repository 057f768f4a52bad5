// A house needs shelter, or storms wreck it, and it needs the market, or it can't be mended.

// What each of these does to a house's soundness, in percent.
const battering = 3
const rot = 2
const mending = 8
const rebuilt = 40

// The quarters of an hour in each tide that a household needs to come back, and to thrive.
pub const reach_to_return = 12
pub const reach_to_thrive = 24

// A house with none left is abandoned.
pub type Soundness = Int where 0 <= it <= 100

pub type Standing = thriving | shoaled | exposed | abandoned

// How a house has fared over the last tide.
pub data Fortunes { reach: Int, is_sheltered: Bool }

pub fn standing(soundness: Soundness, fortunes: Fortunes) -> Standing {
  if soundness == 0 { return :abandoned }
  if not fortunes.is_sheltered { return :exposed }
  if fortunes.reach < reach_to_thrive { :shoaled } else { :thriving }
}

pub fn after_quarter(soundness: Soundness, fortunes: Fortunes, is_battered: Bool) -> Soundness {
  if is_battered { return max(soundness - battering, 0) }
  is_inviting = fortunes.is_sheltered and fortunes.reach >= reach_to_return
  if soundness == 0 and is_inviting { rebuilt } else { soundness }
}

pub fn after_tide(soundness: Soundness) -> Soundness { max(soundness - rot, 0) }

pub fn after_cargo(soundness: Soundness) -> Soundness { min(soundness + mending, 100) }

test "a house thrives with shelter and six hours, and not with either alone" {
  expect standing(50, Fortunes { reach: 24, is_sheltered: true }) == :thriving
  expect standing(50, Fortunes { reach: 23, is_sheltered: true }) == :shoaled
  expect standing(50, Fortunes { reach: 48, is_sheltered: false }) == :exposed
  expect standing(0, Fortunes { reach: 48, is_sheltered: true }) == :abandoned
}
