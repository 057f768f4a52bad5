// A rolling record of the last tide, with a yes or a no for each quarter of an hour.
import ./tide { quarters_per_tide }

const whole_tide: u64 = (1 << quarters_per_tide) - 1

// The lowest bit is the latest quarter.
pub type TideLog { marks: u64 }

pub fn TideLog.new() -> TideLog { TideLog { marks: 0 } }

pub fn TideLog.record(edit self, answer: Bool) {
  @marks = ((@marks <<% 1) | (if answer { 1 } else { 0 })) & whole_tide
}

// The answer that was recorded this many quarters before the latest.
pub fn TideLog.was(self, quarters_ago: Int) -> Bool {
  require 0 <= quarters_ago < quarters_per_tide

  ((@marks >> quarters_ago) & 1) == 1
}

// For how many quarters of the last tide the answer was yes.
pub fn TideLog.quarters(self) -> Int { @marks.count_ones() }

test "a log remembers the last 48 answers and no more" (answers: [Bool; 60]) {
  var log = TideLog()
  for answer in answers { log.record(answer) }
  expect log.quarters() == answers[12..].count(answer => answer)
  for ago in 0..48 { expect log.was(ago) == answers[59 - ago] }
}
