// A rolling record of the last tide, with a yes or a no for each quarter of an hour.
import ./tide { quarters_per_tide }

const whole_tide: u64 = (1 << quarters_per_tide) - 1

// The lowest bit is the latest quarter.
pub type TideLog { marks: u64 }
  claim @marks <= whole_tide

pub fn TideLog.new() -> TideLog {
  claim every ago in 0..48 { not result.was(ago) }

  TideLog { marks: 0 }
}

// Whether this is the earlier log with one more answer in it, and with only its oldest forgotten.
pub spec fn TideLog.follows(self, before: TideLog, answer: Bool) -> Bool {
  @was(0) == answer and every ago in 1..48 { @was(ago) == before.was(ago - 1) }
}

pub fn TideLog.record(edit self, answer: Bool) {
  claim @follows(old self, answer)

  @marks = ((@marks <<% 1) | (if answer { 1 } else { 0 })) & whole_tide
}

// The answer that was recorded this many quarters before the latest.
pub fn TideLog.was(self, quarters_ago: Int) -> Bool {
  require 0 <= quarters_ago < quarters_per_tide

  ((@marks >> quarters_ago) & 1) == 1
}

// For how many quarters of the last tide the answer was yes.
pub fn TideLog.quarters(self) -> Int {
  claim result == range_list(0, 48).count(ago => @was(ago)) by bits

  @marks.count_ones()
}

test "a log remembers the last 48 answers and no more" (answers: [Bool; 60]) {
  var log = TideLog()
  for answer in answers { log.record(answer) }
  expect log.quarters() == answers[12..].count(answer => answer)
  for ago in 0..48 { expect log.was(ago) == answers[59 - ago] }
}
