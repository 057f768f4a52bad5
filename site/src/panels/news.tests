import shading { Vec2 }
import ../report { Boat, Home, MudTotals }
import ../rules/upkeep { Standing }

const names: List<Text> = ["Heron", "Teal", "Egret"]

fn report_of(standings: [Standing], now: Int = 200) -> Report {
  boat = Boat { at: Vec2.zero(), heading: Vec2.zero(), errand: :at_home, is_under_way: false }
  homes = List.filled_by(3, k => {
    (name, standing) = (names[k], standings[k])
    soundness = if standing == :abandoned { 0 } else { 50 }
    Home { name, at: Vec2.zero(), dial: [], trail: [], boat, waves: 0, standing, soundness }
  })

  mud = MudTotals { from_sea: 0, to_sea: 0, afloat: 0, added_to_bed: 0 }
  Report { now, bundles: 0, mud, homes, screens: [] }
}

fn news_of(before: [Standing], after: [Standing]) -> Text {
  headlines(report_of(before), report_of(after, now: 201)).join(" ")
}

const cheer = "The whole village is thriving. Can you keep it so as the sea rises?"

test "a house is in the news when it's left or lived in again, and not otherwise" {
  (was, now) = (Standing.all[each(0..4)], Standing.all[each(0..4)])
  expect news_of([:exposed, was, :abandoned], [:shoaled, now, :abandoned]) == match (was, now) {
    (:abandoned, :abandoned) => ""
    (_, :abandoned) => "Teal has been abandoned."
    (:abandoned, _) => "A family has come back to Teal."
    else => ""
  }
}

test "the village is cheered when its last house starts to thrive, and only then" {
  all: List<Standing> = [:thriving, :thriving, :thriving]
  expect news_of([:thriving, :shoaled, :thriving], all) == cheer
  expect news_of([:exposed, :shoaled, :exposed], all) == cheer
  expect news_of(all, all) == "" and news_of(all, [:thriving, :exposed, :thriving]) == ""
  expect news_of([:thriving, :shoaled, :shoaled], [:thriving, :thriving, :shoaled]) == ""

  // An empty house is still part of the village.
  expect news_of([:thriving, :shoaled, :abandoned], [:thriving, :thriving, :abandoned]) == ""
}

test "things that happen at once are all told" {
  expect news_of([:exposed, :abandoned, :shoaled], [:abandoned, :shoaled, :abandoned])
    == "Heron has been abandoned. A family has come back to Teal. Egret has been abandoned."
  expect news_of([:abandoned, :thriving, :thriving], [:thriving, :thriving, :thriving])
    == "A family has come back to Heron. {cheer}"
}

test "each storm is announced once, a tide before it starts, at any pace" {
  (step, calm) = (each(1, 5, 30), [Standing.shoaled; 3])
  var warnings = List<Int>()
  for now in 150..9 * 2880 by step {
    for headline in headlines(report_of(calm, now: now), report_of(calm, now: now + step)) {
      expect headline.starts_with("A storm is coming.")
      warnings.push(now)
    }
  }

  expect warnings.size == 3
  for now in warnings {
    expect weather.storm(now + 1440 - step) == 0 and weather.storm(now + 1441 + step) > 0
  }
}

test "an Undo's notice gives the tool, the change in bundles, and whether that was the whole drag" {
  expect undo_notice(Undone { tool: :reeds, gain: 1098, is_whole: true })
    == "Undid Reeds: 1,098 bundles refunded. That was the whole drag."
  expect undo_notice(Undone { tool: :sickle, gain: -1, is_whole: false })
    == "Undid Sickle: 1 bundle repaid. The drag wasn't all undone."
  expect undo_notice(Undone { tool: :screen, gain: 0, is_whole: true })
    == "Undid Screen: no change in bundles. That was the whole drag."
}
