// Tells the player when a storm is near, when a house is left or lived in again, and what an Undo
// did.
import widgets/toasts
import ../report { Report }
import ../rules/tide
import ../rules/undo { Undone }
import ../rules/weather
import ./wording { tool_name }

pub fn announce(before: Report, after: Report) {
  for headline in headlines(before, after) { toasts.show(headline) }
}

fn headlines(before: Report, after: Report) -> List<Text> {
  var all = List<Text>()
  if is_storm_near(after.now) and not is_storm_near(before.now) {
    all.push("A storm is coming. Reeds or screens to the south of a house will shelter it.")
  }

  for k, home in after.homes {
    (was_empty, is_empty) = (before.homes[k].standing == :abandoned, home.standing == :abandoned)
    if is_empty and not was_empty { all.push("{home.name} has been abandoned.") }
    if was_empty and not is_empty { all.push("A family has come back to {home.name}.") }
  }

  if before.thriving() < after.thriving() and after.thriving() == after.homes.size {
    all.push("The whole village is thriving. Can you keep it so as the sea rises?")
  }

  all
}

pub fn announce_undo(undone: Undone) { toasts.show(undo_notice(undone)) }

fn undo_notice(undone: Undone) -> Text {
  amount = undone.gain.abs().with_noun("bundle", "bundles")
  change = match undone.gain {
    0 => "no change in bundles"
    1.. => "{amount} refunded"
    else => "{amount} repaid"
  }

  extent = if undone.is_whole { "That was the whole drag." } else { "The drag wasn't all undone." }
  "Undid {tool_name(undone.tool)}: {change}. {extent}"
}

fn is_storm_near(now: Int) -> Bool { weather.ticks_until_storm(now) < tide.ticks_per_tide }
