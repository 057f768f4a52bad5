// The time, the tide, and where the mud has got to.
import ../report { MudTotals }
import ../rules/tide
import ../rules/weather

pub view Almanac(now: Int, thriving: Int, houses: Int) {
  minutes = tide.minutes_since_first_midnight(now)
  risen = F64(tide.mean_level(now)) * 100.0

  <header class="panel almanac">
    <h1>"The Marsh Makes Creeks"</h1>
    <div class="tide">
      <TideCurve phase={tide.phase(now)} height={tide.level(now) - tide.mean_level(now)}/>
      <div>
        <p class="clock">
          "Day {minutes / 1440 + 1}, {(minutes / 60 % 24).zero_pad(2)}:00 · {tide_name(now)}"
        </p>
        <p class="rise muted">"The sea has risen {risen.to_fixed(0)} cm"</p>
      </div>
    </div>
    <p class="outlook">"{thriving} of {houses} houses thriving · {forecast(now)}"</p>
  </header>
}

fn forecast(now: Int) -> Text {
  hours = weather.ticks_until_storm(now).ceil_div(4 * tide.ticks_per_quarter)
  if hours == 0 { "Storm!" } else { "Storm in {hours} h" }
}

fn tide_name(now: Int) -> Str {
  match tide.quarter(now) {
    4..=19 => "flood"
    20..=27 => "high water"
    28..=43 => "ebb"
    else => "low water"
  }
}

view TideCurve(phase: F32, height: F32) {
  <svg viewBox="-4 -6 56 34" aria-hidden="true">
    <path d="M0 24 C9 24 15 0 24 0 S39 24 48 24"/>
    <circle cx={F64(phase) * 48.0} cy={12.0 - F64(height) * 12.0} r="3.2"/>
  </svg>
}

// A cell is four meters square, so a grain is sixteen millionths of a cubic meter.
fn volume(grains: Int) -> Text { "{(grains * 16 / 1_000_000).with_commas()} m³" }

pub view MudLedger(mud: MudTotals) {
  <dl class="panel ledger" aria-label="Mud">
    <div><dt>"Mud in from the sea"</dt><dd>{volume(mud.from_sea)}</dd></div>
    <div><dt>"Back out to sea"</dt><dd>{volume(mud.to_sea)}</dd></div>
    <div><dt>"In the water"</dt><dd>{volume(mud.afloat)}</dd></div>
    <div>
      <dt>
        if mud.added_to_bed < 0 { "Lost from the bed" } else { "Added to the bed" }
      </dt>
      <dd>{volume(mud.added_to_bed.abs())}</dd>
    </div>
  </dl>
}
