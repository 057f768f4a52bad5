// The legend of the chart that's on, and the readout of one cell.
import ../charts { ChartKind, Reading }
import ../draw/chart { color_of, mud_range }
import ./wording { hours }

table title(kind: ChartKind) -> Str {
  :water => "Hours with 40 cm in the last tide"
  :waves => "Hours of waves in the last tide"
  :mud   => "Change in the bed since the start"
}

table scale(kind: ChartKind) -> (Str, Str, Str) {
  :water => ("0 h", "6 h", "12 h")
  :waves => ("Full shelter", "6 h", "12 h")
  :mud   => ("1.5 m lower", "Same", "1.5 m higher")
}

const swatches = 24

fn swatch_figure(kind: ChartKind, swatch: Int) -> F32 {
  if kind == :mud { (F32(2 * swatch + 1) / swatches - 1) * mud_range } else { F32(2 * swatch) }
}

pub view ChartKey(kind: ChartKind, reading: Reading?) {
  (low, middle, high) = scale(kind)

  <section class="panel chart-key" aria-label="Legend and readout">
    <h2><b>{kind.label}</b>" {title(kind)}"</h2>
    <svg viewBox="0 0 {swatches} 1" preserveAspectRatio="none" aria-hidden="true">
      for swatch in 0..swatches {
        color = color_of(kind, swatch_figure(kind, swatch)).to_srgb() * 255
        <rect x={swatch} width="1" height="1" fill="rgb({color.r} {color.g} {color.b})"/>
      }
    </svg>
    <p class="scale"><span>{low}</span><span>{middle}</span><span>{high}</span></p>
    <div class="readout">
      if reading is some(cell) {
        <Readout cell={cell}/>
      } else {
        <p class="muted">"Point at a cell to read it."</p>
      }
    </div>
  </section>
}

view Readout(cell: Reading) {
  <p>
    "Water "<b>{hours(cell.water)}</b> if cell.is_screened { ", screened" }
  </p>
  <p>"Waves "<b>{hours(cell.waves)}</b></p>
  <p>"Mud "<b>{change_in_bed(cell.risen)}</b></p>
  <p>"Flooded "<b>{hours(cell.flooded)}</b></p>
  <p>
    if cell.is_habitable { "Reeds can live here" } else { "Reeds can't live here" }
  </p>
}

// A grain is a micron.
fn change_in_bed(grains: Int) -> Text {
  centimeters = (grains + 5000).floor_div(10_000)
  if centimeters == 0 { return "the same" }
  "{centimeters.abs()} cm {if centimeters < 0 { "lower" } else { "higher" }}"
}

expect [-1_104_000, -4000, 466_000].map(change_in_bed)
  == ["110 cm lower", "the same", "47 cm higher"]
