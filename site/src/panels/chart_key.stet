// The legend of the chart that's on.
import ../charts { ChartKind }
import ../draw/chart { color_of, mud_range }

table title(kind: ChartKind) -> Str {
  :water => "Hours with 40 cm in the last tide"
  :waves => "Hours of waves in the last tide"
  :mud   => "Change in the bed since the start"
}

table scale(kind: ChartKind) -> (Str, Str, Str) {
  :water => ("0 h", "6 h", "12 h")
  :waves => ("Full shelter", "6 h", "12 h")
  :mud   => ("1.5 m lower", "Same", "1.5 m higher")
}

const swatches = 24

fn swatch_figure(kind: ChartKind, swatch: Int) -> F32 {
  if kind == :mud { (F32(2 * swatch + 1) / swatches - 1) * mud_range } else { F32(2 * swatch) }
}

pub view ChartKey(kind: ChartKind) {
  (low, middle, high) = scale(kind)

  <section class="panel chart-key" aria-label="Legend">
    <h2><b>{kind.label}</b>" {title(kind)}"</h2>
    <svg viewBox="0 0 {swatches} 1" preserveAspectRatio="none" aria-hidden="true">
      for swatch in 0..swatches {
        color = color_of(kind, swatch_figure(kind, swatch)).to_srgb() * 255
        <rect x={swatch} width="1" height="1" fill="rgb({color.r} {color.g} {color.b})"/>
      }
    </svg>
    <p class="scale"><span>{low}</span><span>{middle}</span><span>{high}</span></p>
  </section>
}
