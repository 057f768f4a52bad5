// The names on the map. Each house's has the time in the last tide that it could reach the market.
import shading { Vec2, vec2 }
import ../report { Home }
import ../rules/bay
import ../rules/upkeep { Standing }
import ../viewing
import ./wording { hours }

table describe(standing: Standing) -> Str {
  :thriving  => "thriving"
  :shoaled   => "needs a creek"
  :exposed   => "needs shelter"
  :abandoned => "abandoned"
}

fn condition(home: Home) -> Text {
  damage = if 0 < home.soundness < 80 { " · {home.soundness}% sound" } else { "" }
  "{describe(home.standing)}{damage}"
}

pub view Labels(homes: List<Home>) {
  for home in homes {
    <Label at={home.at + vec2(0, 6.2)}>
      "{home.name} "<b>{hours(home.quarters())}</b>
      <small class={home.standing.name}>{condition(home)}</small>
    </Label>
  }
  <Label at={bay.market + vec2(-14.5, 0.5)}>"Market"</Label>
}

view Label(at: Vec2, children: view()) {
  (x, y) = viewing.window.pixel_of(at)

  <p class="label" style.left="{x}px" style.top="{y}px">children()</p>
}
