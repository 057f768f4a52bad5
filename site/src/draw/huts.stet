// Thatched huts on stilts, and the market's stalls. Each is painted in layers, from back to front.
import gpu
import graphics { RenderPass }
import shading { Quad, Rgb, Rgba, Vec2, abs, black, fract, noise, rgb, smoothstep, step, vec2 }
import ../report { Home }
import ../rules/bay
import ./sky { Sky }

// A stall has a striped awning in place of thatch. `damage` runs from 0 to 1, which is a ruin.
data Hut { at: Vec2, roof: Rgb, damage: F32 = 0, is_stall: Bool = false }

const thatch = rgb(0.78, 0.5, 0.17)
const timber = rgb(0.07, 0.035, 0.02)
const planks = rgb(0.36, 0.15, 0.06)
const lamplight = rgb(1.4, 0.75, 0.2)

pub fn draw(edit pass: RenderPass, homes: [Home], sky: Sky) {
  var huts =
    homes.map(home => Hut { at: home.at, roof: thatch, damage: 1 - F32(home.soundness) / 100 })
  huts.push(Hut { at: bay.market + vec2(-6, 2), roof: rgb(0.05, 0.16, 0.6), is_stall: true })
  huts.push(Hut { at: bay.market + vec2(6, 2), roof: rgb(0.9, 0.45, 0.03), is_stall: true })
  huts.push(Hut { at: bay.market + vec2(0, 4), roof: rgb(0.75, 0.06, 0.04), is_stall: true })
  pass.draw_quads(
    gpu.Buffer.of(huts),
    :premultiplied,
    hut => Quad.square(hut.at, 9),
    (pixel, hut) => hut.color_at(pixel.position_2d() - hut.at, sky),
  )
}

fn Hut.color_at(self, at: Vec2, sky: Sky) -> Rgba {
  lamp = if @damage < 1 { sky.night } else { 0 }
  shadow = smoothstep(0.8, -0.6, box(at - vec2(0.9, 2.6), 2.6, 0.8)) * 0.45
  glow = smoothstep(9, 0, (at - vec2(0, 1)).length()).powi(3) * lamp * 0.3
  var color = (lamplight * glow).with_alpha(shadow)

  stilts = box(vec2(abs(abs(at.x) - 1.55) - 0.78, at.y - 2.3), 0.15, 1)
  color = paint(color, timber, stilts, sky)
  color =
    paint(color, planks * (0.8 + 0.3 * fract(at.x * 1.8)), box(at - vec2(0, 0.3), 2, 1.1), sky)
  color = paint(color, planks * 1.6, box(at - vec2(0, 1.55), 3, 0.22), sky)

  doorway = box(at - vec2(0, 0.7), if @is_stall { 1.6 } else { 0.45 }, 0.62)
  color = color.mix(timber.mix(lamplight, lamp).opaque(), sky.coverage(doorway))

  roof = max(box(at + vec2(0, 1.6), 4, 1.35), (abs(at.x) - 3.2 - at.y * 0.62) * 0.85)
  holes = @damage * 0.85 - 0.1 - noise(at * 0.9 + @at)
  color = paint(color, timber * (1 + step(0.7, fract(at.x * 1.3)) * 2), roof - 0.16, sky)
  paint(color, @roof_color(at), max(roof, holes * 2), sky)
}

fn Hut.roof_color(self, at: Vec2) -> Rgb {
  // Straws and stripes spread out from the ridge to the eaves.
  across = at.x / max(3.2 + at.y * 0.62, 0.1)
  sunlit = 0.9 - across * 0.25
  if @is_stall {
    return @roof.mix(rgb(0.95, 0.9, 0.78), step(0.5, fract(across * 2.25 + 0.25))) * sunlit
  }

  straws = noise(vec2(across * 13, at.y * 1.2) + @at)
  @roof * (sunlit * (0.62 + straws * 0.35 + fract(at.y * 1.1 + 0.27) * 0.3))
}

fn paint(under: Rgba, color: Rgb, distance: F32, sky: Sky) -> Rgba {
  under.mix((color * sky.light).opaque(), sky.coverage(distance))
}

// The distance to a rectangle that's centered on the origin.
fn box(at: Vec2, half_width: F32, half_height: F32) -> F32 {
  max(abs(at.x) - half_width, abs(at.y) - half_height)
}
