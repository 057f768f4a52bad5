// A tuft of reeds for each cell, and the woods round the bay. Each looks at the ground under it to
// see whether it's there at all.
import gpu
import graphics { RenderPass }
import shading { Quad, Rgba, Vec2, abs, fract, noise, random, rgb, sin, smoothstep, vec2 }
import ../rules/bay
import ./fields { Fields }
import ./sky { Sky }

// `luck` is a random number from 0 to 1, which makes each plant a little different.
data Spot { at: Vec2, luck: F32 }

pub type Plants { tufts: gpu.Buffer<Spot>, trees: gpu.Buffer<Spot> }

pub fn Plants.new() -> Plants {
  Plants {
    tufts: scatter(Vec2.zero(), bay.grid.columns, bay.grid.rows, 1),
    // The woods reach far enough past the map to fill a very wide or a very tall window.
    trees: scatter(vec2(-70, -170), 92, 76, 3.6),
  }
}

// The spots come in rows from the north, so that nearer plants are drawn over farther ones.
fn scatter(corner: Vec2, columns: Int, rows: Int, spacing: F32) -> gpu.Buffer<Spot> {
  gpu.Buffer.of(List.filled_by(columns * rows, k => {
    place = vec2(F32(k % columns) + random(3 * k), F32(k / columns) + random(3 * k + 1))
    Spot { at: corner + place * spacing, luck: random(3 * k + 2) }
  }))
}

pub fn Plants.draw(self, edit pass: RenderPass, fields: Fields, sky: Sky) {
  pass.draw_quads(
    @tufts,
    :alpha,
    spot => tuft_quad(spot, fields, sky),
    (pixel, spot) => tuft_color(pixel.uv, spot, fields, sky),
  )
  pass.draw_quads(
    @trees,
    :alpha,
    spot => Quad.square(
      spot.at,
      if is_wooded(spot, fields) { crown_radius(spot) * 1.6 } else { 0 },
    ),
    (pixel, spot) => tree_color(pixel.position_2d(), spot, sky),
  )
}

// Gusts run across the marsh, bending the reeds and showing their paler sides.
fn gust(at: Vec2, sky: Sky) -> F32 { noise(at * 0.09 + vec2(-0.5, 0.4) * sky.time) }

fn tuft_quad(spot: Spot, fields: Fields, sky: Sky) -> Quad {
  bed = fields.bed(spot.at)
  if bed.reeds < 0.08 + spot.luck * 0.45 { return Quad.square(spot.at, 0) }

  // The tide hides the lower part of each stem.
  above_water = 1 - smoothstep(0.2, 1.6, bed.depth) * 0.4
  height = (0.4 + bed.reeds * 0.45) * (0.8 + spot.luck * 0.4) * above_water
  lean = gust(spot.at, sky) * 0.7 - 0.2 + sin(sky.time * 2.5 + spot.luck * 40) * 0.05
  up = vec2(lean, -1) * height
  Quad { center: spot.at + vec2(0, 0.6) + up, across: vec2(0.7, 0), down: up * -1 }
}

fn tuft_color(uv: Vec2, spot: Spot, fields: Fields, sky: Sky) -> Rgba {
  // Five blades fan out from the root, and taper to tips of different heights.
  (across, up) = (uv.x * 2 - 1, 1 - uv.y)
  var distance: F32 = 1
  for blade in 0..5 {
    tip = 0.6 + 0.4 * fract(spot.luck * 17 + F32(blade) * 0.38)
    middle = (F32(blade) - 2) * (0.16 + up * 0.28)
    distance = min(distance, max(abs(across - middle) - 0.17 * (1.1 - up / tip), (up - tip) * 2))
  }

  ripeness = smoothstep(0.6, 1, fields.bed(spot.at).reeds) * noise(spot.at.rotate(vec2(0.13, 0.08)))
  tips = rgb(0.17, 0.44, 0.07).mix(rgb(0.68, 0.56, 0.16), ripeness * (0.6 + spot.luck * 0.4))
  color =
    rgb(0.045, 0.13, 0.03).mix(tips, smoothstep(0, 0.75, up)) * (0.8 + gust(spot.at, sky) * 0.45)
  (color * sky.light).with_alpha(sky.coverage(distance) * smoothstep(0, 0.15, up))
}

fn is_wooded(spot: Spot, fields: Fields) -> Bool {
  fields.bed(spot.at).ground > 3.3 and noise(spot.at * 0.07) + spot.luck * 0.4 > 0.42
}

fn crown_radius(spot: Spot) -> F32 { 1.7 + spot.luck * 1.3 }

fn tree_color(at: Vec2, spot: Spot, sky: Sky) -> Rgba {
  (offset, radius) = (at - spot.at, crown_radius(spot))
  leaves = noise(at.rotate(vec2(1.1, 0.7)) + spot.luck * 50)
  crown = sky.coverage(offset.length() - radius + leaves * 0.7)
  shadow = smoothstep(radius * 1.1, radius * 0.6, (offset - vec2(0.7, 0.8)).length()) * 0.5

  sunlit = smoothstep(0.9, -1.1, (offset.x + offset.y) / radius * 0.7 + leaves * 0.7 - 0.35)
  top = rgb(0.06, 0.2, 0.08).mix(rgb(0.17, 0.27, 0.06), fract(spot.luck * 23))
  color = rgb(0.012, 0.055, 0.04).mix(top, sunlit) * crown
  (color * sky.light).with_alpha(max(crown, shadow))
}
