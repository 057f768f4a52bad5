// The ring that shows where a tool works. Round the reeds' ring, dots mark where they'd live.
import gpu
import graphics { RenderPass }
import shading { Quad, Rgba, Vec2, abs, fract, rgb, smoothstep }
import ./fields { Fields }
import ./sky { Sky }

pub data Cursor { at: Vec2, radius: F32, shows_habitat: Bool, is_on_chart: Bool }

const habitat_radius = 26.0

pub fn Cursor.draw(self, edit pass: RenderPass, fields: Fields, sky: Sky) {
  pass.draw_quads(
    gpu.Buffer.of([self]),
    :alpha,
    cursor => Quad.square(cursor.at, habitat_radius),
    (pixel, cursor) => cursor.color_at(pixel.position_2d(), fields, sky),
  )
}

fn Cursor.color_at(self, at: Vec2, fields: Fields, sky: Sky) -> Rgba? {
  distance = (at - @at).length()
  outside = abs(distance - @radius) - max(sky.pixel, 0.08)
  ring = sky.coverage(outside)

  // A chart has pale cells, on which the ring needs a dark edge.
  edge = if @is_on_chart { sky.coverage(outside - sky.pixel * 1.2) } else { 0 }
  if edge > 0 { return (rgb(1, 0.97, 0.85) * ring).with_alpha(edge * 0.9) }
  if ring > 0 { return rgb(1, 0.97, 0.85).with_alpha(ring * 0.9) }

  bed = fields.bed(at)
  if not @shows_habitat or bed.habitable < 0.5 or bed.reeds > 0.1 { return none }
  dot = sky.coverage(((at / 1.5).map(fract) - 0.5).length() * 1.5 - 0.24)
  rgb(0.06, 0.4, 0.03).with_alpha(dot * smoothstep(habitat_radius, 8, distance) * 0.7)
}
