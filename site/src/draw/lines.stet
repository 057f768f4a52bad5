// Lines with round ends. Everything that's small and thin is drawn with these.
import gpu
import graphics { RenderPass }
import shading { Quad, Rgba, Vec2 }
import ../rules/grid { distance_to_line }
import ./sky { Sky }

pub data Line { from: Vec2, to: Vec2, radius: F32, color: Rgba }

pub fn line(from: Vec2, to: Vec2, radius: F32, color: Rgba) -> Line {
  Line { from, to, radius, color }
}

pub fn dot(at: Vec2, radius: F32, color: Rgba) -> Line { line(at, at + 0.001, radius, color) }

pub fn draw(edit pass: RenderPass, lines: [Line], sky: Sky) {
  pass.draw_quads(
    gpu.Buffer.of(lines),
    :alpha,
    segment => Quad.stroke(segment.from, segment.to, segment.radius + sky.pixel),
    (pixel, segment) => {
      coverage = sky.coverage(
        distance_to_line(pixel.position_2d(), segment.from, segment.to) - segment.radius
      )
      segment.color.rgb().with_alpha(segment.color.a * coverage)
    },
  )
}
