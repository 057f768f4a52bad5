// Lines with round ends. Everything that's small and thin is drawn with these.
import gpu
import graphics { RenderPass }
import shading { Quad, Rgba, Vec2 }
import ../rules/grid { distance_to_line }
import ./sky { Sky }

pub data Mark { from: Vec2, to: Vec2, radius: F32, color: Rgba }

pub fn line(from: Vec2, to: Vec2, radius: F32, color: Rgba) -> Mark {
  Mark { from, to, radius, color }
}

pub fn dot(at: Vec2, radius: F32, color: Rgba) -> Mark { line(at, at + 0.001, radius, color) }

pub fn draw(edit pass: RenderPass, marks: [Mark], sky: Sky) {
  pass.draw_quads(
    gpu.Buffer.of(marks),
    :alpha,
    mark => Quad.stroke(mark.from, mark.to, mark.radius + sky.pixel),
    (pixel, mark) => {
      coverage =
        sky.coverage(distance_to_line(pixel.position_2d(), mark.from, mark.to) - mark.radius)
      mark.color.rgb().with_alpha(mark.color.a * coverage)
    },
  )
}
