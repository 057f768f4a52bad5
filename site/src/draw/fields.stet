// The flat as shaders see it: two small textures, which can be read smoothly between the cells.
import gpu
import graphics { Frame, Texture }
import shading { Rgba, Vec2, floor, noise, rgba, smoothstep, transparent, vec2 }
import ../rules/bay
import ../survey

pub data Bed { ground: F32, depth: F32, reeds: F32, habitable: F32 }
pub data Flow { velocity: Vec2, muddiness: F32, exposure: F32 }

pub type Fields { beds: Texture, flows: Texture }

pub fn Fields.new(edit frame: Frame, surveyed: [F32]) -> Fields {
  numbers = gpu.Buffer.of(surveyed)
  beds = texture_of(edit frame, numbers, 0)
  Fields { beds, flows: texture_of(edit frame, numbers, 4) }
}

fn texture_of(edit frame: Frame, numbers: gpu.Buffer<F32>, offset: u8) -> Texture {
  frame.render_to_texture(bay.grid.columns, bay.grid.rows, transparent, (edit pass) => {
    pass.fill_with_alpha(:replace, pixel => {
      first = bay.grid.cell(pixel.column(), pixel.row()) * survey.numbers_per_cell + offset
      all = numbers.items()
      rgba(all[first], all[first + 1], all[first + 2], all[first + 3])
    })
  })
}

// A texture's edge goes on forever, so beyond the map this bends what would be a straight coast.
fn uv_of(at: Vec2) -> Vec2 {
  beyond = smoothstep(0, 14, max(-at.x, at.x - bay.size.x))
  vec2(at.x, at.y + beyond * (noise(vec2(at.x / 13, 0.5)) - 0.3) * 12) / bay.size
}

pub fn Fields.bed(self, at: Vec2) -> Bed { bed_of(@beds.sample(uv_of(at))) }

// The average of four readings, which rounds off the corners of the cells.
pub fn Fields.smooth_bed(self, at: Vec2) -> Bed {
  (uv, a, b) = (uv_of(at), vec2(0.4, 0.15) / bay.size, vec2(-0.15, 0.4) / bay.size)
  sum = @beds.sample(uv + a) + @beds.sample(uv - a) + @beds.sample(uv + b) + @beds.sample(uv - b)
  bed_of(sum / 4)
}

fn bed_of(texel: Rgba) -> Bed {
  Bed { ground: texel.r, depth: texel.g, reeds: texel.b, habitable: texel.a }
}

pub fn Fields.flow(self, at: Vec2) -> Flow {
  texel = @flows.sample(uv_of(vec2(at.x, min(at.y, bay.size.y - 2))))
  offshore = smoothstep(-14, -2, at.y - bay.size.y)
  open = texel.mix(rgba(0, 0, 0.05, 1), offshore)
  Flow { velocity: open.rg(), muddiness: open.b, exposure: open.a }
}
