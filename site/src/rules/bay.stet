// The lie of the land at the start: a muddy bay between wooded shores, open to the sea in the
// south.
import shading { Vec2, fract, mix, noise, random, smoothstep, vec2 }
import ./flat { Flat }
import ./grid as grids { Grid }
import ./village { Site }

pub const grid = Grid { columns: 192, rows: 120 }
pub const size = vec2(F32(grid.columns), F32(grid.rows))

pub const market = vec2(78, 110)

pub const sites: List<Site> = [
  Site { name: "Heron", at: vec2(42, 60) },
  Site { name: "Bittern", at: vec2(62, 30) },
  Site { name: "Curlew", at: vec2(71, 68) },
  Site { name: "Teal", at: vec2(94, 44) },
  Site { name: "Avocet", at: vec2(119, 71) },
  Site { name: "Snipe", at: vec2(128, 36) },
  Site { name: "Egret", at: vec2(147, 60) },
]

const land_height = 3.5

// Each seed gives a different bay, with a fringe of wild reeds and a few clumps further out.
pub fn new(seed: Int, now: Int) -> Flat {
  shift = vec2(random(seed), random(seed +% 7919)) * 2000
  var flat = Flat(grid, List.filled_by(grid.size(), k => height(grid.center(k), shift)), now)
  for cell in 0..grid.size() {
    if has_wild_reeds(grid.center(cell), shift) { flat.plant(cell, 800) }
  }

  flat
}

// This is 0 at the middle of the bay, and about 1 along its shores.
fn remoteness(at: Vec2) -> F32 {
  (across, inland) = ((at.x - size.x / 2).abs() / 93, max(72 - at.y, 0) / 69)
  (across.powi(3) + inland.powi(3)).pow(1.0 / 3.0)
}

fn height(at: Vec2, shift: Vec2) -> F32 {
  spot = at + shift
  seaward = at.y + (noise(vec2(spot.x / 25, 3)) - 0.5) * 14
  bumps = noise(spot / 19) * 0.3 + noise(spot / 7) * 0.14 + noise(spot / 3) * 0.06 - 0.25
  mud = 0.4 - seaward * 0.004 - 1.9 * smoothstep(88, 122, seaward) + bumps - swale(at, shift)

  coves = noise(spot / 17) * 0.11 + noise(spot / 6) * 0.03
  land = smoothstep(0.95, 1.06, remoteness(at) + coves) * smoothstep(108, 88, seaward)
  mix(mud, land_height, land)
}

// The depth of the shallow, winding hollows along which the first ebbs drain.
fn swale(at: Vec2, shift: Vec2) -> F32 {
  across = at.x + noise((at + shift) / vec2(34, 17)) * 30
  smoothstep(0.13, 0, (fract(across / 37) - 0.5).abs()) * smoothstep(10, 50, at.y) * 0.4
}

fn has_wild_reeds(at: Vec2, shift: Vec2) -> Bool {
  clumps = noise((at - shift).rotate(vec2(0.2, 0.15)))
  at.y < 88 and clumps > 0.87 - 0.33 * smoothstep(0.4, 0.8, remoteness(at))
}
