// Which part of the map the window shows.
import page { Rect }
import shading { Camera2d, Vec2, vec2 }
import extra/gestures { Motion }
import extra/zoomable/zoom { Extent, Zoom, drawn_at, point_at }
import ./rules/bay

pub const most_zoom = 6.0

// The window's size is in CSS pixels.
pub data Viewport { width: F64 = 1.0, height: F64 = 1.0, zoom: Zoom = Zoom.new() }

// When it isn't zoomed in, the whole bay just fits.
fn Viewport.extents(self) -> (Extent, Extent) {
  (columns, rows) = (F64(bay.grid.columns), F64(bay.grid.rows))
  cell = min(@width / columns, @height / rows)
  (Extent.new(@width, columns * cell), Extent.new(@height, rows * cell))
}

pub fn Viewport.follow(edit self, motion: Motion) {
  (across, down) = @extents()
  @zoom.follow(motion, across, down, most_zoom)
}

// The place on the map that's under a pixel of the window.
pub fn Viewport.place_at(self, x: F64, y: F64) -> Vec2 {
  (across, down) = @extents()
  (u, v) = (point_at(x, @zoom.x, @zoom.scale, across), point_at(y, @zoom.y, @zoom.scale, down))
  vec2(F32(u), F32(v)) * bay.size
}

pub fn Viewport.pixel_of(self, place: Vec2) -> (F64, F64) {
  (across, down) = @extents()
  uv = (place / bay.size).to_f64()
  (drawn_at(uv.x, @zoom.x, @zoom.scale, across), drawn_at(uv.y, @zoom.y, @zoom.scale, down))
}

// In pixels. A small house counts as a fingertip's worth.
fn Viewport.house_radius(self) -> F64 { max(4.0 * @width / F64(@camera().size.x), 16.0) }

pub fn Viewport.house_box(self, at: Vec2) -> Rect {
  (x, y) = @pixel_of(at)
  radius = @house_radius()
  Rect { x: x - radius, y: y - radius, width: 2.0 * radius, height: 2.0 * radius }
}

pub fn Viewport.house_at(self, x: F64, y: F64) -> Int? {
  bay.sites.find_where(site => {
    (house_x, house_y) = @pixel_of(site.at)
    (x - house_x).hypot(y - house_y) <= @house_radius()
  })
}

pub fn Viewport.camera(self) -> Camera2d {
  top_left = @place_at(0.0, 0.0)
  Camera2d { top_left, size: @place_at(@width, @height) - top_left }
}

pub fn Viewport.in_view_or_middle(self, place: Vec2?) -> Vec2 {
  if place is some(at) {
    (x, y) = @pixel_of(at)
    if -1.0 < x < @width + 1.0 and -1.0 < y < @height + 1.0 { return at }
  }

  @place_at(@width / 2.0, @height / 2.0)
}

// What would bring a place into the middle half of the window, which is clear of the panels.
pub fn Viewport.motion_to_show(self, place: Vec2) -> Motion {
  (from_x, from_y) = @pixel_of(place)
  (x, y) =
    (from_x.clamp(@width * 0.25, @width * 0.75), from_y.clamp(@height * 0.25, @height * 0.75))
  Motion { x, y, dx: x - from_x, dy: y - from_y }
}
