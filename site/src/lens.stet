// Which part of the town the canvas shows. Places on the canvas are in CSS pixels.
import shading { Camera2d, Vec2, vec2 }
import extra/gestures { Motion }
import extra/zoomable/zoom { Extent, Zoom }
import ./town/plan

// The picture is the town and some countryside, with more to the south for the toolbar to cover.
const picture_corner = vec2(-48, -66)
const picture = plan.size + vec2(96, 176)

pub const closest_zoom = 6.0

// A canvas that's narrower than this is a phone's.
const narrow = 600.0

pub data Lens { width: F64 = 1.0, height: F64 = 1.0, zoom: Zoom = Zoom.new() }

// At a zoom of 1, the whole picture just fits.
fn Lens.extents(self) -> (Extent, Extent) {
  scale = min(@width / F64(picture.x), @height / F64(picture.y))
  (Extent.new(@width, F64(picture.x) * scale), Extent.new(@height, F64(picture.y) * scale))
}

pub fn Lens.ground_at(self, x: F64, y: F64) -> Vec2 {
  (across, down) = @extents()
  share = vec2(
    F32(zoom.point_at(x, @zoom.x, @zoom.scale, across)),
    F32(zoom.point_at(y, @zoom.y, @zoom.scale, down)),
  )
  picture_corner + share.times(picture)
}

pub fn Lens.camera(self) -> Camera2d {
  top_left = @ground_at(0.0, 0.0)
  Camera2d { top_left, size: @ground_at(@width, @height) - top_left }
}

pub fn Lens.on_canvas(self, ground: Vec2) -> (F64, F64) {
  share = (ground - @camera().top_left).over(@camera().size)
  (F64(share.x) * @width, F64(share.y) * @height)
}

pub fn Lens.follow(edit self, motion: Motion) {
  (across, down) = @extents()
  @zoom.follow(motion, across, down, closest_zoom)
}

pub fn Lens.zoom_by(edit self, scale: F64) {
  @follow(Motion { x: @width / 2.0, y: @height / 2.0, scale })
}

// Moves the picture just enough to bring a point of the ground clear of the edges and the toolbar.
pub fn Lens.bring_into_view(edit self, ground: Vec2) {
  (x, y) = @on_canvas(ground)
  margin = min(80.0, min(@width, @height) / 2.0)
  (to_x, to_y) = (x.clamp(margin, @width - margin), y.clamp(margin, @height - margin))
  @follow(Motion { x: to_x, y: to_y, dx: to_x - x, dy: to_y - y })
}

// The whole town would be too small on a phone, so a narrow canvas starts out filled by its middle.
pub fn Lens.resize(edit self, width: F64, height: F64) {
  is_first_size = @width <= 1.0
  (@width, @height) = (max(width, 1.0), max(height, 1.0))
  if is_first_size and width < narrow { @zoom_by(@height / @extents().1.picture) }
}
