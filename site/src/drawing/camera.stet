// Decides what part of the tree to show when the whole of it would be too small to read.
import extra/zoomable { Zoom }
import extra/zoomable/zoom { Extent }
import ./chart { Frame }

// These are sizes on the screen, where 1 is a pixel for each unit of the drawing.
const too_small = 0.55
const readable = 0.8

// A Zoom holds no larger scale than this.
const largest_scale = 1000.0

// However large a picture is, it can be zoomed in on until about one card fills the box.
pub fn closest_zoom(picture: Frame) -> F64 {
  (F64(max(picture.width, picture.height)) / 100.0).clamp(24.0, largest_scale)
}

// A drawing, in a box of this many pixels.
pub data Viewport { frame: Frame, width: F64, height: F64 }

fn Viewport.fit(self) -> F64 {
  min(@width / F64(@frame.width), @height / F64(@frame.height))
}

pub fn Viewport.opening_zoom(self) -> Zoom {
  Zoom.new(scale: if @fit() < too_small { readable / @fit() } else { 1.0 })
}

// Centers the view on `area`, unless all of it is comfortably in sight already.
pub fn Viewport.bring_into_sight(self, zoom: Zoom, area: Frame) -> Zoom {
  // A Zoom's x and y are shares of the picture, which is as wide as the box, and as tall as the
  // drawing.
  across = Extent(@width, @width)
  down = Extent(@height, F64(@frame.height) * @fit())
  x = Span.of(area.left - @frame.left, area.width, @frame.width, @fit(), across)
  y = Span.of(area.top - @frame.top, area.height, @frame.height, @fit(), down)
  if x.is_in_sight(zoom.x, zoom.scale) and y.is_in_sight(zoom.y, zoom.scale) { return zoom }

  Zoom.new(zoom.scale, x.centered(zoom.scale), y.centered(zoom.scale))
}

// One direction of an area, in shares of the picture.
type Span { middle: F64, length: F64, extent: Extent }

fn Span.of(start: Int, length: Int, whole: Int, fit: F64, extent: Extent) -> Span {
  unit = fit / extent.picture
  middle = 0.5 + (F64(start) + F64(length - whole) / 2.0) * unit
  Span { middle, length: F64(length) * unit, extent }
}

// How much of the picture the box has room for.
fn Span.room(self, scale: F64) -> F64 { @extent.frame / (@extent.picture * scale) }

fn Span.is_in_sight(self, view: F64, scale: F64) -> Bool {
  (@middle - view).abs() + @length / 2.0 < 0.4 * @room(scale)
}

// The view stops at the picture's edges.
fn Span.centered(self, scale: F64) -> F64 {
  edge = min(@room(scale) / 2.0, 0.5)
  @middle.clamp(edge, 1.0 - edge)
}
