// Decides what part of the tree to show when the whole of it would be too small to read.
import extra/zoomable { Zoom }
import extra/zoomable/zoom { Extent }
import ./chart { Frame }

// These are sizes on the screen, where 1 is a pixel for each unit of the drawing.
const too_small = 0.55
const readable = 0.8

// A Zoom holds no larger scale than this, which isn't enough to read the widest drawings. So a
// close look at one that's wider than `strip_width` is a zoom on just a strip of it.
const largest_scale = 1000.0
pub const strip_width = 100_000

// What's in sight. `strip` is the x that the strip was cut around, if there is one.
pub data Shot { zoom: Zoom = Zoom.new(), strip: Int? = none }

// The part of the drawing that's zoomed.
pub fn Shot.picture(self, whole: Frame) -> Frame {
  middle = @strip else return whole
  width = min(whole.width, strip_width)
  left = (middle - width / 2).clamp(whole.left, whole.left + whole.width - width)
  Frame { ..whole, left, width }
}

// However large a picture is, it can be zoomed in on until about one card fills the box.
pub fn closest_zoom(picture: Frame) -> F64 {
  (F64(max(picture.width, picture.height)) / 100.0).clamp(24.0, largest_scale)
}

// A drawing, in a box of this many pixels.
pub data Viewport { frame: Frame, width: F64, height: F64 }

fn Viewport.fit(self) -> F64 {
  min(@width / F64(@frame.width), @height / F64(@frame.height))
}

fn Viewport.cut_to(self, shot: Shot) -> Viewport {
  Viewport { ..self, frame: shot.picture(@frame) }
}

// A house opens whole if it can be read that way, and otherwise on its crown.
pub fn Viewport.opening_shot(self, crown: Frame) -> Shot {
  strip = if @frame.width > strip_width { some(crown.middle()) } else { none }
  fit = @cut_to(Shot { strip }).fit()
  zoom = Zoom.new(scale: if fit < too_small { readable / fit } else { 1.0 })
  @bring_into(:inner_box, Shot { zoom, strip }, crown)
}

// A part of the box, as a share of its width and height around its middle.
pub table Zone | share: F64 {
  whole_box    | 1.0
  inner_box    | 0.8  // This is comfortably clear of the edges.
}

// Centers the view on `area`, unless all of it is in `zone` already.
pub fn Viewport.bring_into(self, zone: Zone, shot: Shot, area: Frame) -> Shot {
  if @shows(shot, area, zone) { shot } else { @centered_on(shot, area) }
}

// Whether the middle of `area` is in the box. A sliver at the edge doesn't count.
pub fn Viewport.shows_middle(self, shot: Shot, area: Frame) -> Bool {
  @shows(shot, Frame { left: area.middle(), top: area.top + area.height / 2, width: 0, height: 0 })
}

// Whether all of `area` is in `zone`.
fn Viewport.shows(self, shot: Shot, area: Frame, zone: Zone = :whole_box) -> Bool {
  Shot { zoom, .. } = shot
  (x, y) = @cut_to(shot).spans(area)
  x.is_in_sight(zoom.x, zoom.scale, zone.share) and y.is_in_sight(zoom.y, zoom.scale, zone.share)
}

fn Viewport.centered_on(self, shot: Shot, area: Frame) -> Shot {
  (scale, strip) = (shot.zoom.scale, shot.strip.map(_ => area.middle()))
  (x, y) = @cut_to(Shot { strip }).spans(area)
  Shot { zoom: Zoom.new(scale, x.centered(scale), y.centered(scale)), strip }
}

// Shows the same thing from a new strip, once she has zoomed far in on the whole drawing or moved
// far along the last strip. Zooming all the way out goes back to the whole.
pub fn Viewport.recut(self, shot: Shot) -> Shot {
  Shot { zoom, strip } = shot
  if zoom.scale == 1.0 { return Shot {} }

  before = @cut_to(shot)
  middle = F64(before.frame.middle()) + (zoom.x - 0.5) * @width / before.fit()
  has_room = match strip {
    some(x) => (middle - F64(x)).abs() < F64(strip_width) / 8.0
    none => zoom.scale < largest_scale / 10.0
  }

  if has_room { return shot }

  cut = Shot { strip: middle.to_int() else panic("a Zoom is never NaN") }
  after = @cut_to(cut)
  x = 0.5 + (middle - F64(after.frame.middle())) * after.fit() / @width
  Shot { ..cut, zoom: Zoom.new(zoom.scale * (before.fit() / after.fit()), x, zoom.y) }
}

// A Zoom's x and y are shares of the picture, which is as wide as the box, and as tall as the
// drawing.
fn Viewport.spans(self, area: Frame) -> (Span, Span) {
  across = Extent(@width, @width)
  down = Extent(@height, F64(@frame.height) * @fit())
  x = Span.of(area.left - @frame.left, area.width, @frame.width, @fit(), across)
  y = Span.of(area.top - @frame.top, area.height, @frame.height, @fit(), down)
  (x, y)
}

// One direction of an area, in shares of the picture.
type Span { middle: F64, length: F64, extent: Extent }

fn Span.of(start: Int, length: Int, whole: Int, fit: F64, extent: Extent) -> Span {
  unit = fit / extent.picture
  middle = 0.5 + (F64(start) + F64(length - whole) / 2.0) * unit
  Span { middle, length: F64(length) * unit, extent }
}

// How much of the picture the box has room for.
fn Span.room(self, scale: F64) -> F64 { @extent.frame / (@extent.picture * scale) }

fn Span.is_in_sight(self, view: F64, scale: F64, share: F64) -> Bool {
  (@middle - view).abs() + @length / 2.0 < share / 2.0 * @room(scale)
}

// The view stops at the picture's edges.
fn Span.centered(self, scale: F64) -> F64 {
  edge = min(@room(scale) / 2.0, 0.5)
  @middle.clamp(edge, 1.0 - edge)
}
