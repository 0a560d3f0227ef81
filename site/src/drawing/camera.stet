// Decides what part of the tree to show when the whole of it would be too small to read.
import extra/zoomable { Zoom }
import ./chart { Frame }

pub const closest_zoom = 24.0

// These are sizes on the screen, where 1 is a pixel for each unit of the drawing.
const too_small = 0.55
const readable = 0.8

// A drawing, in a box of this many pixels.
pub data Viewport { frame: Frame, width: F64, height: F64 }

fn Viewport.fit(self) -> F64 {
  min(@width / F64(@frame.width), @height / F64(@frame.height))
}

pub fn Viewport.opening_zoom(self) -> Zoom {
  Zoom.new(scale: if @fit() < too_small { min(readable / @fit(), closest_zoom) } else { 1.0 })
}

// Centers the view on `spot`, unless that's comfortably in sight already.
pub fn Viewport.bring_into_sight(self, zoom: Zoom, spot: (Int, Int)) -> Zoom {
  x = 0.5 + F64(spot.0 - @frame.left - @frame.width / 2) * @fit() / @width
  y = 0.5 + F64(spot.1 - @frame.top - @frame.height / 2) * @fit() / @height
  is_in_sight = max((x - zoom.x).abs(), (y - zoom.y).abs()) * zoom.scale < 0.35
  if is_in_sight { return zoom }

  // The view stops at the drawing's edges.
  edge = min(0.5 / zoom.scale, 0.5)
  Zoom.new(zoom.scale, x.clamp(edge, 1.0 - edge), y.clamp(edge, 1.0 - edge))
}
