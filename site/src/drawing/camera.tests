import extra/zoomable/zoom { Extent, drawn_at }
import ../rules/helpers { Seed }
import ./chart { Chart, card_area }

// Whether a stretch of the drawing, measured from its middle, is all in the box or too large to be.
fn is_shown(from: F64, length: Int, fit: F64, extent: Extent, middle: F64, scale: F64) -> Bool {
  start = drawn_at(0.5 + from * fit / extent.picture, middle, scale, extent)
  size = F64(length) * fit * scale
  size > extent.frame or (-0.01 < start and start + size < extent.frame + 0.01)
}

test "from any view, each card and crown that fits comes wholly into sight, at the same zoom" (
  seed: Seed,
  size: (u8, u8),
  start: (u8, u8, u8),
) {
  drawing = Chart(seed.family())
  frame = drawing.frame
  (width, height) = (200.0 + 5.0 * F64(size.0), 200.0 + 3.0 * F64(size.1))
  viewport = Viewport { frame, width, height }
  (across, down) = (Extent(width, width), Extent(height, F64(frame.height) * viewport.fit()))
  areas = drawing.cards.values().flat_map(card => [card_area(card), drawing.crown_area(card.id)])
  var view = Zoom.new(1.0 + F64(start.0) / 20.0, F64(start.1) / 255.0, F64(start.2) / 255.0)
  scale = view.scale
  for area in areas + [drawing.crown_area(none)] {
    view = viewport.bring_into_sight(view, area)
    left = F64(area.left - frame.left) - F64(frame.width) / 2.0
    top = F64(area.top - frame.top) - F64(frame.height) / 2.0
    expect view.scale == scale
    expect is_shown(left, area.width, viewport.fit(), across, view.x, scale)
    expect is_shown(top, area.height, viewport.fit(), down, view.y, scale)
  }
}
