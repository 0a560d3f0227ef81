import extra/zoomable/zoom { Extent, drawn_at }
import ../rules/helpers { Seed }
import ./chart { Chart, card_area }

// Whether a stretch of the drawing, measured from its middle, is all in the box or too large to be.
fn is_shown(from: F64, length: Int, fit: F64, extent: Extent, middle: F64, scale: F64) -> Bool {
  start = drawn_at(0.5 + from * fit / extent.picture, middle, scale, extent)
  size = F64(length) * fit * scale
  size > extent.frame or (-0.01 < start and start + size < extent.frame + 0.01)
}

fn shows(viewport: Viewport, view: Zoom, area: Frame) -> Bool {
  Viewport { frame, width, height } = viewport
  (across, down) = (Extent(width, width), Extent(height, F64(frame.height) * viewport.fit()))
  left = F64(area.left - frame.left) - F64(frame.width) / 2.0
  top = F64(area.top - frame.top) - F64(frame.height) / 2.0
  is_shown(left, area.width, viewport.fit(), across, view.x, view.scale)
    and is_shown(top, area.height, viewport.fit(), down, view.y, view.scale)
}

test "from any view, each card and crown that fits comes wholly into sight, at the same zoom" (
  seed: Seed,
  size: (u8, u8),
  start: (u8, u8, u8),
) {
  drawing = Chart(seed.family())
  frame = drawing.frame
  (width, height) = (200.0 + 5.0 * F64(size.0), 200.0 + 3.0 * F64(size.1))
  viewport = Viewport { frame, width, height }
  areas = drawing.cards.values().flat_map(card => [card_area(card), drawing.crown_area(card.id)])
  var view = Zoom.new(1.0 + F64(start.0) / 20.0, F64(start.1) / 255.0, F64(start.2) / 255.0)
  scale = view.scale
  for area in areas + [drawing.crown_area(none)] {
    view = viewport.bring_into_sight(view, area)
    expect view.scale == scale and shows(viewport, view, area)
  }
}

// No row is longer, and no column taller, than it can be with 2,000 people who have wide names.
type Cards = Int where 0 <= it <= 2000

test "a drawing of any size opens at a size that can be read, with its crown in sight" (
  cards: (Cards, Cards),
  size: (u8, u8),
  spot: (u8, u8),
) {
  frame = Frame { left: -90, top: -34, width: 640 + 720 * cards.0, height: 340 + 86 * cards.1 }
  (width, height) = (280.0 + 6.0 * F64(size.0), 300.0 + 3.0 * F64(size.1))
  viewport = Viewport { frame, width, height }
  crown = Frame {
    left: frame.left + (frame.width - 100) * Int(spot.0) / 255,
    top: frame.top + (frame.height - 76) * Int(spot.1) / 255,
    width: 100,
    height: 76,
  }

  view = viewport.bring_into_sight(viewport.opening_zoom(), crown)
  if viewport.fit() < 0.55 {
    expect 36.0 <= 46.0 * viewport.fit() * view.scale < 37.0
  } else {
    expect view.scale == 1.0
  }

  expect 2.0 * view.scale <= closest_zoom(frame)
  expect shows(viewport, view, crown)
}
