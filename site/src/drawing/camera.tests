import extra/zoomable/zoom { Extent, drawn_at }
import ../rules/generated { Seed }
import ./chart { Chart, card_area }

// Whether a stretch of the drawing, measured from its middle, is all in the box or too large to be.
fn is_shown(from: F64, length: Int, fit: F64, extent: Extent, middle: F64, scale: F64) -> Bool {
  start = drawn_at(0.5 + from * fit / extent.picture, middle, scale, extent)
  size = F64(length) * fit * scale
  size > extent.frame or (-0.01 < start and start + size < extent.frame + 0.01)
}

fn shows(whole: Viewport, shot: Shot, area: Frame) -> Bool {
  (viewport, view) = (whole.cut_to(shot), shot.zoom)
  Viewport { frame, width, height } = viewport
  (across, down) = (Extent(width, width), Extent(height, F64(frame.height) * viewport.fit()))
  left = F64(area.left - frame.left) - F64(frame.width) / 2.0
  top = F64(area.top - frame.top) - F64(frame.height) / 2.0
  is_shown(left, area.width, viewport.fit(), across, view.x, view.scale)
    and is_shown(top, area.height, viewport.fit(), down, view.y, view.scale)
}

test "from any view, each card and crown that fits comes wholly into sight, at the same zoom" (
  seed: Seed,
  size: (u8, u8),
  start: (u8, u8, u8),
) {
  drawing = Chart(seed.family())
  frame = drawing.frame
  (width, height) = (200.0 + 5.0 * F64(size.0), 200.0 + 3.0 * F64(size.1))
  viewport = Viewport { frame, width, height }
  areas = drawing.cards.values().flat_map(card => [card_area(card), drawing.crown_area(card.id)])
  scale = 1.0 + F64(start.0) / 20.0
  var shot = Shot { zoom: Zoom.new(scale, F64(start.1) / 255.0, F64(start.2) / 255.0) }
  for area in areas + [drawing.crown_area(none)] {
    shot = viewport.bring_into(:inner_box, shot, area)
    expect shot.zoom.scale == scale and shows(viewport, shot, area)
  }
}

// No row is longer, and no column taller, than it can be with 2,000 people who have wide names.
type Cards = Int where 0 <= it <= 2000

fn viewport_for(cards: (Cards, Cards), size: (u8, u8)) -> Viewport {
  frame = Frame { left: -90, top: -34, width: 640 + 720 * cards.0, height: 340 + 86 * cards.1 }
  Viewport { frame, width: 280.0 + 6.0 * F64(size.0), height: 300.0 + 3.0 * F64(size.1) }
}

// A crowned card, anywhere in the frame.
fn crown_at(spot: (u8, u8), frame: Frame) -> Frame {
  left = frame.left + (frame.width - 100) * Int(spot.0) / 255
  top = frame.top + (frame.height - 76) * Int(spot.1) / 255
  Frame { left, top, width: 100, height: 76 }
}

fn card_pixels(viewport: Viewport, shot: Shot) -> F64 {
  46.0 * viewport.cut_to(shot).fit() * shot.zoom.scale
}

test "a drawing of any size opens at a size that can be read, with its crown in sight" (
  cards: (Cards, Cards),
  size: (u8, u8),
  spot: (u8, u8),
) {
  viewport = viewport_for(cards, size)
  crown = crown_at(spot, viewport.frame)
  shot = viewport.opening_shot(crown)
  if viewport.fit() < 0.55 {
    expect 36.0 <= card_pixels(viewport, shot) < 37.0
  } else {
    expect shot.zoom.scale == 1.0
  }

  expect 2.0 * shot.zoom.scale <= closest_zoom(shot.picture(viewport.frame))
  expect shows(viewport, shot, crown)
}

test "from the whole of any drawing, she can zoom in on any card until it can be read" (
  cards: (Cards, Cards),
  size: (u8, u8),
  spot: (u8, u8),
) {
  viewport = viewport_for(cards, size)
  card = crown_at(spot, viewport.frame)
  var shot = Shot {}
  for _ in 0..15 {
    scale = min(2.0 * shot.zoom.scale, closest_zoom(shot.picture(viewport.frame)))
    shot.zoom = Zoom.new(scale, shot.zoom.x, shot.zoom.y)
    zoomed = viewport.bring_into(:inner_box, shot, card)
    shot = viewport.recut(zoomed)
    expect (card_pixels(viewport, shot) / card_pixels(viewport, zoomed) - 1.0).abs() < 0.001
    expect shows(viewport, shot, card) and viewport.recut(shot) == shot
  }

  expect card_pixels(viewport, shot) >= 72.0
  expect viewport.recut(Shot { ..shot, zoom: Zoom.new() }).picture(viewport.frame) == viewport.frame
}

test "wherever a crown moves to, it can be kept in sight, and the view stays if it's still there" (
  cards: (Cards, Cards),
  size: (u8, u8),
  spots: ((u8, u8), (u8, u8)),
) {
  viewport = viewport_for(cards, size)
  (before, after) = (crown_at(spots.0, viewport.frame), crown_at(spots.1, viewport.frame))
  shot = viewport.opening_shot(before)
  kept = viewport.bring_into(:whole_box, shot, after)
  expect viewport.shows_middle(shot, before) and viewport.shows_middle(kept, after)
  expect shows(viewport, kept, after) and kept.zoom.scale == shot.zoom.scale
  expect kept == shot or not shows(viewport, shot, Frame {
    left: after.left - 1,
    top: after.top - 1,
    width: after.width + 2,
    height: after.height + 2,
  })
}
