// Decides when the tree's view moves. Each public method is one thing that can move it, and apart
// from those only the writer's own hand does. camera.stet works out where it moves to.
import extra/zoomable { Zoom }
import ../rules/family { Founding }
import ../rules/person { Id }
import ./camera { Shot, Viewport }
import ./chart { Frame }

// What the view has to follow. `arrival` changes whenever a house comes on to the page, and `crown`
// is the area of the chosen custom's crown.
pub data Scene { arrival: Int, founding: Founding?, ruler: Id?, frame: Frame, crown: Frame }

// How the house was last framed afresh. Any other scale is the writer's own.
data Opening { scale: F64 = 1.0, box_width: F64 = 0.0 }

pub type Steering {
  pub shot: Shot = Shot {},  // Her own zooming and dragging change this directly.
  opening: Opening = Opening {},
  followed: Scene? = none,
}

pub fn Steering.new() -> Steering { Steering {} }

// The tree has just appeared, so the next scene is framed afresh.
pub fn Steering.start_over(edit self) { @followed = none }

// The house, the year or the custom has changed. `old_box` is the box as it was before that.
pub fn Steering.follow(edit self, now: Scene, viewport: Viewport, old_box: Viewport?) {
  (some(before), some(box)) =
    (replace(edit @followed, now), old_box) else return @frame_afresh(viewport, now.crown)

  seen = Viewport { ..box, frame: before.frame }
  was_in_sight = seen.shows_middle(@shot, before.crown)
  if now.arrival != before.arrival or (now.founding != before.founding and not was_in_sight) {
    @frame_afresh(viewport, now.crown)
  } else if now.ruler != before.ruler {
    @shot = viewport.bring_into(:inner_box, @shot, now.crown)
  } else if was_in_sight and (viewport, now.crown) != (seen, before.crown) {
    @shot = viewport.bring_into(:whole_box, @shot, now.crown)
  }
}

// The window has been resized, which leaves her own zoom alone.
pub fn Steering.refit(edit self, viewport: Viewport, crown: Frame) {
  if @shot.zoom.scale != @opening.scale { return }

  (before, is_same_width) = (@shot, viewport.width == @opening.box_width)
  @frame_afresh(viewport, crown)

  // A phone's window changes height as she scrolls, which mustn't take her back to the crown.
  if is_same_width {
    @shot = Shot { ..before, zoom: Zoom.new(@opening.scale, before.zoom.x, before.zoom.y) }
  }
}

// She has asked for a crown, or given a card the keyboard's focus.
pub fn Steering.seek(edit self, viewport: Viewport, area: Frame) {
  @shot = viewport.bring_into(:inner_box, @shot, area)
}

// The zoom has changed on a drawing that's zoomed a strip at a time. She goes on seeing the same.
pub fn Steering.recut(edit self, viewport: Viewport) { @shot = viewport.recut(@shot) }

fn Steering.frame_afresh(edit self, viewport: Viewport, crown: Frame) {
  @shot = viewport.opening_shot(crown)
  @opening = Opening { scale: @shot.zoom.scale, box_width: viewport.width }
}
