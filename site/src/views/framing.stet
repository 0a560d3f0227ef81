// The box through which the tree is seen. It tells drawing/steering.stet what has happened, and
// shows the part of the drawing that it chooses.
import browser
import page
import viewport as window_size
import extra/zoomable { Zoomable }
import ../drawing/camera { Viewport, closest_zoom, strip_width }
import ../drawing/chart { Frame }
import ../drawing/steering { Scene, Steering }
import ../state/crowns
import ../state/drawing
import ../state/house

// A Zoomable has glided to its new view by then.
const glide_time = 250ms

var steering = Steering()

fn measure() -> Viewport? {
  box = try page.rect(".tree")
  Viewport { frame: drawing.tree.frame, width: box.width, height: box.height }
}

// Part of the tree may be outside the window, so this also scrolls the page to the element `id`.
pub action seek(area: Frame, id: Text) {
  restart if running

  if measure() is some(viewport) { @steering.seek(viewport, area) }
  await sleep(glide_time)
  Window.scroll_into_view(id)
}

pub view TreeBox(children: view()) {
  live frame = @steering.shot.picture(drawing.tree.frame)
  live is_flat = @frame.width > 8 * @frame.height  // The tree's box is never as flat as this.
  live ruler = crowns.all.first()?.court.ruler
  live scene = Scene {
    arrival: house.arrivals,
    founding: house.family.founding,
    ruler: @ruler,
    frame: drawing.tree.frame,
    crown: drawing.tree.crown_area(@ruler),
  }

  task start_over { @steering.start_over() }

  task follow_scene {
    restart on @scene, house.family

    // The change may resize the box too, as when it closes someone's details.
    old_box = measure()
    await next_draw()
    @steering.follow(@scene, measure() else return, old_box)
  }

  task follow_window {
    restart on window_size.width, window_size.height

    await next_draw()
    @steering.refit(measure() else return, @scene.crown)
  }

  task follow_zoom {
    run while drawing.tree.frame.width > strip_width
    restart on @steering.shot.zoom

    @steering.recut(measure() else return)
  }

  <div class="tree">
    <Zoomable
      label="Family tree"
      fills={true}
      most={closest_zoom(@frame)}
      zoom={edit @steering.shot.zoom}
    >
      // A browser rounds a flat picture's height down, which mustn't shrink its width to match.
      <svg
        class="chart"
        viewBox="{@frame.left} {@frame.top} {@frame.width} {@frame.height}"
        preserveAspectRatio={if @is_flat { "xMidYMid slice" } else { "xMidYMid meet" }}
      >
        children()
      </svg>
    </Zoomable>
  </div>
}
