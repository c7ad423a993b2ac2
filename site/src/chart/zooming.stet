// The frame that the chart pans and zooms in, and where it looks.
import page
import extra/zoomable { Zoom, Zoomable }
import ../game
import ./current
import ./layout { Place }

// The chart zooms out this far to fit the whole family, and further to fit a litter's parents.
const readable_scale = 0.85
const smallest_scale = 0.55

// The player can always zoom in this far, where the smallest type is over 14 px even on a cat
// that's drawn at `small_cat_scale`. A test holds the two together.
const close_scale = 2.0

var zoom = Zoom.new()

pub view ZoomFrame(is_tall: Bool, children: view()) {
  var zoom_for_reading = 1.0

  // A zoom of 1 fits the whole family in the frame, so the limit depends on the size of both.
  task limit_zoom {
    restart on current.layout.width, current.layout.height

    await page.watch_rect("#chart-frame", frame => {
      if frame is some(box) {
        @zoom_for_reading = close_scale / fitted_scale(box.width, box.height)
      }
    })
  }

  // A small family in a large frame can be read with little or no zoom, and the player may still
  // want a close look at a face. So there's always this much, which grows with each generation.
  live zoom_for_faces = 4.0 + current.layout.height / 150.0

  // It's never below the present zoom, which the next drag would then shrink.
  live most = max(max(@zoom_for_faces, @zoom_for_reading), @zoom.scale)

  task follow_newest_cats {
    restart on game.record.cats.size, is_tall

    _ = await Window.next_frame()
    frame = page.rect("#chart-frame") else return
    @zoom = zoom_to_newest(frame.width, frame.height)
  }

  <div id="chart-frame">
    <Zoomable label="The family" zoom={edit @zoom} most={@most} fills={true}>children()</Zoomable>
  </div>
}

// Brings a cat to the middle of the frame, or as near as it can come, at the same scale.
pub fn pan_to(id: Size) {
  frame = page.rect("#chart-frame") else return
  scale = @zoom.scale * fitted_scale(frame.width, frame.height)
  @zoom = zoom_to(current.layout.places[id], scale, frame.width, frame.height)
}

// Fits the latest litter and its parents in a frame of this size.
fn zoom_to_newest(width: F64, height: F64) -> Zoom {
  litter =
    current.layout.groups.last_where(group => group.parents is not none) else return Zoom.new()
  area = current.layout.area_round(litter.cats + game.record.parents_of(litter.cats[0]))
  wanted = min(width / area.width, height / area.height).clamp(smallest_scale, readable_scale)
  scale = max(fitted_scale(width, height), wanted)

  // Where the parents are too far away to fit, it's the kittens that stay in view.
  kittens = current.layout.area_round(litter.cats)
  x = if area.width > width / scale + 1.0 { kittens.x } else { area.x }
  y = kittens.y + (kittens.height - height / scale) / 2.0
  zoom_to(Place { x, y }, scale, width, height)
}

// The scale at which the whole chart just fits a frame of this size.
fn fitted_scale(width: F64, height: F64) -> F64 {
  min(width / current.layout.width, height / current.layout.height)
}

fn zoom_to(middle: Place, scale: F64, width: F64, height: F64) -> Zoom {
  fitted = fitted_scale(width, height)
  x = offset_within(middle.x, width / scale, current.layout.width)
  y = offset_within(middle.y, height / scale, current.layout.height)
  Zoom.new(scale: scale / fitted, x: 0.5 + x * fitted / width, y: 0.5 + y * fitted / height)
}

// How far from the chart's middle to center a view, without looking past the chart's edge.
fn offset_within(wanted: F64, visible: F64, whole: F64) -> F64 {
  margin = min(visible, whole) / 2.0
  wanted.clamp(margin, whole - margin) - whole / 2.0
}
