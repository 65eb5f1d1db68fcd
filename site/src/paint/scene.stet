// Puts one frame together.
import browser
import ../rules/bowl { Bowl }
import ../rules/camera { Camera, Frame }
import ../rules/light { Light }
import ../rules/search { Search }
import ../rules/thread { Junction, Leg }
import ../rules/timeline
import ./cooling
import ./drawing { Pen, trace_circle }
import ./lighting
import ./magnifier
import ./marks
import ./shots { Shot }
import ./tiles { Tiles }

// All that a frame depends on, apart from the bowl. While it stays the same, nothing is redrawn.
pub data Scene {
  frame: Frame,
  density: F64,
  sight: Camera,
  lens_presence: F64,
  search: Search?,
  way_back: List<Leg>?,
  studied: Junction?,
  light: Light?,
  ripple: F64,
  has_picked: Bool,
  replay_seconds: F64,
}

pub fn Scene.paint(self, pen: Pen, bowl: Bowl, edit painted: Tiles) {
  seconds = if @has_picked { @replay_seconds } else { timeline.seconds_long }
  shot = Shot {
    camera: @sight,
    frame: @frame,
    crack_count: timeline.progress_at(seconds, bowl.crackle.cracks.size).opened,
    density: @density,
  }

  painted.begin_frame()
  pen.set_transform(@density, 0, 0, @density, 0, 0)
  pen.clear_rect(0, 0, @frame.width, @frame.height)
  pen.save()
  if @lens_presence > 0.0 {
    paint_surroundings(pen, bowl, shot, edit painted)
    trace_circle(pen, @frame.middle(), @lens_radius())
    pen.clip()
    pen.clear_rect(0, 0, @frame.width, @frame.height)
  }

  painted.draw(pen, bowl, shot)
  pen.line_cap = :round
  pen.line_join = :round
  @paint_marks(pen, bowl, shot)
  pen.restore()
  if @lens_presence > 0.0 { magnifier.paint(pen, @frame.middle(), @lens_radius()) }
}

fn Scene.paint_marks(self, pen: Pen, bowl: Bowl, shot: Shot) {
  search = @search else return
  if @has_picked {
    cooling.paint(pen, bowl, search.thread, @way_back, @studied, @replay_seconds, shot)
    return
  }

  crackle = bowl.crackle
  if @light is some(light) { lighting.paint_light(pen, crackle, light, shot) }
  marks.paint_search(pen, crackle, search, shot)
  marks.paint_ripple(pen, shot.pixel_of(search.thread.pin.point(crackle)), @ripple)
  if @light is some(light) { lighting.paint_ring(pen, crackle, light, shot) }
}

// The magnifier comes down from the viewer's eye, so at first its ring is outside the frame.
fn Scene.lens_radius(self) -> F64 {
  away = @frame.middle().length() * 1.2
  away + (@frame.lens_radius() - away) * @lens_presence
}

// Round the lens, the bowl is smaller, dim and out of focus.
fn paint_surroundings(pen: Pen, bowl: Bowl, shot: Shot, edit painted: Tiles) {
  span = shot.camera.toward(Camera.whole(bowl.ware.radius), 0.3).span
  painted.draw(pen, bowl, Shot {
    ..shot,
    camera: Camera { ..shot.camera, span },
    sharpness: 0.25 / shot.density,
  })

  pen.save()
  pen.global_composite_operation = :source_atop
  pen.fill_style = "#15120fb8"
  pen.fill_rect(0, 0, shot.frame.width, shot.frame.height)
  pen.restore()
}
