// Which part of the orchard is on the screen.
import ../vector { Vector }

// A box that holds the whole orchard, with a little air round it.
const orchard_middle = Vector(0.0, -298.0)
const orchard_size = Vector(1020.0, 670.0)

// `scale` is in pixels for each unit of the orchard, and `frame` is the screen's size in pixels.
pub data Camera { middle: Vector, scale: F64, frame: Vector }

pub fn Camera.overview(frame: Vector) -> Camera {
  Camera {
    middle: orchard_middle,
    scale: min(frame.x / orchard_size.x, frame.y / orchard_size.y),
    frame,
  }
}

// As close as the camera goes, where one farm fills the frame.
pub fn Camera.close_up(frame: Vector, farm: Vector) -> Camera {
  Camera { middle: farm, scale: min(frame.x / 1.7, frame.y / 0.95), frame }
}

// It's 1 for a close-up, and nearly 0 for an overview.
pub fn Camera.closeness(self) -> F64 { @scale / Camera.close_up(@frame, @middle).scale }

pub fn Camera.to_screen(self, point: Vector) -> Vector {
  Vector(
    (point.x - @middle.x) * @scale + @frame.x / 2.0,
    (point.y - @middle.y) * @scale + @frame.y / 2.0,
  )
}

pub fn Camera.point_under(self, pixel: Vector) -> Vector {
  @middle + (pixel - @frame / 2.0) / @scale
}

// Whether anything within `margin` units of the point could be on the screen.
pub fn Camera.sees(self, point: Vector, margin: F64) -> Bool {
  ((point.x - @middle.x).abs() - margin) * @scale <= @frame.x / 2.0
    and ((point.y - @middle.y).abs() - margin) * @scale <= @frame.y / 2.0
}

// Drags the orchard by `shift` pixels, and zooms it about the pixel `pivot`. The further out the
// camera is, the less it may stray, so the orchard can't be lost.
pub fn Camera.steered(self, pivot: Vector, shift: Vector, zoom: F64) -> Camera {
  furthest = Camera.overview(@frame).scale
  scale = (@scale * zoom).clamp(furthest, Camera.close_up(@frame, @middle).scale)
  wanted = @point_under(pivot - shift) - (pivot - @frame / 2.0) / scale - orchard_middle
  slack = orchard_size * (0.5 * (1.0 - furthest / scale))
  stray = Vector(wanted.x.clamp(-slack.x, slack.x), wanted.y.clamp(-slack.y, slack.y))
  Camera { middle: orchard_middle + stray, scale, frame: @frame }
}

// The same view in another frame. An overview stays an overview, and a close-up a close-up.
pub fn Camera.reframed(self, frame: Vector) -> Camera {
  (far, near) = log_scale_range(@frame)
  closeness = (@scale.ln() - far) / (near - far)
  (new_far, new_near) = log_scale_range(frame)
  Camera { middle: @middle, scale: (new_far + closeness * (new_near - new_far)).exp(), frame }
}

fn log_scale_range(frame: Vector) -> (F64, F64) {
  (Camera.overview(frame).scale.ln(), Camera.close_up(frame, Vector {}).scale.ln())
}

// The view at a `share` of the way through a flight to `goal`. The camera zooms at a steady rate,
// rises if it has far to go, and does its traveling while it's high.
pub fn Camera.flown(self, goal: Camera, share: F64) -> Camera {
  if share >= 1.0 { return goal }
  both_in_view = 0.5 * @frame.x / max(@middle.distance_to(goal.middle), 0.001)
  peak = min(both_in_view, 0.98 * min(@scale, goal.scale))
  (rise, fall) = ((@scale / peak).ln(), (goal.scale / peak).ln())
  past_peak = share * (rise + fall) - rise
  scale = peak * past_peak.abs().exp()

  // Ground is covered in proportion to the change in height, which is one over the scale.
  (climb, descent) = (1.0 / peak - 1.0 / @scale, 1.0 / peak - 1.0 / goal.scale)
  below_peak = 1.0 / peak - 1.0 / scale
  covered = if past_peak < 0.0 { climb - below_peak } else { climb + below_peak }
  Camera { middle: @middle.toward(goal.middle, covered / (climb + descent)), scale, frame: @frame }
}
