// Where the camera is, and its flights.
import extra/gestures { Motion }
import ../easing { ease }
import ../orchard/camera { Camera }
import ../vector { Vector }
import ./motion

pub var camera = Camera.overview(Vector(900.0, 600.0))

// Where the camera is flying to, if it is.
var goal: Camera? = none

pub live is_overview = @camera.scale < 1.001 * Camera.overview(@camera.frame).scale

pub fn resize(frame: Vector) {
  if frame.x >= 1.0 and frame.y >= 1.0 { @camera = @camera.reframed(frame) }
}

pub fn steer(gesture: Motion) {
  fly_to.stop()
  @goal = none
  @camera =
    @camera.steered(Vector(gesture.x, gesture.y), Vector(gesture.dx, gesture.dy), gesture.scale)
}

// Zooms about a point of the orchard if it's in view, and otherwise about the middle of the frame.
// Quick presses add up, since each starts from where the last was going.
pub fn zoom_by(factor: F64, point: Vector) {
  from = (@goal else @camera).reframed(@camera.frame)
  pivot = if from.sees(point, 0.0) { from.to_screen(point) } else { from.frame / 2.0 }
  fly_to(from.steered(pivot, Vector {}, factor), 0.5)
}

pub action fly_to(destination: Camera, seconds: F64) {
  restart if running

  start = copy @camera
  @goal = destination
  await motion.over(seconds, share => {
    @camera = start.flown(destination, ease(share, 0.0, 1.0)).reframed(@camera.frame)
  })

  @goal = none
}
