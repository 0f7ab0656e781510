// Where the camera is, and its flights.
import extra/gestures { Motion }
import ../easing { ease }
import ../orchard/camera { Camera }
import ../vector { Vector }
import ./motion

pub var camera = Camera.overview(Vector(900.0, 600.0))

// Where the camera is flying to, if it is.
var goal: Camera? = none

pub live destination = (@goal else @camera).reframed(@camera.frame)
pub live is_overview = @camera.scale < 1.001 * Camera.overview(@camera.frame).scale

pub fn resize(frame: Vector) {
  if frame.x >= 1.0 and frame.y >= 1.0 { @camera = @camera.reframed(frame) }
}

pub fn steer(gesture: Motion) {
  fly_to.stop()
  @goal = none
  @camera =
    @camera.steered(Vector(gesture.x, gesture.y), Vector(gesture.dx, gesture.dy), gesture.scale)
}

pub action fly_to(end: Camera, seconds: F64) {
  restart if running

  start = copy @camera
  @goal = end
  await motion.over(seconds, share => {
    @camera = start.flown(end, ease(share, 0.0, 1.0)).reframed(@camera.frame)
  })

  @goal = none
}
