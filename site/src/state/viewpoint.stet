// Where the camera is, and its flights.
import extra/gestures { Motion }
import ../orchard/camera { Camera }
import ../vector { Vector }

pub var camera = Camera.overview(Vector(900.0, 600.0))

pub fn resize(frame: Vector) {
  if frame.x >= 1.0 and frame.y >= 1.0 { @camera = @camera.reframed(frame) }
}

pub fn steer(motion: Motion) {
  @camera = @camera.steered(Vector(motion.x, motion.y), Vector(motion.dx, motion.dy), motion.scale)
}
