// Which farm a press on the canvas is for.
import ../vector { Vector }
import ./cameos
import ./camera { Camera }
import ./planting { Orchard }

// How many pixels from a farm a press may land.
const finger_reach = 11.0

// A speck that's this many pixels wide can be told from its neighbors, and aimed at.
const distinct_width = 5.0

pub fn farm_at(orchard: Orchard, camera: Camera, pixel: Vector, is_lit: [Bool]) -> Int? {
  point = camera.point_under(pixel)
  reach = max(0.5, finger_reach / camera.scale)
  if 2.0 * cameos.radius * camera.scale >= distinct_width {
    orchard.pick_nearest(point, reach, is_lit)
  } else {
    orchard.pick(point, reach, is_lit)
  }
}
