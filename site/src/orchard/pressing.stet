// Which farm a press on the canvas is for.
import ../vector { Vector }
import ./camera { Camera }
import ./planting { Orchard }

// How many pixels from a farm a press may land.
const finger_reach = 11.0

pub fn farm_at(orchard: Orchard, camera: Camera, pixel: Vector, is_lit: [Bool]) -> Int? {
  point = camera.point_under(pixel)
  reach = max(0.5, finger_reach / camera.scale)
  orchard.pick(point, reach, is_lit)
}
