// Which farm someone is pointing at. Nothing that's sent or remembered depends on this.
import ../vector { Vector }
import ./cameos
import ./camera { Camera }
import ./crowns
import ./planting { Orchard }

// How many pixels from a farm a press may land.
const finger_reach = 11.0

// Close up, a farm is far wider than a finger. A press then reaches just past its rim, which is
// halfway to where the next farm could be. This is in the orchard's units.
const least_reach = crowns.spacing / 2.0

// A speck that's this many pixels wide can be told from its neighbors, and aimed at.
const distinct_width = 5.0

pub fn farm_at(orchard: Orchard, camera: Camera, pixel: Vector, is_lit: [Bool]) -> Int? {
  point = camera.point_under(pixel)
  reach = max(least_reach, finger_reach / camera.scale)
  if 2.0 * cameos.radius * camera.scale >= distinct_width {
    pick_close_up(orchard, point, reach, is_lit)
  } else {
    pick_from_afar(orchard, point, reach, is_lit)
  }
}

// The nearest lit farm within reach, or failing that the nearest.
fn pick_close_up(orchard: Orchard, point: Vector, reach: F64, is_lit: [Bool]) -> Int? {
  within(orchard, point, reach)
    .min_by(id => (not is_lit[id], orchard.plots[id].at.distance_to(point)))
}

// Hundreds of farms are within reach, so it's the lit one with the most descendants, whose comma is
// the most worth moving.
fn pick_from_afar(orchard: Orchard, point: Vector, reach: F64, is_lit: [Bool]) -> Int? {
  within(orchard, point, reach).max_by(id => (is_lit[id], orchard.descendants[id]))
}

fn within(orchard: Orchard, point: Vector, reach: F64) -> List<Int> {
  ids(orchard).filter(id => orchard.plots[id].at.distance_to(point) <= reach)
}

// A zoom or the Enter key always means some farm, however far off or dim it is.
pub fn nearest_farm(orchard: Orchard, point: Vector) -> Int {
  ids(orchard).min_by(id => orchard.plots[id].at.distance_to(point))
    else panic("an orchard has a first copy")
}

fn ids(orchard: Orchard) -> List<Int> { List.filled_by(orchard.plots.size, id => id) }
