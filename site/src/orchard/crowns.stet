// Scatters farms in the shape of a tree's crown, and keeps any two from touching. Moving one can
// change what sent addresses show, so read the warning in planting.stet first.
import math { tau }
import ../rules/luck
import ../vector { Vector }

// No two farms are closer than this, which makes it the orchard's unit of length.
pub const spacing = 1.0

const clumps_in_a_crown = 26

// The ground is a square that's much larger than the orchard, with the first copy in its middle.
const ground_size = 1600

// `shine` is how much moonlight falls on the farm, from 0 to 1.
pub data Leaf { at: Vector, shine: F64 }

// Each cell of the ground holds at most one farm, as a position in `taken` that's counted from 1.
pub type Ground { cells: List<u32>, taken: List<Vector> }

pub fn Ground.new() -> Ground {
  Ground { cells: List.filled(ground_size * ground_size, u32(0)), taken: [] }
}

fn cell_along(position: F64) -> Int {
  (position.floor().to_int() else panic("a farm's position is a number")) + ground_size / 2
}

// Returns false if there's already a farm too close.
pub fn Ground.settle(edit self, at: Vector) -> Bool {
  cell = cell_along(at.y) * ground_size + cell_along(at.x)
  if @cells[cell] != 0 { return false }
  for row in -1..=1 {
    for column in -1..=1 {
      neighbor = Int(@cells[cell + row * ground_size + column])
      if neighbor != 0 and @taken[neighbor - 1].distance_to(at) < spacing { return false }
    }
  }

  @taken.push(at)
  @cells[cell] = u32(@taken.size)
  true
}

data Clump { middle: Vector, radius: F64 }

// The clumps lie on a sunflower's spiral, which covers a disk evenly.
fn clumps_around(middle: Vector, seed: Int) -> List<Clump> {
  List.filled_by(clumps_in_a_crown, n => {
    distance =
      47.0 * ((F64(n) + 0.3) / F64(clumps_in_a_crown)).sqrt() + 4.0 * luck.wobble(seed, 3 * n)
    way = Vector.at_angle(2.4 * F64(n + seed) + 0.2 * luck.wobble(seed, 3 * n + 1))

    // A crown is flatter underneath than on top.
    squash = if way.y > 0.0 { 0.55 } else { 1.0 }
    Clump {
      middle: middle + Vector(way.x * 1.08, way.y * squash) * distance,
      radius: 13.0 + 3.0 * luck.wobble(seed, 3 * n + 2),
    }
  })
}

// Throws darts at the clumps until `count` of them have landed clear of every other farm.
pub fn Ground.scatter_crown(edit self, middle: Vector, count: Int, seed: Int) -> List<Leaf> {
  clumps = clumps_around(middle, seed)
  var leaves = List<Leaf>(), thrown = 0
  while leaves.size < count {
    thrown += 1
    dart = seed * 1_000_000 + thrown
    clump = clumps[thrown % clumps.size]
    offset = Vector.at_angle(tau * luck.fraction(dart, 0)) * luck.fraction(dart, 1).sqrt()

    // The clumps swell as they fill, so there's always room in the end, and their edges are thin.
    swell = 0.7 + 0.07 * F64(thrown) / F64(count)
    at = clump.middle + Vector(offset.x, offset.y * 0.85) * (clump.radius * swell)
    if @settle(at) {
      leaves.push(Leaf { at, shine: moonlight(offset, at - middle, dart) })
    }
  }

  leaves
}

// The moon is up on the left. It rounds each clump, and the whole crown too.
fn moonlight(in_clump: Vector, in_crown: Vector, seed: Int) -> F64 {
  moon = Vector(-0.5, -0.85)
  light = 0.52 + 0.34 * in_clump.dot(moon) + 0.003 * in_crown.dot(moon)
  (light + 0.16 * luck.wobble(seed, 2)).clamp(0.0, 1.0)
}
