// Gives every copy a place, and a source. Twenty-five trees fan out in rows of 1, 3, 5, 7 and 9.
// Each is grown from the foot of one in the row before, and every fork and twig is a copy.
//
// Changing the layout changes every address that's been sent, and everyone's remembered commas.
// Those hold only copies' numbers, and a copy's number and source come out of the sums here and in
// crowns.stet, down to their rounding. sent_addresses.tests fails if any of them changes.
import ../rules/lineage { Lineage }
import ../rules/luck
import ../vector { Vector }
import ./crowns { Ground, Leaf }

const rows = 5
pub const tree_count: Int = rows * rows
const copies_in_a_tree = 4000
const row_spacing = 122.0
const widest_angle = 1.06
const trunk_height = 22.0
const crown_height = 62.0

pub data Plot {
  at: Vector,
  bend: Vector,      // The control point of the branch that leads here from the copy's source.
  path_length: F64,  // How far it is from the first copy, along the branches.
  shine: F64,
}

// `plots` and `descendants` have an entry for each copy in the lineage.
pub data Orchard { lineage: Lineage, plots: List<Plot>, descendants: List<Int> = [] }

// The first copies are the trees' feet, and the next are the tops of their trunks, in the same
// order.
pub fn plant() -> Orchard {
  first = Plot { at: Vector {}, bend: Vector(0.0, 1.0), path_length: 0.0, shine: 1.0 }
  var orchard = Orchard { lineage: Lineage(), plots: [first] }
  forks = orchard.plant_feet().map(foot => orchard.add_trunk(foot))

  var ground = Ground()
  for plot in orchard.plots { _ = ground.settle(plot.at) }

  for tree, fork in forks {
    middle = orchard.plots[fork].at - Vector(0.0, crown_height - trunk_height)
    orchard.divide(fork, ground.scatter_crown(middle, copies_in_a_tree - 2, tree))
  }

  orchard.descendants = orchard.lineage.descendant_counts()
  orchard
}

fn Orchard.add(edit self, source: Int, leaf: Leaf, bend: Vector) -> Int {
  path_length = @plots[source].path_length + @plots[source].at.distance_to(leaf.at)
  @plots.push(Plot { at: leaf.at, bend, path_length, shine: leaf.shine })
  @lineage.add_copy_of(source)
}

// Returns the copy at the foot of each tree, a row at a time.
fn Orchard.plant_feet(edit self) -> List<Int> {
  var feet: List<Int> = [0]
  for row in 1..rows {
    middle_of_last_row = row * (row - 1)
    for place in -row..=row {
      nearer_place = if place > 0 { place - 1 } else if place < 0 { place + 1 } else { 0 }
      source = feet[middle_of_last_row + nearer_place]
      stagger = Vector(luck.wobble(feet.size, 0), luck.wobble(feet.size, 1)) * 6.0
      at = Vector.at_angle(widest_angle * F64(place) / F64(row)) * (row_spacing * F64(row))
        + stagger

      // The root runs out sideways and then turns up, like an arm of an espalier.
      bend = Vector(at.x, @plots[source].at.y)
      feet.push(@add(source, Leaf { at, shine: 1.0 }, bend))
    }
  }

  feet
}

fn Orchard.add_trunk(edit self, foot: Int) -> Int {
  top = @plots[foot].at + Vector(3.0 * luck.wobble(foot, 2), -trunk_height)
  @add_branch(foot, Leaf { at: top, shine: 1.0 })
}

// A branch sets out the way that the one before it was going.
fn Orchard.add_branch(edit self, source: Int, leaf: Leaf) -> Int {
  from = copy @plots[source]
  length = from.at.distance_to(leaf.at)
  onward = (from.at - from.bend).direction() * (0.25 * length)
  @add(source, leaf, from.at.toward(leaf.at, 0.25) + onward)
}

// Shares the leaves between two boughs. Each bough ends at whichever of its leaves is nearest to
// halfway to their middle, and divides again there.
fn Orchard.divide(edit self, fork: Int, leaves: [Leaf]) {
  from = copy @plots[fork].at
  for half in take split(from, leaves) {
    var rest = take half
    if rest.is_empty() { continue }
    end = rest.swap_remove(nearest(rest, from.toward(middle_of(rest), 0.5)))
    bough = @add_branch(fork, end)
    if not rest.is_empty() { @divide(bough, rest) }
  }
}

fn middle_of(leaves: [Leaf]) -> Vector {
  Vector(leaves.sum(leaf => leaf.at.x), leaves.sum(leaf => leaf.at.y)) / F64(leaves.size)
}

fn nearest(leaves: [Leaf], goal: Vector) -> Int {
  var best = 0, least = leaves[0].at.distance_to(goal)
  for index, leaf in leaves {
    distance = leaf.at.distance_to(goal)
    if distance < least { (best, least) = (index, distance) }
  }

  best
}

// Seen from the fork, this parts the left from the right. But leaves that lie in a long strip are
// parted into near and far, or else every twig would be a long spoke.
fn split(fork: Vector, leaves: [Leaf]) -> List<List<Leaf>> {
  middle = middle_of(leaves)
  along = (middle - fork).direction()
  across = Vector(-along.y, along.x)
  axis = if spread(leaves, middle, along) > 2.0 * spread(leaves, middle, across) {
    along
  } else {
    across
  }

  cut = middle.dot(axis)
  [leaves.filter(leaf => leaf.at.dot(axis) < cut), leaves.filter(leaf => leaf.at.dot(axis) >= cut)]
}

fn spread(leaves: [Leaf], middle: Vector, axis: Vector) -> F64 {
  leaves.sum(leaf => (leaf.at.dot(axis) - middle.dot(axis)).abs())
}
