// The pear tree, and what may be left of it.
import browser
import math { tau }
import ../rules/luck
import ../rules/story { PearTree }
import ../vector { Vector }
import ./ink { Pen }

pub const foot = Vector(-135.0, 0.0)

const stump = "M-26 4Q-12-4-11-24l6 3l4-7l5 6l7-3Q12-4 26 4Z"
const trunk = "M-11-18Q-4-90-11-157L0-172L10-157Q5-90 11-18Z"
const boughs = "M-5-125Q-20-165-72-182M5-125Q25-170 70-192M0-135Q-8-220 2-305M-2-175Q-35-205-52-262M-2-190Q35-215 48-268"
const sapling = "M44 2Q41-40 45-78M43-36q-12-6-17-20M43-50q12-4 17-18"
const crown: Text = leaves(Vector(0.0, -238.0), Vector(104.0, 96.0), 330)
const sapling_crown: Text = leaves(Vector(44.0, -68.0), Vector(20.0, 18.0), 11)

const pear = "M-1-16h2v16c4 1 3 7 6 11c5 11-19 11-14 0c3-4 2-10 6-11Z"

const pears: List<Vector> = [
  Vector(-88.0, -172.0), Vector(-62.0, -152.0), Vector(-32.0, -140.0), Vector(34.0, -142.0),
  Vector(64.0, -156.0), Vector(90.0, -178.0),
]

// Leaves on a sunflower's spiral, each turned its own way.
fn leaves(middle: Vector, radii: Vector, count: Int) -> Text {
  var shape = ""
  for n in 0..count {
    place = Vector.at_angle(2.4 * F64(n)) * (F64(n) / F64(count)).sqrt()
      * (1.0 + 0.09 * luck.wobble(n, 0))
    along = Vector.at_angle(tau * luck.fraction(n, 1)) * 10.0
    across = Vector(-along.y, along.x) * 0.9
    stalk = middle + Vector(place.x * radii.x, place.y * radii.y) - along
    shape.add("M{written(stalk)}q{written(along + across)} {written(along * 2.0)}")
    shape.add("q{written((along + across) * -1.0)} {written(along * -2.0)}")
  }

  shape
}

fn written(point: Vector) -> Text { "{point.x.to_fixed(0)} {point.y.to_fixed(0)}" }

// `lean` is in radians, for a tree that's swaying or falling.
pub fn draw(pen: Pen, tree: PearTree, lean: F64 = 0.0) {
  ink.place(pen, foot, () => {
    ink.fill(pen, stump)
    match tree {
      :standing => ink.place(pen, Vector {}, () => draw_standing(pen), turn: lean)
      :sapling => {
        ink.stroke(pen, sapling, 3.0)
        ink.fill(pen, sapling_crown)
      }
      :stump => {}
    }
  })
}

fn draw_standing(pen: Pen) {
  ink.fill(pen, trunk)

  // The pears hang just clear of the tallest hat.
  pen.translate(0, -22)
  ink.stroke(pen, boughs, 6.0)
  ink.fill(pen, crown)
  for stalk in pears { ink.place(pen, stalk, () => ink.fill(pen, pear)) }
}
