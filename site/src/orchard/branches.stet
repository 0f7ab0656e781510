// Paints the lines that join each copy to its source.
import browser
import math { tau }
import ../film/ink { Pen }
import ../vector { Vector }
import ./camera { Camera }
import ./planting { Orchard, tree_count }

// Branches are drawn in batches of one thickness, and each batch bears twice as much as the last.
const thicknesses = 12

const root = "#323b55"
const bark = "#7c879e"
const twig = "#414b63"

pub fn paint(pen: Pen, orchard: Orchard, camera: Camera, in_view: [Int]) {
  // Branches thicken more slowly than the farms grow, or they'd hide them.
  unit = camera.scale.pow(0.6)
  pen.line_cap = :round
  stroke_branches(pen, orchard, camera, List.filled_by(tree_count, id => id), unit, root)
  for foot in 0..tree_count {
    top = orchard.plots[tree_count + foot].at
    paint_trunk(pen, camera.to_screen(orchard.plots[foot].at), camera.to_screen(top), unit)
  }

  for size, batch in by_thickness(orchard, in_view) {
    width = 0.07 * (1.34).pow(F64(size)) * unit
    if width > 0.3 {
      stroke_branches(pen, orchard, camera, batch, width, if size > 8 { bark } else { twig })
    }
  }
}

// Leaves out the roots and the trunks.
fn by_thickness(orchard: Orchard, ids: [Int]) -> List<List<Int>> {
  var batches = List.filled(thicknesses, List<Int>())
  for id in ids {
    if id < 2 * tree_count { continue }
    doublings = 31 - Int(u32(orchard.descendants[id] + 1).leading_zeros())
    batches[doublings].push(id)
  }

  batches
}

// Draws the branch that leads to each of these copies.
pub fn stroke_branches(
  pen: Pen,
  orchard: Orchard,
  camera: Camera,
  ids: [Int],
  width: F64,
  color: Str,
) {
  pen.begin_path()
  for id in ids { trace_branch(pen, orchard, camera, id) }
  pen.line_width = width
  pen.stroke_style = color
  pen.stroke()
}

fn trace_branch(pen: Pen, orchard: Orchard, camera: Camera, id: Int) {
  plot = orchard.plots[id]
  source = orchard.plots[orchard.lineage.sources[id]]
  if not camera.sees(plot.at, plot.path_length - source.path_length) { return }
  (from, bend, to) =
    (camera.to_screen(source.at), camera.to_screen(plot.bend), camera.to_screen(plot.at))
  pen.move_to(from.x, from.y)
  pen.quadratic_curve_to(bend.x, bend.y, to.x, to.y)
}

// A trunk flares into a pool of moonlight at its foot.
fn paint_trunk(pen: Pen, foot: Vector, top: Vector, unit: F64) {
  pen.fill_style = "rgb(150 170 215 / 0.035)"
  for ring in 1..=4 {
    pen.begin_path()
    pen.ellipse(foot.x, foot.y, 11.0 * F64(ring) * unit, 1.8 * F64(ring) * unit, 0, 0, tau)
    pen.fill()
  }

  pen.fill_style = bark
  pen.begin_path()
  pen.move_to(foot.x - 6.0 * unit, foot.y)
  pen.quadratic_curve_to(foot.x - unit, foot.y - unit, top.x - 1.3 * unit, top.y)
  pen.line_to(top.x + 1.3 * unit, top.y)
  pen.quadratic_curve_to(foot.x + unit, foot.y - unit, foot.x + 6.0 * unit, foot.y)
  pen.fill()
}
