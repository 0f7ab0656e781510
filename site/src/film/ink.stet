// Tools for drawing silhouettes. A shape is written as an SVG path.
import browser
import math { tau }
import ../vector { Vector }

pub type Pen = CanvasRenderingContext2D

pub const black = "#07080d"

pub fn dip(pen: Pen, color: Str) {
  pen.fill_style = color
  pen.stroke_style = color
  pen.line_cap = :round
  pen.line_join = :round
}

pub fn fill(pen: Pen, shape: Str) { pen.fill(Path2D(shape)) }

pub fn stroke(pen: Pen, shape: Str, width: F64) {
  pen.line_width = width
  pen.stroke(Path2D(shape))
}

pub fn disk(pen: Pen, at: Vector, radius: F64) {
  pen.begin_path()
  pen.arc(at.x, at.y, radius, 0, tau)
  pen.fill()
}

// Draws something with its origin at `at`, and then puts the pen back as it was. A `facing` of -1
// mirrors it.
pub fn place(
  pen: Pen,
  at: Vector,
  draw: fn(),
  size: F64 = 1.0,
  turn: F64 = 0.0,
  facing: F64 = 1.0,
) {
  pen.save()
  pen.translate(at.x, at.y)
  pen.scale(size * facing, size)
  pen.rotate(turn)
  draw()
  pen.restore()
}
