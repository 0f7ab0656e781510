// A farm that's near is a cameo: the house as its film leaves it, against a disk of tinted sky.
import browser
import ../film/farmhouse
import ../film/ink { Pen }
import ../film/pear_tree
import ../film/projector { horizon }
import ../rules/fate { Fate }
import ../rules/story { Homestead }
import ../tints { Tint }
import ../vector { Vector }

// A cameo's radius in the orchard's units, and then in a film's.
pub const radius = 0.42
pub const film_radius = 300.0

const rim = 4.0
const largest_stamp = 256

// Thousands of cameos can be in view, but there are only a few hundred different ones. So each is
// drawn once for each size in pixels, and then stamped.
pub type Stamps { drawn: Map<(Homestead, Int), HTMLCanvasElement> }

pub fn Stamps.new() -> Stamps { Stamps { drawn: Map() } }

pub fn Stamps.paint(edit self, pen: Pen, fate: Fate, at: Vector, width: F64, sharpness: F64) {
  // The paddock and the grave are outside the disk.
  ending = Homestead { ..story.ending(fate), has_venture: false, has_grave: false }

  tint = tints.of_reading(fate.comma)
  if width * sharpness > F64(largest_stamp) { return draw(pen, ending, tint, at, width) }

  var size = largest_stamp
  while F64(size / 2) >= width * sharpness { size /= 2 }

  stamp = @drawn.get((ending, size)) else new_stamp(ending, tint, F64(size))
  pen.draw_image(stamp, at.x - width / 2.0, at.y - width / 2.0, width, width)
  @drawn[(ending, size)] = stamp
}

fn new_stamp(ending: Homestead, tint: Tint, size: F64) -> HTMLCanvasElement {
  stamp = document.create_element("canvas")
  stamp.width = size
  stamp.height = size
  pen = stamp.get_context("2d") else panic("a new canvas has a 2D context")
  draw(pen, ending, tint, Vector(size, size) / 2.0, size)
  stamp
}

fn draw(pen: Pen, ending: Homestead, tint: Tint, at: Vector, width: F64) {
  ink.place(pen, at, () => {
    sky = pen.create_radial_gradient(0, 60, 60, 0, 0, film_radius)
    sky.add_color_stop(0, tint.css(light: 0.95))
    sky.add_color_stop(1, tint.css(light: 0.6))
    pen.fill_style = sky
    ink.disk(pen, Vector {}, film_radius - rim)
    pen.stroke_style = tint.css(light: 0.6)
    pen.line_width = 2.0 * rim
    pen.stroke()
    pen.translate(0, horizon)
    ink.dip(pen, ink.black)
    ink.fill(pen, "M-237 0A292 292 0 0 0 237 0Z")
    pear_tree.draw(pen, ending.pear_tree)
    farmhouse.draw(pen, ending, tint)
  }, size: width / (2.0 * film_radius))
}
