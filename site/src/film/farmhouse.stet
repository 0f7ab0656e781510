// The house and its lamps. In the films, the ground is at y = 0 and a grown person is 100 tall.
import browser
import ../rules/people { Person }
import ../rules/story { Homestead }
import ../tints { Tint }
import ../vector { Vector }
import ./ink { Pen }

const walls =
  "M12 4V-168H-4L115-292L158-247V-296H154V-304H188V-296H184V-220L234-168H218V-112L276-76H266V4Z"

const weathervane = "M115-290V-326M102-316H128l-6-4m6 4l-6 4"
const arched_window = "M-17 23V-10Q-17-23 0-23T17-10V23Z"

// Everyone in the family has a room of their own, and a stranger sleeps in the lean-to.
pub table window_of(person: Person) -> Vector {
  :rose         => Vector(115.0, -212.0)
  :mary         => Vector(52.0, -138.0)
  :mary_ann_lee => Vector(115.0, -138.0)
  :mary_ann     => Vector(178.0, -138.0)
  :lee          => Vector(115.0, -62.0)
  :ann_lee      => Vector(178.0, -62.0)
  else          => Vector(239.0, -48.0)
}

// Whether someone who stands here is indoors.
pub fn hides(x: F64) -> Bool { 12.0 < x < 266.0 }

// An heir's lamp has the color of the reading. Rose's has her own, and so does each guest's.
pub fn draw(pen: Pen, homestead: Homestead, reading: Tint) {
  ink.dip(pen, ink.black)
  ink.fill(pen, walls)
  ink.stroke(pen, weathervane, 2.5)
  for person in people.family { draw_window(pen, person, reading.css(light: 0.14)) }
  for heir in homestead.heirs {
    light_window(pen, heir, if heir == :rose { tints.rose } else { reading })
  }

  for guest in homestead.guests { light_window(pen, guest, tints.rose) }
}

fn light_window(pen: Pen, person: Person, tint: Tint) {
  glow(pen, window_of(person), 48.0, tint)
  draw_window(pen, person, tint.css(light: 1.12))
}

fn draw_window(pen: Pen, person: Person, color: Str) {
  ink.place(pen, window_of(person), () => {
    pen.fill_style = color
    ink.fill(pen, arched_window)
    ink.stroke(pen, "M0-23V23M-17 0H17", 2.5)
  })
}

pub fn glow(pen: Pen, at: Vector, radius: F64, tint: Tint) {
  ink.place(pen, at, () => {
    halo = pen.create_radial_gradient(0, 0, 0, 0, 0, radius)
    halo.add_color_stop(0, tint.css(alpha: 0.7))
    halo.add_color_stop(1, tint.css(alpha: 0.0))
    pen.fill_style = halo
    ink.disk(pen, Vector {}, radius)
  })
}
