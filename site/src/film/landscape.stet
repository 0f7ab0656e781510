// What's round the farmhouse in every scene: sky, hills, the lane and its gate.
import browser
import ../rules/luck
import ../tints { Tint }
import ../vector { Vector }
import ./ink { Pen }

const far_hills = "M-2000 9V-90Q-1200-190-760-95Q-560-175-330-112T60-105Q330-190 560-110T2000-90V9Z"
const near_hills = "M-2000 9V-30Q-900-90-560-52T-60-40Q260-20 480-62T2000-30V9Z"
const church = "M-566-128v-26h4l7-36l7 36h4v8h26l8 9v12Z"
const cloud = "M0 0q4-22 30-18q12-30 46-18q26-22 50 6q34-6 38 18q22 0 26 12Z"
const fence = "M-400 2V-62M-400-48H-344V-10H-400L-344-48M-400-29H-344M-338 2V-62"
const grass: Text = blades(420)

fn blades(count: Int) -> Text {
  var shape = "M-2000 0H2000V2000H-2000Z"
  for n in 0..count {
    x = (900.0 * luck.wobble(n, 0)).round()
    lean = (5.0 * luck.wobble(n, 1)).round()
    height = 3 + luck.below(n, 2, 9)
    shape.add("M{x} 1l{lean} {-height}L{x + 3.0} 1Z")
  }

  shape
}

// `daylight` is 1 at noon. The clouds drift as the `seconds` pass.
pub fn draw_distance(pen: Pen, tint: Tint, daylight: F64, seconds: F64) {
  sky = pen.create_radial_gradient(-60, -90, 80, -60, -90, 820)
  sky.add_color_stop(0, tint.css(light: 1.08 * daylight))
  sky.add_color_stop(1, tint.css(light: 0.5 * daylight * daylight))
  pen.fill_style = sky
  pen.fill_rect(-2000, -2000, 4000, 2010)

  pen.fill_style = "rgb(255 255 255 / {0.16 * daylight * daylight})"
  for n in 0..6 {
    drift = (F64(n) * 330.0 + seconds * 4.0) % 2000.0 - 1100.0
    at = Vector(drift, -330.0 + 90.0 * luck.wobble(n, 4))
    ink.place(pen, at, () => ink.fill(pen, cloud), size: 1.0 + 0.4 * luck.wobble(n, 5))
  }

  pen.fill_style = tint.css(light: 0.2, alpha: 0.13)
  ink.fill(pen, far_hills + church)
  ink.fill(pen, near_hills)
}

pub fn draw_ground(pen: Pen) {
  ink.dip(pen, ink.black)
  ink.fill(pen, grass)
  ink.stroke(pen, fence, 3.5)
}

pub fn draw_grave(pen: Pen, x: F64) {
  ink.place(
    pen,
    Vector(x, 0.0),
    () => ink.fill(pen, "M-26 2q8-14 22-14v-30h-12v-8h12v-13h8v13h12v8h-12v30q14 0 22 14Z"),
  )
}
