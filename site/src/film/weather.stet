// What falls from the sky, or rises into it.
import ../rules/fate { Peril }
import ../rules/luck
import ../rules/story { Scene }
import ../tints { Tint }
import ../vector { Vector }
import ./farmhouse
import ./ink { Pen }

const rick = Vector(-320.0, 0.0)
const firelight = Tint { red: 255.0, green: 150.0, blue: 70.0 }
const white = "rgb(255 255 255 / 0.8)"

pub type Weather = fair | rain | storm | starlight | snow | fire

pub table during(scene: Scene, peril: Peril) -> Weather {
  :peril or :pear_saved(_) or :pear_lost | :storm => :storm
  :peril or :pear_saved(_) or :pear_lost | :frost => :starlight
  :peril or :pear_saved(_) or :pear_lost | :fire  => :fire
  :knock or :turned_away or :too_proud   | _      => :snow
  :rose_takes_in(guest)                  | _      => if guest.is_family { :snow } else { :rain }
  :room_given(_)                         | _      => :starlight
  :funeral                               | _      => :rain
  _                                      | _      => :fair
}

// `strength` falls from 1 to 0 as a storm blows over or a fire is put out.
pub fn draw(pen: Pen, weather: Weather, strength: F64, seconds: F64) {
  match weather {
    :fair => draw_birds(pen, seconds)
    :rain => draw_rain(pen, 0.15, strength, seconds)
    :storm => draw_rain(pen, 1.3, strength, seconds)
    :starlight => draw_stars(pen, seconds)
    :snow => draw_snow(pen, seconds)
    :fire => draw_fire(pen, strength, seconds)
  }
}

// Where a drop or a flake is, when it has fallen through the sky `falls` times.
fn falling(n: Int, falls: F64) -> Vector {
  Vector(900.0 * luck.wobble(n, 0), 700.0 * ((luck.fraction(n, 1) + falls) % 1.0) - 700.0)
}

fn draw_birds(pen: Pen, seconds: F64) {
  ink.dip(pen, "rgb(7 8 13 / 0.6)")
  for n in 0..5 {
    at = Vector(
      (seconds * 34.0 + 250.0) % 1600.0 - 800.0 + 70.0 * luck.wobble(n, 0),
      -290.0 + 35.0 * luck.wobble(n, 1),
    )
    tip = 4.0 * (seconds * 8.0 + F64(n)).sin()
    ink.place(pen, at, () => ink.stroke(pen, "M-8 {tip}Q-3-4 0 0Q3-4 8 {tip}", 1.4))
  }
}

fn draw_rain(pen: Pen, slant: F64, strength: F64, seconds: F64) {
  var streaks = ""
  for n in 0..420 {
    at = falling(n, 1.1 * seconds)
    streaks.add("M{at.x + slant * at.y} {at.y}l{22.0 * slant} 22")
  }

  ink.dip(pen, "rgb(255 255 255 / {0.4 * strength})")
  ink.stroke(pen, streaks, 1.0)
}

fn draw_stars(pen: Pen, seconds: F64) {
  ink.dip(pen, white)
  ink.fill(pen, "M-370-320a30 30 0 1 0 26 46a27 27 0 0 1-26-46Z")
  for n in 0..200 {
    ink.disk(pen, falling(n, 0.0) - Vector(0.0, 170.0), 0.9 + 0.5 * (2.0 * seconds + F64(n)).sin())
  }
}

fn draw_snow(pen: Pen, seconds: F64) {
  ink.dip(pen, white)
  for n in 0..520 {
    size = 0.8 + 1.6 * luck.fraction(n, 2)
    ink.disk(
      pen,
      falling(n, 0.035 * size * seconds) + Vector(9.0 * (seconds + F64(n)).sin(), 0.0),
      size,
    )
  }
}

fn draw_fire(pen: Pen, strength: F64, seconds: F64) {
  farmhouse.glow(pen, rick - Vector(0.0, 80.0), 1.0 + 280.0 * strength, firelight)
  ink.dip(pen, firelight.css(light: 1.4, alpha: 0.6))
  for n in 0..90 {
    age = (luck.fraction(n, 0) + 0.7 * seconds) % 1.0
    at = rick + Vector(
      42.0 * luck.wobble(n, 1) * (1.0 - age) + 90.0 * age * age,
      -50.0 - 170.0 * age * strength,
    )
    ink.place(
      pen,
      at,
      () => ink.fill(pen, "M0 0Q-26-14 6-56Q0-30 12-18Q14-4 0 0Z"),
      size: strength * (1.0 - age),
    )
  }

  ink.dip(pen, ink.black)
  ink.place(pen, rick, () => ink.fill(pen, "M-46 2L-52-48H-60L0-104L60-48H52L46 2Z"))
}
