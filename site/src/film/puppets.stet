// The cut-paper people. Each is drawn facing right, with their feet at the origin.
import browser
import ../easing { ramp }
import ../rules/people { Person }
import ../tints { Tint }
import ../vector { Vector }
import ./actors { Actor, Prop }
import ./farmhouse
import ./ink { Pen }

const head = "M-7-91a8 8 0 0 1 15.5-3l3.5 6l-3 1l-.5 4l-5 1v5h-6v-7q-4-2-4-7Z"
const gown = "M-3-80h6q9 8 5 14l-4 7Q15-35 19-8Q-2-4-23-8Q-22-50-5-59l-3-16Z"
const bustle = "M-3-80h6q12 8 6 15l-5 6Q12-35 13-6H-38Q-22-18-24-36Q-30-60-5-59l-3-16Z"
const bloomers = "M-3-80h6q9 8 5 14l-4 7Q20-34 8-24H-10Q-22-36-5-59l-3-16Z"
const pinafore = "M-3-80h6q7 8 4 14l-2 6Q15-42 20-22Q0-16-22-22Q-17-46-5-60l-3-15Z"
const tailcoat = "M-4-81h8l6 8l-1 30h-8l-17 14l7-26v-20Z"
const greatcoat = "M-4-81h8l6 8l3 48h-28l6-30v-20Z"
const sash = "M-5-63h11v5h-11l-11 8l-2-15Z"
const hair_ribbon = "M-4-99l-13-10q-5 8-1 14Zl5-15q8 3 9 10Z"
const hair_flower = "M-12-99a3 3 0 0 1 4-4a3 3 0 0 1 5 4a3 3 0 0 1-4 4a3 3 0 0 1-5-4Z"
const lamplight = Tint { red: 255.0, green: 240.0, blue: 190.0 }

table clothes(who: Person) -> Str {
  :mary or :mary_ann or :lacemaker     => gown
  :mary_ann_lee                        => bustle
  :ann_lee                             => bloomers
  :rose or :foundling                  => gown
  :lee or :clerk or :suitor or :dealer => tailcoat
  :soldier or :postman                 => greatcoat
}

// A hat is how one silhouette is told from another.
table hat(who: Person) -> Str {
  :mary         => "M14-101Q-4-107-11-95l-4 13l14-3Z"
  :mary_ann     => "M-13-101a6 6 0 1 1 0 .1ZM8-96Q-8-106-10-88q-1 9-6 13q10 0 13-10Z"
  :ann_lee      => "M-15-95l31-4v-2l-7 1l-1-7l-17 2l1 7l-7 1Z"
  :lee          => "M-14-93l28-7l-1-2l-4 1C6-115-13-110-10-96l-5 1Z"
  :mary_ann_lee => "M-27-90Q0-94 27-103L9-103L6-112H-6Q-14-136-39-119Q-18-122-10-106L-10-98Z"
  :rose         => "M8-96Q-10-106-10-88l-3 11l10-6Z"
  :clerk        => "M-4-94Q-10-110-24-113Q-19-98-4-92ZM7-85l3 13l-9-9Z"
  :soldier      => "M-15-94h31l-7-4Q0-109-8-98Z"
  :foundling    => "M-9-93Q-2-108 9-97ZM-6-90l-12 4l2 4Z"
  :lacemaker    => "M10-98Q-6-108-11-91L-19-58L6-70L-1-86Z"
  :suitor       => "M-9-94l26-1l-8-4Q-2-107-10-99Z"
  :postman      => "M-8-95h24l-8-3l1-9h-16Z"
  :dealer       => "M-13-96h27v-2h-6l2-23h-19l2 23h-6Z"
}

expect Set.of(Person.all.map(who => hat(who))).size == Person.all.size

// Each is drawn from the hand that holds it.
table shape(prop: Prop) -> Str {
  :nothing => ""
  :paper   => "M-1 3l5-24l17 3l-5 24Z"
  :bag     => "M-2 0h4v5h11v18h-26v-18h11Z"
  :lantern => "M-1 0h2v4l6 5h-14l6-5ZM-6 9h1.5v13h9v-13h1.5v16h-12Z"
  :flowers => "M-1 3l3-14a4 4 0 1 1 3-7a4 4 0 1 1 6 4a4 4 0 1 1-4 6Z"
  :axe     => "M-6 5l30-38l-4-5l4-4l18 7q-1 9-8 13l-7-8l-30 37Z"
  :bucket  => "M-1 0h2l8 9l-2 16h-14l-2-16Z"
  :fiddle  => "M-25-7a6 6 0 1 1 9-2a5 5 0 0 1 8 2l15 3v3l-16-2a5 5 0 0 1-8 2a6 6 0 0 1-8-6ZM-22 12l14-38l1 1l-14 38Z"
  :rifle   => "M2 5l-32-58l2-1l35 56Z"
  :spade   => "M-5-6h10v3h-3v36h5v14q-7 9-14 0v-14h6v-36h-4Z"
  :rope    => "M-22 40Q-16 8 0-1L104-58v3L1 2Q-13 9-20 40Z"
}

table born(who: Person) -> F64 {
  :rose      => 1882.0
  :foundling => 1911.0
  else       => 1850.0
}

pub fn draw(pen: Pen, actor: Actor, year: Int) {
  growth = ramp(F64(year) - born(actor.who), 5.0, 19.0)
  ink.place(
    pen,
    Vector(actor.x, -actor.lift),
    () => draw_figure(pen, actor, growth < 1.0),
    size: 0.68 + 0.5 * growth,
    turn: actor.lean,
    facing: actor.facing,
  )
}

fn draw_figure(pen: Pen, actor: Actor, is_child: Bool) {
  elbow = Vector(0.0, -74.0) + limb(actor.arm - 0.2)
  hand = elbow + limb(actor.arm + 0.25)
  far_hand = -6.0 * actor.stride - 6.0
  if actor.prop == :lantern {
    farmhouse.glow(pen, hand + Vector(0.0, 15.0), 60.0, lamplight)
  }

  ink.dip(pen, ink.black)
  for foot in [3.0 + 12.0 * actor.stride, -3.0 - 12.0 * actor.stride] {
    ink.stroke(pen, "M0-48L{2.0 + 0.7 * foot}-24L{foot}-2h6", 5.0)
  }

  ink.fill(pen, head)
  ink.fill(pen, hat(actor.who))
  ink.fill(pen, if is_child { pinafore } else { clothes(actor.who) })
  ink.stroke(pen, "M{far_hand}-50L-13-62L-2-75L{elbow.x} {elbow.y}L{hand.x} {hand.y}", 4.0)
  ink.place(pen, hand, () => ink.fill(pen, shape(actor.prop)))

  // Rose is tinted by hand, in every frame.
  if actor.who == :rose {
    ink.dip(pen, tints.rose.css(light: 0.92))
    ink.fill(pen, sash)
    ink.fill(pen, if is_child { hair_ribbon } else { hair_flower })
  }
}

fn limb(angle: F64) -> Vector { Vector(angle.sin(), angle.cos()) * 16.0 }
