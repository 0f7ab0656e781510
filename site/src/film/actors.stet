// Where someone is in a frame, and what they're doing.
import ../rules/people { Person }

pub type Prop =
  | nothing
  | paper
  | bag
  | lantern
  | flowers
  | axe
  | bucket
  | fiddle
  | rifle
  | spade
  | rope

// Angles are in radians. An arm hangs at 0, points ahead at 1.6, and is straight up at 3.1.
pub data Actor {
  who: Person,
  x: F64,
  lift: F64 = 0.0,
  facing: F64 = 1.0,
  stride: F64 = 0.0,
  lean: F64 = 0.0,
  arm: F64 = 0.3,
  prop: Prop = :nothing,
}

pub fn standing(who: Person, x: F64) -> Actor { Actor { who, x } }

// The legs swing with the ground that's covered, and come together at each end of the walk.
pub fn walking(who: Person, from: F64, to: F64, share: F64) -> Actor {
  x = from + (to - from) * share
  pace = min(1.0, min((x - from).abs(), (to - x).abs()) / 10.0)
  stride = pace * (x / 9.0).sin()
  Actor { who, x, facing: if to < from { -1.0 } else { 1.0 }, stride, arm: 0.3 + 0.25 * stride }
}

pub fn Actor.turned(self) -> Actor { Actor { ..self, facing: -@facing } }
pub fn Actor.leaning(self, lean: F64) -> Actor { Actor { ..self, lean } }
pub fn Actor.reaching(self, arm: F64) -> Actor { Actor { ..self, arm } }
pub fn Actor.holding(self, prop: Prop) -> Actor { Actor { ..self, prop } }

// In these, `time` runs from 0 to 1 over a scene.
pub fn Actor.waving(self, time: F64) -> Actor { @reaching(2.3 + 0.35 * (time * 34.0).sin()) }
pub fn Actor.talking(self, time: F64) -> Actor { @reaching(1.1 + 0.3 * (time * 20.0).sin()) }

pub fn Actor.dancing(self, time: F64) -> Actor {
  beat = (time * 25.0 + F64(Int(@who))).sin()
  Actor { ..self, lift: 13.0 * beat.abs(), stride: beat, lean: 0.07 * beat, arm: 2.0 + 0.3 * beat }
}
