// The great scheme, in the paddock beside the house.
import math { tau }
import ../rules/fate { Venture }
import ../rules/luck
import ../vector { Vector }
import ./ink { Pen }

const paddock = Vector(500.0, 0.0)

const sheep = "M-19-14a8 8 0 0 1-3-14a8 8 0 0 1 13-6a9 9 0 0 1 15 0a8 8 0 0 1 10 0l-3-6l8 3q8 0 12 10q-3 5-12 1a9 9 0 0 1-7 13v13h-4v-12h-22v12h-4Z"
const goose = "M-22-28q10 6 26 2q6-4 3-20q2-9 9-4l8 4l-10 2q8 30-12 33v9h5v2h-8v-11q-17-2-21-17Z"
const wing = "M4 0Q4-24-18-36Q-10-16-14 0Z"
const skep = "M-20-22Q-21-62 0-62T20-22h4v4h-5v18h-4v-18h-30v18h-4v-18h-5v-4ZM-4-22h8q-4-12-8 0Z"
const mill = "M-40 2L-22-160Q0-196 22-160L40 2Z"
const sail = "M0 0V-118H26V-28H0M13-28V-118M0-46H26M0-64H26M0-82H26M0-100H26"
const horse = "M-46-92Q-20-92 14-96Q28-130 48-134l2-10l6 10l24 28l-7 8l-22-10Q44-84 40-66Q30-52-8-56Q-56-44-54-82Q-66-74-66-40Q-82-84-46-92Z"
const tower = "M-38 2L-32-200H-42V-240H-28V-228H-16V-240H-2V-222L12-214L16-196L32-186L38 2ZM-7-140H7V-166Q0-182-7-166ZM-7-66H7V-92Q0-108-7-92Z"

// `absence` runs from 1 to 0 as the scheme is got up, and back again if it fails.
pub fn draw(pen: Pen, venture: Venture, absence: F64, is_failing: Bool, seconds: F64) {
  facing = if is_failing { 1.0 } else { -1.0 }
  ink.place(pen, paddock, () => match venture {
    :sheep => draw_sheep(pen, absence, facing, seconds)
    :geese => draw_geese(pen, absence, facing, seconds)
    :bees => draw_bees(pen, absence, seconds)
    :windmill => ink.place(
      pen,
      Vector(0.0, 300.0 * absence * absence),
      () => draw_windmill(pen, absence, seconds),
    )
    :racehorse =>
      ink.place(pen, Vector(450.0 * absence, 0.0), () => draw_horse(pen, absence), facing: facing)
    :tower =>
      ink.place(pen, Vector(0.0, 220.0 * absence), () => ink.fill(pen, tower), turn: 0.7 * absence)
  })
}

fn draw_sheep(pen: Pen, absence: F64, facing: F64, seconds: F64) {
  for n in 0..4 {
    hop = 9.0 * (absence * (40.0 + 5.0 * F64(n))).sin().abs()
    at = Vector(62.0 * F64(n) - 50.0 + 420.0 * absence, -hop)
    ink.place(
      pen,
      at,
      () => ink.fill(pen, sheep),
      turn: 0.05 * (seconds + F64(n)).sin(),
      facing: facing,
    )
  }
}

fn draw_geese(pen: Pen, absence: F64, facing: F64, seconds: F64) {
  for n in 0..5 {
    at = Vector(46.0 * F64(n) - 60.0 + 300.0 * absence, -absence * (440.0 + 40.0 * F64(n)))
    ink.place(
      pen,
      at,
      () => ink.fill(pen, goose),
      turn: 0.15 * (2.0 * seconds + F64(n)).sin(),
      facing: facing,
    )
    if absence > 0.0 {
      ink.place(
        pen,
        at - Vector(0.0, 22.0),
        () => ink.fill(pen, wing),
        turn: 0.8 * (12.0 * seconds + F64(n)).sin(),
        facing: facing,
      )
    }
  }
}

fn draw_bees(pen: Pen, absence: F64, seconds: F64) {
  for n in 0..3 {
    ink.place(pen, Vector(62.0 * F64(n) - 45.0, 0.0), () => ink.fill(pen, skep))
  }

  swarm = Vector(20.0 + 380.0 * absence, -100.0 - 200.0 * absence)
  for n in 0..50 {
    orbit = Vector.at_angle(3.0 * seconds * luck.wobble(n, 0) + F64(n)) * luck.fraction(n, 1)
    ink.disk(pen, swarm + Vector(90.0 * orbit.x, 40.0 * orbit.y), 1.6)
  }
}

fn draw_windmill(pen: Pen, absence: F64, seconds: F64) {
  ink.fill(pen, mill)
  spin = if absence > 0.0 { 0.6 } else { -0.8 * seconds }
  for n in 0..4 {
    ink.place(
      pen,
      Vector(0.0, -165.0),
      () => ink.stroke(pen, sail, 3.0),
      turn: spin + tau * F64(n) / 4.0,
    )
  }
}

fn draw_horse(pen: Pen, absence: F64) {
  ink.fill(pen, horse)
  for n, hip in [-44.0, -32.0, 20.0, 32.0] {
    swing = 20.0 * (absence * (36.0 + F64(n))).sin() * (if n % 2 == 0 { 1.0 } else { -1.0 })
    ink.stroke(pen, "M{hip}-66L{hip + swing - 3.0}-30L{hip + 1.2 * swing}-2", 7.0)
  }
}
