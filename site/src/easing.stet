// Curves for anything that moves or fades.

// Goes steadily from 0 to 1 as `value` goes from `start` to `end`, and is level outside them.
pub fn ramp(value: F64, start: F64, end: F64) -> F64 {
  ((value - start) / (end - start)).clamp(0.0, 1.0)
}

// The same, but it starts and stops gently.
pub fn ease(value: F64, start: F64, end: F64) -> F64 {
  share = ramp(value, start, end)
  share * share * (3.0 - 2.0 * share)
}

expect ramp(1.0, 2.0, 6.0) == 0.0 and ramp(3.0, 2.0, 6.0) == 0.25 and ease(9.0, 2.0, 6.0) == 1.0
