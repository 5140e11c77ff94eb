// Directions on the ship, in tenths of a degree clockwise from the bow. They're whole numbers so
// that a pod is exactly inside its forbidden sector or outside it.

pub const degree = 10
const full_circle = 360 * degree

pub type Angle = Int where 0 <= it < full_circle

pub fn wrap(tenths: Int) -> Angle { tenths.floor_mod(full_circle) }

// The shorter way from one angle to another, which is positive if it's clockwise.
pub fn offset(from: Angle, to: Angle) -> Int {
  clockwise = wrap(to - from)
  if clockwise <= full_circle / 2 { clockwise } else { clockwise - full_circle }
}

pub fn distance(a: Angle, b: Angle) -> Int {
  claim result == min((a - b).abs(), 3600 - (a - b).abs())

  offset(a, b).abs()
}

pub fn move_toward(from: Angle, to: Angle, max_step: Angle) -> Angle {
  claim distance(from, result) <= max_step
  claim distance(result, to) == max(distance(from, to) - max_step, 0)

  wrap(from + offset(from, to).clamp(-max_step, max_step))
}

pub fn to_degrees(angle: Angle) -> F64 { F64(angle) / F64(degree) }

pub fn to_radians(angle: Angle) -> F64 { to_degrees(angle).to_radians() }

// The direction of a force with these parts.
pub fn of_force(forward: F64, sideways: F64) -> Angle {
  tenths = sideways.atan2(forward).to_degrees() * F64(degree)
  wrap(tenths.round().to_int() else panic("a force is a number"))
}

test move_toward {
  0, 900, 6  => 6
  2, 2700, 6 => 3596
  3598, 1, 6 => 1
  0, 1800, 6 => 6
}

test of_force {
  1.0, 0.0   => 0
  0.0, 1.0   => 900
  -1.0, -1.0 => 2250
}
