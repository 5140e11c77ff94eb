// What several modules' tests share.
import random
import ./quay { Berth }
import ./thrusters { Effort, Supply, Watts }

// Full power, with nothing tripped.
pub const full_supply = Supply(thrusters.full_power)

// The first `count` bow thrusters are tripped.
pub fn with_trips(count: Int, power: Watts = thrusters.full_power) -> Supply {
  Supply { power, tripped: [count >= 1, count >= 2, count >= 3] }
}

pub fn in_kilonewtons(forward: Int, sideways: Int, turn: Int) -> Effort {
  Effort { forward: forward * 1000, sideways: sideways * 1000, turn: turn * 1000 }
}

// A berth at the origin, heading north, so the quay's face is at 18 m east.
pub const origin = Berth { north_m: 0, east_m: 0, heading_deg: 0, side: :starboard }

// Draws a number that's up to `limit` either way.
pub fn within(edit rng: random.Rng, limit: F64) -> F64 { (2.0 * rng.float() - 1.0) * limit }
