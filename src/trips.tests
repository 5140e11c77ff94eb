// Helpers for the tests of tripped thrusters.
import ./thrusters { Supply, Watts }

// The first `count` bow thrusters are tripped.
pub fn with_trips(count: Int, power: Watts = thrusters.full_power) -> Supply {
  Supply { power, tripped: [count >= 1, count >= 2, count >= 3] }
}
