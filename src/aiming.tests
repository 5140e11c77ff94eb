import random
import ./thrusters { full_power }

const ahead = Pods<Angle> { port: 0, starboard: 0 }
const astern = Pods<Angle> { port: 1800, starboard: 1800 }

fn settled(request: Effort, present: Pods<Angle>, available: Watts) -> Effort {
  directions = aim(request, present, available)
  allocation.allocate(request, directions, available).effort(directions)
}

test "both pods point along the force when they may" {
  expect aim(Effort { forward: 500_000 }, astern, full_power) == ahead
  expect aim(Effort { forward: -500_000 }, ahead, full_power) == astern
}

test "to push abeam the pods spread, and neither crosses its sector to get there" {
  to_starboard = Effort { sideways: 600_000 }
  expect aim(to_starboard, ahead, full_power) == Pods { port: 1100, starboard: 700 }
  expect aim(to_starboard, astern, full_power) == Pods { port: 700, starboard: 1100 }
  expect aim(Effort { sideways: -600_000 }, ahead, full_power)
    == Pods { port: 2900, starboard: 2500 }
}

test "a trembling joystick doesn't send a pod across its sector" {
  request = Effort { forward: each(-10_000, 10_000), sideways: 600_000 }
  expect aim(request, Pods { port: 1100, starboard: 700 }, full_power).starboard == 700
}

test "idle pods stay where they are, but not in a forbidden sector" {
  expect aim(Effort {}, Pods { port: 950, starboard: 950 }, full_power)
    == Pods { port: 950, starboard: 1100 }
}

test "too much sideways force brings no turn and no forward force with it" {
  // Worked by hand. The first two use all the power, and the last is limited by the bow's 900 kN.
  (available, kilonewtons) = each((1_000_000, 347), (6_000_000, 1146), (full_power, 1710))
  effort = settled(Effort { sideways: 5_000_000 }, ahead, available)
  expect effort.sideways / 1000 == kilonewtons
    and effort.forward.abs() < 500
    and effort.turn.abs() < 500
}

fn up_to(edit rng: random.Rng, limit: Int) -> Int { rng.below(2 * limit + 1) - limit }

test "any moderate request is met, to within the pods' tenth of a degree" (
  seed: u64,
  present: Pods<Angle>,
) {
  var rng = random.new(seed)
  request = Effort {
    forward: up_to(edit rng, 800_000),
    sideways: up_to(edit rng, 900_000),
    turn: up_to(edit rng, 100_000_000),
  }

  effort = settled(request, present, full_power)
  expect (effort.turn - request.turn).abs() < 500
  expect (effort.forward - request.forward).abs() + (effort.sideways - request.sideways).abs()
    < 2000
}

// The most turn that this power can buy, if the pods pushed straight abeam and nothing else
// counted. It's the closed form for power that goes as thrust to the 1.5, below the thrusters' own
// limits.
fn ideal_turn(available: Watts) -> F64 {
  leverage = 3.0 * F64(120).powi(3) * 75.0 * 75.0 + 2.0 * F64(130).powi(3) * 130.0 * 130.0
  (leverage * F64(available).powi(2)).cbrt()
}

test "on short power the turn is met, or is within a tenth of the ideal" (
  seed: u64,
  present: Pods<Angle>,
) {
  var rng = random.new(seed)
  available = 10_000 + rng.below(12_000_000)
  request = Effort {
    forward: up_to(edit rng, 2_000_000),
    sideways: up_to(edit rng, 3_000_000),
    turn: up_to(edit rng, 300_000_000),
  }

  turn = settled(request, present, available).turn
  expect (turn - request.turn).abs() <= 1000
    or F64(turn * request.turn.sign()) > 0.9 * ideal_turn(available)
}
