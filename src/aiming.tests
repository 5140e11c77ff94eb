import random
import ./helpers { full_supply, with_trips }
import ./thrusters { ahead, astern }
import ./turning

fn aim_from_rest(request: Effort, present: Pods<Angle>, supply: Supply) -> Pods<Angle> {
  aim(request, Track(present, present), supply)
}

fn settled(request: Effort, present: Pods<Angle>, supply: Supply) -> Effort {
  directions = aim_from_rest(request, present, supply)
  allocation.allocate(request, directions, Limits.at_rest(request, supply)).effort(directions)
}

test "both pods point along the force when they may" {
  expect aim_from_rest(Effort { forward: 500_000 }, astern, full_supply) == ahead
  expect aim_from_rest(Effort { forward: -500_000 }, ahead, full_supply) == astern
}

test "to push abeam the pods spread, and neither crosses its sector to get there" {
  to_starboard = Effort { sideways: 600_000 }
  expect aim_from_rest(to_starboard, ahead, full_supply) == Pods { port: 1100, starboard: 700 }
  expect aim_from_rest(to_starboard, astern, full_supply) == Pods { port: 700, starboard: 1100 }
  expect aim_from_rest(Effort { sideways: -600_000 }, ahead, full_supply)
    == Pods { port: 2900, starboard: 2500 }
}

test "a trembling joystick doesn't send a pod across its sector" {
  request = Effort { forward: each(-10_000, 10_000), sideways: 600_000 }
  expect aim_from_rest(request, Pods { port: 1100, starboard: 700 }, full_supply).starboard == 700
}

test "a pod that has entered its sector carries on, until the trim is taken off" {
  track = Track {
    previous: Pods { port: 1100, starboard: 724 },
    present: Pods { port: 1094, starboard: 730 },
    crossings: binding.no_crossings,
  }

  (forward, edge) = each((-60_000, 1100), (-5000, 1100), (0, 700), (10_000, 700))
  expect aim(Effort { forward, sideways: 1_200_000 }, track, full_supply).starboard == edge
}

test "idle pods stay where they are, but not in a forbidden sector" {
  expect aim_from_rest(Effort {}, Pods { port: 950, starboard: 950 }, full_supply)
    == Pods { port: 950, starboard: 1100 }
}

test "too much sideways force brings no turn and no forward force with it" {
  // Worked by hand. The first two use all the power, and the last is limited by the bow's 900 kN.
  (supply, kilonewtons) =
    each((Supply(1_000_000), 347), (Supply(6_000_000), 1146), (full_supply, 1710))
  effort = settled(Effort { sideways: 5_000_000 }, ahead, supply)
  expect effort.sideways / 1000 == kilonewtons
    and effort.forward.abs() < 500
    and effort.turn.abs() < 500
}

fn up_to(edit rng: random.Rng, limit: Int) -> Int { rng.below(2 * limit + 1) - limit }

test "any moderate request is met, to within the pods' tenth of a degree" (
  seed: u64,
  present: Pods<Angle>,
) {
  var rng = random.new(seed)
  request = Effort {
    forward: up_to(edit rng, 800_000),
    sideways: up_to(edit rng, 900_000),
    turn: up_to(edit rng, 100_000_000),
  }

  effort = settled(request, present, full_supply)
  expect (effort.turn - request.turn).abs() < 500
  expect (effort.forward - request.forward).abs() + (effort.sideways - request.sideways).abs()
    < 2000
}

test "with a trip, too much sideways force still brings no turn and no forward force" {
  // By hand, pods at 110 and 70 degrees balance the bow's 600 or 300 kN with 90% as much.
  (trips, kilonewtons) = each((1, 1140), (2, 570), (3, 0))
  effort = settled(Effort { sideways: 5_000_000 }, ahead, with_trips(trips))
  expect effort.sideways / 1000 == kilonewtons
    and effort.forward.abs() < 500
    and effort.turn.abs() < 500
}

test "with one or two tripped, a request that leaves the bow some room is met" (
  seed: u64,
  present: Pods<Angle>,
) {
  var rng = random.new(seed)
  supply = with_trips(each(1, 2))
  bow = up_to(edit rng, supply.working_bow_thrusters() * 270_000)
  stern = up_to(edit rng, 800_000)
  request = Effort {
    forward: up_to(edit rng, 800_000),
    sideways: bow + stern,
    turn: 120 * bow - 130 * stern,
  }

  // The pods may have to come around for the turn before they set out for the sideways force.
  effort = settled(request, aim_from_rest(request, present, supply), supply)
  expect (effort.turn - request.turn).abs() < 500
  expect (effort.forward - request.forward).abs() + (effort.sideways - request.sideways).abs()
    < 2000
}

test "with all three tripped, forward force is met and sideways force isn't" (
  seed: u64,
  present: Pods<Angle>,
) {
  var rng = random.new(seed)
  request = Effort { forward: up_to(edit rng, 1_600_000), sideways: up_to(edit rng, 900_000) }
  effort = settled(request, present, with_trips(3))
  expect effort.turn.abs() < 500 and effort.sideways.abs() < 500
  expect (effort.forward - request.forward).abs() < 500
}

test "with all three tripped, the pods come around for any forward force" {
  request = each(
    Effort { forward: -20_000, sideways: 600_000 },
    Effort { forward: -21_000, sideways: 600_000 },
    Effort { forward: -1000 },
  )

  expect aim_from_rest(request, ahead, with_trips(3)) == astern
}

test "with all three tripped, the pods alone meet a moderate turn" (
  seed: u64,
  present: Pods<Angle>,
) {
  var rng = random.new(seed)
  request = Effort { forward: up_to(edit rng, 800_000), turn: up_to(edit rng, 100_000_000) }
  effort = settled(request, present, with_trips(3))
  expect (effort.turn - request.turn).abs() < 500

  // The turn brings an unasked force, and forward force only gives way to save a third as much of
  // that. By hand, the pods' lever is 130 m, or 125.8 at their widest spread of 110 and 60°.
  saved = request.turn.abs() * 10 / 1258 - effort.sideways.abs()
  expect (effort.forward - request.forward).abs() < 3 * saved + 2000
}

// The most turn that this power can buy, if the pods pushed straight abeam and nothing else
// counted. It's the closed form for power that goes as thrust to the 1.5, below the thrusters' own
// limits.
fn ideal_turn(supply: Supply) -> F64 {
  leverage = 3.0 * F64(120).powi(3) * 75.0 * 75.0 + 2.0 * F64(130).powi(3) * 130.0 * 130.0
  (leverage * F64(supply.power).powi(2)).cbrt()
}

test "on short power the turn is met, or is within a tenth of the ideal" (
  seed: u64,
  present: Pods<Angle>,
) {
  var rng = random.new(seed)
  supply = Supply(10_000 + rng.below(12_000_000))
  request = Effort {
    forward: up_to(edit rng, 2_000_000),
    sideways: up_to(edit rng, 3_000_000),
    turn: up_to(edit rng, 300_000_000),
  }

  turn = settled(request, present, supply).turn
  expect (turn - request.turn).abs() <= 1000
    or F64(turn * request.turn.sign()) > 0.9 * ideal_turn(supply)
}

// Tries every pair of directions, two degrees apart, that pushes at most 20 kN ahead or astern.
fn hardest_turn(sign: Int, supply: Supply, may_use: fn(Pods<Angle>) -> Bool) -> Int {
  var hardest = 0
  for port in 0..3600 by 20 {
    for starboard in 0..3600 by 20 {
      directions = Pods<Angle> { port, starboard }
      if not may_use(directions) { continue }
      thrusts = turning.thrusts_for_turn(sign * 1_000_000_000, directions, supply)
      effort = thrusts.effort(directions)
      if effort.forward.abs() <= 20_000 { hardest = max(hardest, sign * effort.turn) }
    }
  }

  hardest
}

fn is_ahead_of_sector(directions: Pods<Angle>, turn_sign: Int) -> Bool {
  angle.distance(0, if turn_sign > 0 { directions.port } else { directions.starboard }) < 900
}

test "whatever else is asked, the turn is met or is as hard as it can be with no push" (seed: u64) {
  var rng = random.new(seed)
  supply = Supply(min(1000 * (1 + rng.below(24_000)), thrusters.full_power))
  sign = 2 * rng.below(2) - 1

  // One pod has its sector in the way of the turn, and is only held to the best on its side of it.
  from_ahead = hardest_turn(sign, supply, pods => is_ahead_of_sector(pods, sign))
  from_astern = hardest_turn(sign, supply, pods => not is_ahead_of_sector(pods, sign))
  expect from_ahead >= from_astern >= from_ahead * 96 / 100
  for _ in 0..30 {
    present = Pods<Angle> { port: rng.below(3600), starboard: rng.below(3600) }
    request = Effort {
      forward: up_to(edit rng, 2_000_000) / (1 + rng.below(10)),
      sideways: up_to(edit rng, 2_000_000),
      turn: sign * from_ahead * (800 + rng.below(300)) / 1000,
    }

    directions = aim_from_rest(request, present, supply)
    hardest = if is_ahead_of_sector(directions, sign) { from_ahead } else { from_astern }
    turn = settled(request, present, supply).turn
    expect sign * turn >= min(sign * request.turn, hardest) - 500
  }
}

test "what the thrusters give flat out is given when it's asked for" (seed: u64) {
  var rng = random.new(seed)
  for _ in 0..10 {
    // The pods push together within 45 degrees of ahead, and turn the ship the way the bow does.
    sign = 2 * rng.below(2) - 1
    radians = (F64(-sign) * 45.0 * rng.float()).to_radians()
    stern = thrusters.newtons(1_600_000.0 * radians.sin())
    request = Effort {
      forward: thrusters.newtons(1_600_000.0 * radians.cos()),
      sideways: sign * 900_000 + stern,
      turn: 120 * sign * 900_000 - 130 * stern,
    }

    var directions = ahead
    while directions != aim_from_rest(request, directions, full_supply) {
      directions = aim_from_rest(request, directions, full_supply)
    }

    // A tenth of a degree is 2.8 kN at the stern, and takes 3 kN off the bow.
    effort = settled(request, directions, full_supply)
    expect (effort.turn - request.turn).abs() <= 500
    expect (effort.forward - request.forward).abs() + (effort.sideways - request.sideways).abs()
      < 7000
  }
}

test "a turn that's easy is met at rest, however small it is" (seed: u64) {
  var rng = random.new(seed)
  for trips in 0..=3 {
    // As many turns have one digit of kN·m as have four, and either force is often left out.
    for digits in 1..=4 {
      request = Effort {
        forward: up_to(edit rng, 2000) / 4.pow(rng.below(6)) * 1000 * rng.below(2),
        sideways: up_to(edit rng, 2000) / 4.pow(rng.below(6)) * 1000 * rng.below(2),
        turn: (1 + rng.below(10.pow(digits))) * 1000 * (2 * rng.below(2) - 1),
      }

      present = Pods<Angle> { port: rng.below(3600), starboard: rng.below(3600) }
      supply = with_trips(trips, 1000 * (200 + rng.below(17_801)))
      expect (settled(request, present, supply).turn - request.turn).abs() <= 500
    }
  }
}

test "in a blackout, the pods don't come around even for a turn that only they could give" {
  request = Effort { turn: each(1000, -400_000_000) }
  expect aim_from_rest(request, astern, with_trips(3, 0)) == astern
}
