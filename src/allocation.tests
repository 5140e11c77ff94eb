import random
import ./helpers { full_supply, in_kilonewtons, with_trips }
import ./thrusters { Supply, Watts, ahead }

const loosest_limits = Limits.any_push(full_supply)
const to_starboard = Pods<Angle> { port: 1100, starboard: 700 }

fn given(request: Effort, directions: Pods<Angle>, supply: Watts = thrusters.full_power) -> Effort {
  allocate(request, directions, Limits.any_push(Supply(supply))).effort(directions)
}

test "going ahead is shared equally by the pods" {
  thrusts = allocate(in_kilonewtons(1000, 0, 0), ahead, Limits.any_push(with_trips(each(0..=3))))
  expect thrusts.bow == [0, 0, 0]
  expect (thrusts.pods.port - 500_000).abs() < 10 and (thrusts.pods.starboard - 500_000).abs() < 10
}

test "nothing runs with the joystick centered, or in a blackout" (directions: Pods<Angle>) {
  expect allocate(Effort {}, directions, loosest_limits) == thrusters.stopped
  expect allocate(in_kilonewtons(100, 100, 100), directions, Limits.any_push(Supply(0)))
    == thrusters.stopped
}

test "pods that face each other don't push against each other for nothing" {
  directions =
    each(Pods<Angle> { port: 963, starboard: 2772 }, Pods<Angle> { port: 900, starboard: 2700 })
  expect allocate(Effort {}, directions, loosest_limits) == thrusters.stopped
}

test "the bow doesn't push sideways until the stern can balance it" {
  expect allocate(in_kilonewtons(0, 600, 0), ahead, loosest_limits) == thrusters.stopped
}

test "as power falls, the sideways force gives way, and the turn is met for as long as it can be" {
  request = in_kilonewtons(0, 1000, -60_000)
  var sideways = request.sideways + 10
  for tenths in reverse 0..100 {
    effort = given(request, to_starboard, tenths * 100_000)
    is_turn_met = (effort.turn - request.turn).abs() <= turn_tolerance
    expect is_turn_met == (tenths >= 16)  // By hand, this turn takes at least 1.503 MW.
    if is_turn_met { expect effort.sideways <= sideways }
    if tenths >= 80 { expect (effort.sideways - request.sideways).abs() < 10 }
    sideways = effort.sideways + 10
  }
}

// Generated numbers lean small, so these tests draw their own from a seed.
fn any_directions(edit rng: random.Rng) -> Pods<Angle> {
  Pods { port: rng.below(3600), starboard: rng.below(3600) }
}

fn any_thrusts(edit rng: random.Rng, directions: Pods<Angle>, supply: Supply) -> Thrusts {
  Thrusts {
    bow: supply.run_bow_thrusters(rng.below(600_001) - 300_000),
    pods: Pods {
      port: if Pod.port.forbids(directions.port) { 0 } else { rng.below(800_001) },
      starboard: if Pod.starboard.forbids(directions.starboard) { 0 } else { rng.below(800_001) },
    },
  }
}

test "a request that some setting meets is met, on about that setting's power" (seed: u64) {
  var rng = random.new(seed)
  directions = any_directions(edit rng)
  trips = each(0..=3)
  setting = any_thrusts(edit rng, directions, with_trips(trips))
  request = setting.effort(directions)
  limits = Limits.any_push(with_trips(trips, setting.power() + 100))
  effort = allocate(request, directions, limits).effort(directions)
  expect (effort.turn - request.turn).abs() <= turn_tolerance
  expect (effort.forward - request.forward).abs() + (effort.sideways - request.sideways).abs()
    < 1000
}

test "no setting on a grid comes closer to the turn" (seed: u64) {
  var rng = random.new(seed)
  directions = any_directions(edit rng)
  supply = with_trips(each(0..=3), rng.below(thrusters.full_power))
  request =
    in_kilonewtons(rng.below(4000) - 2000, rng.below(4000) - 2000, rng.below(600_000) - 300_000)
  missed =
    turn_missed(allocate(request, directions, Limits.any_push(supply)), request.turn, directions)
  for each_bow_thruster in -300_000..=300_000 by 50_000 {
    for port in 0..=800_000 by 100_000 {
      for starboard in 0..=800_000 by 100_000 {
        other = Thrusts {
          bow: supply.run_bow_thrusters(each_bow_thruster),
          pods: Pods { port, starboard },
        }

        if not is_safe(other, directions, Limits.any_push(supply)) { continue }
        expect missed <= turn_missed(other, request.turn, directions) + turn_tolerance
      }
    }
  }
}

test "the formula for a turn is safe, and comes as close as the search does" (seed: u64) {
  var rng = random.new(seed)
  trips = each(0..=3)
  for power in [0, 50, 51, rng.below(100_000), rng.below(18_000_000), 18_000_000] {
    supply = with_trips(trips, power)
    directions = any_directions(edit rng)
    turn = rng.below(700_000_000) - 350_000_000
    by_formula = turning.thrusts_for_turn(turn, directions, supply)
    by_search = search_for_thrusts(Effort { turn }, directions, Limits.any_push(supply))
    expect is_safe(by_formula, directions, Limits.any_push(supply))
    gap = turn_missed(by_formula, turn, directions) - turn_missed(by_search, turn, directions)
    expect gap.abs() <= 500
  }
}

test "with both pods in their sectors, the most turn is the bow's 900 kN at 120 m" {
  blocked = Pods<Angle> { port: 2700, starboard: 900 }
  sign = each(1, -1)
  expect can_meet_turn(sign * 108_000_000, blocked, loosest_limits)
  expect not can_meet_turn(sign * 108_001_000, blocked, loosest_limits)
}

test "the bow thrusters that work share the load equally, each within its limit" {
  (tripped, turn, bow) = each(
    ([false, true, false], 48_000, [200_000, 0, 200_000]),
    ([true, false, false], 108_000, [0, 300_000, 300_000]),
    ([true, true, false], -24_000, [0, 0, -200_000]),
    ([false, true, true], -108_000, [-300_000, 0, 0]),
    ([true, true, true], 108_000, [0, 0, 0]),
  )

  blocked = Pods<Angle> { port: 2700, starboard: 900 }
  limits = Limits.any_push(Supply { power: thrusters.full_power, tripped })
  thrusts = allocate(in_kilonewtons(0, 0, turn), blocked, limits)
  expect thrusts.bow == bow and thrusts.effort(blocked).turn == 120 * bow.sum()
}

test "at rest, no drawn setting comes closer to the turn without an unasked push" (seed: u64) {
  var rng = random.new(seed)
  directions = any_directions(edit rng)
  supply = with_trips(each(0..=3), rng.below(thrusters.full_power))
  request =
    in_kilonewtons(rng.below(600) - 300, rng.below(4000) - 2000, rng.below(600_000) - 300_000)
  (low, high) = (min(request.forward, 0) - 20_000, max(request.forward, 0) + 20_000)
  thrusts = allocate(request, directions, Limits.at_rest(request, supply))
  expect low <= thrusts.effort(directions).forward <= high
  for _ in 0..2000 {
    other = any_thrusts(edit rng, directions, supply)
    if other.power() > supply.power or not (low <= other.effort(directions).forward <= high) {
      continue
    }

    expect turn_missed(thrusts, request.turn, directions)
      <= turn_missed(other, request.turn, directions) + turn_tolerance
  }
}
