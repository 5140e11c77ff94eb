import random
import ./helpers { full_supply, in_kilonewtons, with_trips }

fn settle(edit propulsion: Propulsion) {
  while not propulsion.is_at_rest() { propulsion.advance() }
}

fn settle_at(edit propulsion: Propulsion, request: Effort, supply: Supply) {
  propulsion.set(request, supply)
  settle(edit propulsion)
}

fn any_request(edit rng: random.Rng) -> Effort {
  Effort {
    forward: (rng.below(2_000_000) - 1_000_000) / (1 + rng.below(10)),
    sideways: rng.below(3_000_000) - 1_500_000,
    turn: rng.below(400_000_000) - 200_000_000,
  }
}

// Up to `most` either way, and as often small as large.
fn any_size(edit rng: random.Rng, most: Int) -> Int {
  (rng.below(2 * most + 1) - most) / 3.pow(rng.below(6))
}

// Swiveling

test "going astern takes 30 seconds of swiveling, and never pushes ahead" {
  var propulsion = Propulsion()
  propulsion.set(Effort { forward: -600_000 }, full_supply)
  for _ in 0..300 {
    expect not propulsion.is_at_rest() and propulsion.delivered().forward <= 0
    propulsion.advance()
  }

  expect propulsion.directions() == Pods { port: 1800, starboard: 1800 }
  expect (propulsion.delivered().forward + 600_000).abs() < 10
}

test "a pod stops while it crosses its sector, and the others hold the turn" {
  var propulsion = Propulsion()
  request = Effort { forward: 300_000, sideways: 300_000, turn: -40_000_000 }
  settle_at(edit propulsion, request, full_supply)
  expect propulsion.thrusts.pods.starboard > 100_000

  propulsion.set(Effort { ..request, forward: -300_000 }, full_supply)
  var steps_in_sector = 0
  while not propulsion.is_at_rest() {
    propulsion.advance()
    expect (propulsion.delivered().turn - request.turn).abs() <= 500
    if 700 < propulsion.directions().starboard < 1100 {
      expect propulsion.thrusts.pods.starboard == 0
      steps_in_sector += 1
    }
  }

  expect steps_in_sector >= 66 and propulsion.thrusts.pods.starboard > 100_000
}

test "the pods come to rest though a console repeats its request at every step" (seed: u64) {
  var rng = random.new(seed), propulsion = Propulsion()
  request = Effort {
    forward: rng.below(1_000_000) - 500_000,
    sideways: rng.below(4_000_000) - 2_000_000,
    turn: rng.below(600_000_000) - 300_000_000,
  }

  supply = Supply(rng.below(thrusters.full_power))
  for _ in 0..400 {
    propulsion.set(request, supply)
    if propulsion.is_at_rest() { break }
    propulsion.advance()
  }

  propulsion.set(request, supply)
  expect propulsion.is_at_rest()
}

test "a pod crosses its sector for a turn only if a trip leaves it too weak where it is" {
  (trips, forward, turn, edge) = each(
    (0, 0, 400_000, 2500),
    (1, 0, 400_000, 2500),
    (2, 0, 400_000, 2900),
    (3, 0, 400_000, 2900),
    (3, 0, 190_000, 2500),
    (3, -300, 400_000, 2500),
  )

  var propulsion = Propulsion()
  settle_at(edit propulsion, in_kilonewtons(0, 600, 0), full_supply)
  settle_at(edit propulsion, in_kilonewtons(0, 0, 150_000), full_supply)
  expect propulsion.directions().port == 2500

  settle_at(edit propulsion, in_kilonewtons(forward, 0, turn), with_trips(trips))
  expect propulsion.directions().port == edge
}

// Sideways force costs no turn

// Gives one ship the request, and its twin the same without the sideways force. Until both come to
// rest, the first has to meet the turn, or come as close as its twin.
fn expect_no_turn_lost(start: Propulsion, request: Effort, supply: Supply) {
  var ship = start, twin = start
  ship.set(request, supply)
  twin.set(Effort { ..request, sideways: 0 }, supply)
  loop {
    expect (ship.delivered().turn - request.turn).abs()
      <= max((twin.delivered().turn - request.turn).abs(), 500)
    if ship.is_at_rest() and twin.is_at_rest() { return }
    ship.advance()
    twin.advance()
  }
}

// Comes to rest at the request without its sideways force, and then adds that.
fn expect_no_turn_lost_by_adding_sideways(request: Effort, supply: Supply) {
  var propulsion = Propulsion()
  settle_at(edit propulsion, Effort { ..request, sideways: 0 }, supply)
  expect_no_turn_lost(propulsion, request, supply)
}

test "sideways force doesn't send a pod across its sector while the turn needs it" {
  (request, supply) = each(
    (Effort { forward: -26_339, sideways: 189_862, turn: 96_831_451 }, Supply(3_602_333)),
    (Effort { forward: -37_634, sideways: 763_348, turn: 121_353_324 }, Supply(4_805_541)),
    (Effort { forward: -37_280, sideways: -211_785, turn: -125_489_334 }, Supply(5_414_932)),
  )

  expect_no_turn_lost_by_adding_sideways(request, supply)
}

test "adding sideways force costs no turn while the pods swivel" (seed: u64) {
  var rng = random.new(seed)
  request = Effort {
    forward: (rng.below(1_000_000) - 500_000) / (1 + rng.below(10)),
    sideways: rng.below(2_000_000) - 1_000_000,
    turn: rng.below(300_000_000) - 150_000_000,
  }

  expect_no_turn_lost_by_adding_sideways(request, Supply(rng.below(6_000_000)))
}

test "sideways force costs no turn when the turn is reversed along with it" {
  (first, second, supply) = each(
    (in_kilonewtons(30, -10, -32_431), in_kilonewtons(-148, 709, 129_832), full_supply),
    (in_kilonewtons(0, -109, 87_249), in_kilonewtons(88, -1276, -66_282), Supply(2_829_000)),
  )

  var propulsion = Propulsion()
  settle_at(edit propulsion, first, supply)
  expect_no_turn_lost(propulsion, second, supply)
}

test "sideways force costs no turn, wherever an earlier request has got the pods to" (seed: u64) {
  var rng = random.new(seed), propulsion = Propulsion()
  propulsion.set(any_request(edit rng), full_supply)
  for _ in 0..rng.below(300) { propulsion.advance() }
  request = any_request(edit rng)
  expect_no_turn_lost(propulsion, request, Supply(rng.below(thrusters.full_power)))
}

test "sideways force that had to wait for the turn comes without being asked for again" {
  var propulsion = Propulsion()
  request = in_kilonewtons(200, 500, -70_000)
  propulsion.set(request, Supply(3_000_000))
  expect propulsion.delivered().turn > -69_000_000
  settle(edit propulsion)
  expect (propulsion.delivered().turn - request.turn).abs() <= 500
  expect (propulsion.delivered().forward - request.forward).abs() < 2000
  expect (propulsion.delivered().sideways - request.sideways).abs() < 2000
}

test "a joystick that trembles at every step doesn't hold the pods back from the turn" (seed: u64) {
  var rng = random.new(seed), propulsion = Propulsion()
  request = any_request(edit rng)
  supply = Supply(rng.below(thrusters.full_power))
  var twin = Propulsion()
  twin.set(Effort { ..request, sideways: 0 }, supply)
  best = allocate(twin.request, twin.targets, twin.targets, supply).effort(twin.targets)
  for _ in 0..300 {
    propulsion.set(Effort { ..request, sideways: request.sideways + rng.below(5000) }, supply)
    if propulsion.is_at_rest() { break }
    propulsion.advance()
  }

  expect (propulsion.delivered().turn - request.turn).abs()
    <= max((best.turn - request.turn).abs(), 500)
}

test "sideways force is given when the bow and the pods are all flat out" {
  var propulsion = Propulsion()
  settle_at(edit propulsion, in_kilonewtons(1600, 600, 150_000), full_supply)

  // By hand, the turn takes 323 kN to port at the stern, which leaves 577 of the bow's 900.
  expect (propulsion.delivered().turn - 150_000_000).abs() <= 500
  expect propulsion.delivered().sideways > 570_000
}

test "losing power cuts the sideways force at once, and leaves the turn" {
  var propulsion = Propulsion()
  request = Effort { sideways: 1_200_000, turn: -30_000_000 }
  settle_at(edit propulsion, request, full_supply)
  propulsion.set(request, Supply(2_000_000))
  expect propulsion.thrusts.power() <= 2_000_000
  expect 0 < propulsion.delivered().sideways < 600_000
  expect (propulsion.delivered().turn - request.turn).abs() <= 500
}

test "the turn comes back after the power is cut in the middle of a sideways walk" {
  var propulsion = Propulsion()
  request = in_kilonewtons(0, 1200, 60_000)
  settle_at(edit propulsion, request, full_supply)
  settle_at(edit propulsion, request, Supply(1_540_000))
  expect (propulsion.delivered().turn - request.turn).abs() <= 500
}

// The turn, and the push that may come with it

// The hardest turn at any angles, worked out from README.md's table. Each thruster has its best
// lever, its efficiency and its most thrust, and all get as much turn from their last watt.
fn hardest_turn(supply: Supply) -> F64 {
  bow = (120.0, 75.0, 300_000.0)
  edge = F64(20).to_radians()
  free_pod = (F64(130).hypot(9.0), 130.0, 800_000.0)
  held_pod = (130.0 * edge.cos() + 9.0 * edge.sin(), 130.0, 800_000.0)
  trips = supply.tripped.count(is_tripped => is_tripped)
  var low = 0.0, high = 1.0, hardest = 0.0
  for _ in 0..60 {
    scale = (low + high) / 2.0
    var turn = 0.0, power = 0.0
    for (lever, efficiency, most) in [bow, bow, bow, free_pod, held_pod][trips..] {
      thrust = min(scale * (lever * efficiency).powi(2), most)
      turn += lever * thrust
      power += thrust.pow(1.5) / efficiency
    }

    if power > F64(supply.power) {
      high = scale
    } else {
      low = scale
      hardest = turn
    }
  }

  hardest
}

// The hardest turns on full power and on 3 MW, to the nearest kN·m, as a check on that model.
expect (hardest_turn(full_supply) / 1000.0 - 312_439.0).abs() < 1.0
expect (hardest_turn(Supply(3_000_000)) / 1000.0 - 96_470.0).abs() < 1.0

fn expect_turn_without_unasked_push(edit propulsion: Propulsion, request: Effort, supply: Supply) {
  settle_at(edit propulsion, request, supply)
  Effort { forward, turn, .. } = propulsion.delivered()
  expect min(request.forward, 0) - 20_000 <= forward <= max(request.forward, 0) + 20_000
  expect (turn - request.turn).abs() <= 500
    or F64(turn * request.turn.sign()) >= 0.95 * hardest_turn(supply)
}

fn expect_any_turn_without_unasked_push(trips: Int, edit rng: random.Rng) {
  var propulsion = Propulsion()
  propulsion.set(any_request(edit rng), full_supply)
  for _ in 0..rng.below(300) { propulsion.advance() }

  supply = with_trips(trips, 1000 * min(1 + rng.below(24_000) / (1 + rng.below(3)).pow(4), 18_000))
  percent = if rng.below(2) == 0 { rng.below(130) } else { 94 + rng.below(8) }
  Effort { forward, sideways, turn } = any_request(edit rng)
  request = Effort {
    forward: forward * rng.below(3),
    sideways: sideways * rng.below(2),
    turn: turn.sign() * thrusters.newtons(hardest_turn(supply)) * percent / 100,
  }

  expect_turn_without_unasked_push(edit propulsion, request, supply)
}

test "at rest there's no unasked push, and the turn is met or is nearly the hardest" (seed: u64) {
  var rng = random.new(seed)
  expect_any_turn_without_unasked_push(0, edit rng)
}

test "after trips there's no unasked push at rest, and the turn is met or nearly the hardest" (
  seed: u64,
) {
  var rng = random.new(seed)
  expect_any_turn_without_unasked_push(1 + rng.below(3), edit rng)
}

test "hard over from either side of a sector, on any power, the turn is nearly the hardest" {
  var propulsion = Propulsion()
  settle_at(edit propulsion, Effort { sideways: each(-600_000, 600_000) }, full_supply)
  request = Effort { turn: each(-400_000_000, 400_000_000) }
  trips = each(0..=3)
  for kilowatts in [1, 2, 10, 50, 100, 300, 1000, 3000, 9000, 14_000, 16_000, 17_000, 18_000] {
    expect_turn_without_unasked_push(edit propulsion, request, with_trips(trips, 1000 * kilowatts))
  }
}

test "a turn that can be met isn't left short for the sake of the forward force" {
  (request, supply) = each(
    (in_kilonewtons(1600, 0, 250_200), full_supply),
    (in_kilonewtons(-316, 0, -184_967), Supply(8_108_000)),
    (in_kilonewtons(0, 0, 309_000), full_supply),
  )

  var propulsion = Propulsion()
  settle_at(edit propulsion, request, supply)
  expect (propulsion.delivered().turn - request.turn).abs() <= 500
}

test "a turn that could only be met with an unasked push gives way" {
  (first, request, supply) = each(
    (Effort {}, in_kilonewtons(0, 0, 310_000), full_supply),
    (in_kilonewtons(0, 1200, 60_000), in_kilonewtons(0, 1200, 60_000), Supply(1_520_000)),
  )

  var propulsion = Propulsion()
  settle_at(edit propulsion, first, full_supply)
  expect_turn_without_unasked_push(edit propulsion, request, supply)
}

test "a hard turn kicks the ship ahead while the pods swivel" {
  var propulsion = Propulsion()
  propulsion.set(in_kilonewtons(0, 0, 400_000), full_supply)
  for _ in 0..50 { propulsion.advance() }

  // By hand, both pods are flat out at 30 degrees, and the bow's 900 kN is at 120 m.
  expect propulsion.delivered().forward / 1000 == 1385
  expect (propulsion.delivered().turn - 212_000_000).abs() <= 500
}

test "with all three tripped, the turn waits only as far as the limit on its kick needs" {
  (turn, forward, given) = each((1000, 20, 180), (-7000, 70, -630), (50_000, 500, 4500))
  var propulsion = Propulsion()
  propulsion.set(in_kilonewtons(0, 0, turn), with_trips(3))

  // By hand, one pod pushes ahead on its lever of 9 m.
  expect (propulsion.delivered().forward - 1000 * forward).abs() < 10
  expect (propulsion.delivered().turn - 1000 * given).abs() <= 500
}

// A trembling hand keeps no pod in its sector

// For this many steps, the hand holds each request that's drawn for up to `longest_hold` of them.
fn expect_no_pod_kept_in_sector(
  edit propulsion: Propulsion,
  steps: Int,
  longest_hold: Int,
  edit rng: random.Rng,
  draw_request: fn(edit random.Rng) -> Effort,
) {
  var port_steps = 0, starboard_steps = 0, hold = 0
  for _ in 0..steps {
    if hold == 0 {
      hold = 1 + rng.below(longest_hold)
      propulsion.set(draw_request(edit rng), propulsion.supply)
    }

    hold -= 1
    propulsion.advance()
    if 2500 < propulsion.directions().port < 2900 { port_steps += 1 }
    if 700 < propulsion.directions().starboard < 1100 { starboard_steps += 1 }
  }

  expect port_steps <= 100 and starboard_steps <= 100
}

// From 0 to `width` kN or kN·m, and mostly at one end or the other.
fn anywhere_in_band(width: Int, edit rng: random.Rng) -> Int {
  1000 * (rng.below(3 * width + 1) - width).clamp(0, width)
}

// For 40 seconds, the forward force wanders in the 20 kN above `low`.
fn expect_forward_tremble_keeps_no_pod(
  edit propulsion: Propulsion,
  low: Int,
  edit rng: random.Rng,
) {
  standing = propulsion.request
  longest_hold = 1 + rng.below(30)
  expect_no_pod_kept_in_sector(edit propulsion, 400, longest_hold, edit rng, (edit hand) => {
    Effort { ..standing, forward: low + anywhere_in_band(20, edit hand) }
  })
}

// Comes to rest at this request, and then trembles about it for a minute, quickly or slowly.
fn expect_no_harm_from_a_tremble(
  edit propulsion: Propulsion,
  rest: Effort,
  supply: Supply,
  edit rng: random.Rng,
) {
  settle_at(edit propulsion, rest, supply)
  least = Effort {
    ..rest,
    forward: rest.forward - 1000 * rng.below(21),
    turn: rest.turn - 1000 * rng.below(1001),
  }

  longest_hold = 1 + any_size(edit rng, 300).abs()
  expect_no_pod_kept_in_sector(edit propulsion, 600, longest_hold, edit rng, (edit hand) => {
    Effort {
      ..least,
      forward: least.forward + anywhere_in_band(20, edit hand),
      turn: least.turn + anywhere_in_band(1000, edit hand),
    }
  })

  // When the hand stops, that has cost no turn.
  request = propulsion.request
  expect_turn_without_unasked_push(edit propulsion, request, supply)

  // Nor has it cost over 20 kN of forward force, beside a twin whose pods a blackout has freed.
  var freed = copy propulsion
  freed.set(request, Supply { ..supply, power: 0 })
  settle_at(edit freed, request, supply)
  expect (propulsion.delivered().forward - request.forward).abs()
    <= (freed.delivered().forward - request.forward).abs() + 21_000
}

// A sideways walk at rest, with its pod on either side of the sector. Returns its size in kN.
fn start_any_walk(edit propulsion: Propulsion, edit rng: random.Rng) -> Int {
  kilonewtons = (400 + rng.below(1400)).clamp(600, 1600)
  sideways = kilonewtons * (2 * rng.below(2) - 1)
  settle_at(edit propulsion, in_kilonewtons(rng.below(601) - 300, sideways, 0), full_supply)
  kilonewtons
}

// Mostly within a few degrees of abeam at the stern, where a pod has two edges to choose from.
fn any_band(walk_kilonewtons: Int, edit rng: random.Rng) -> Int {
  reach = walk_kilonewtons / if rng.below(4) == 0 { 2 } else { 16 }
  1000 * (rng.below(2 * reach + 1) - reach - 10)
}

test "in a sideways walk, no band of 20 kN keeps a pod in its sector" (seed: u64) {
  var rng = random.new(seed), propulsion = Propulsion()
  walk = start_any_walk(edit propulsion, edit rng)
  expect_forward_tremble_keeps_no_pod(edit propulsion, any_band(walk, edit rng), edit rng)
}

test "a hand that starts to tremble while a pod is crossing keeps no pod in its sector" (
  seed: u64,
) {
  var rng = random.new(seed), propulsion = Propulsion()
  walk = start_any_walk(edit propulsion, edit rng)
  forward = if propulsion.request.forward < 0 { 300_000 } else { -300_000 }
  propulsion.set(Effort { ..propulsion.request, forward }, full_supply)
  for _ in 0..rng.below(100) { propulsion.advance() }
  expect_forward_tremble_keeps_no_pod(edit propulsion, any_band(walk, edit rng), edit rng)
}

test "a hand that starts to tremble doesn't keep a pod that's crossing in a gentle walk" {
  var rng = random.new(0), propulsion = Propulsion()
  settle_at(edit propulsion, in_kilonewtons(0, 300, 0), full_supply)
  propulsion.set(in_kilonewtons(-300, 300, 0), full_supply)
  for _ in 0..each(1, 20, 33, 34, 60) { propulsion.advance() }
  expect_forward_tremble_keeps_no_pod(edit propulsion, each(-20_000, -10_000, 0), edit rng)
}

test "a tremble keeps no pod in its sector in a walk in which bow thrusters have tripped" (
  seed: u64,
) {
  var rng = random.new(seed), propulsion = Propulsion()
  _ = start_any_walk(edit propulsion, edit rng)
  settle_at(edit propulsion, propulsion.request, with_trips(1 + rng.below(3)))
  expect_forward_tremble_keeps_no_pod(edit propulsion, any_band(600, edit rng), edit rng)
}

test "with all three tripped, a hand that wavers about zero doesn't keep a pod stopped" {
  var propulsion = Propulsion(), steps_in_sector = 0
  settle_at(edit propulsion, in_kilonewtons(0, 600, 0), full_supply)
  low = each(-30, -21, -20, -11, -10, -1, 1)
  for step in 0..600 {
    propulsion.set(in_kilonewtons(low + step / 5 % 2 * 20, 600, 0), with_trips(3))
    propulsion.advance()
    if 700 < propulsion.directions().starboard < 1100 { steps_in_sector += 1 }
  }

  expect steps_in_sector <= 100
}

test "a tremble keeps no pod in its sector in a turn that the far side can only just meet" (
  seed: u64,
) {
  var rng = random.new(seed), propulsion = Propulsion()
  turn = (2 * rng.below(2) - 1) * (300_000 + rng.below(7000))
  settle_at(edit propulsion, in_kilonewtons(0, 0, turn), full_supply)
  expect_forward_tremble_keeps_no_pod(edit propulsion, -1000 * (100 + rng.below(200)), edit rng)
}

test "a trembling hand doesn't call back a pod that's crossing for the turn" (seed: u64) {
  var rng = random.new(seed), propulsion = Propulsion()
  supply = with_trips(2 + rng.below(2), 1000 * (3000 + rng.below(15_001)))
  turn = thrusters.newtons(hardest_turn(supply)) * (930 + rng.below(60)) / 1000
  settle_at(edit propulsion, Effort { forward: -300_000 }, supply)
  settle_at(
    edit propulsion,
    Effort { forward: -300_000, turn: turn * (2 * rng.below(2) - 1) },
    supply,
  )
  expect_forward_tremble_keeps_no_pod(edit propulsion, -1000 * rng.below(70), edit rng)
}

test "from rest at any request, no tremble keeps a pod in its sector" (seed: u64) {
  var rng = random.new(seed), propulsion = Propulsion()
  supply = with_trips(rng.below(4))
  for _ in 0..2 {
    rest = in_kilonewtons(
      any_size(edit rng, 300),
      any_size(edit rng, 1600) * rng.below(2),
      any_size(edit rng, 300_000) * rng.below(2),
    )

    expect_no_harm_from_a_tremble(edit propulsion, rest, supply, edit rng)
  }
}

test "a tremble does no harm in a turn that a pod can only just meet from astern of its sector" (
  seed: u64,
) {
  var rng = random.new(seed), propulsion = Propulsion()
  settle_at(edit propulsion, Effort { forward: -300_000 }, full_supply)

  // By hand, a pod at the astern edge has a lever of 119 m, and so has the one that balances it.
  // That makes 190,500 kN·m, and each bow thruster adds 36,000.
  trips = rng.below(4)
  turn = (190_500 + rng.below(2000) + 36_000 * (3 - trips)) * (2 * rng.below(2) - 1)
  rest = in_kilonewtons(any_size(edit rng, 60), any_size(edit rng, 600) * rng.below(2), turn)
  expect_no_harm_from_a_tremble(edit propulsion, rest, with_trips(trips), edit rng)
}

// What a bound pod gives, and what frees it

// A gentle walk, in which a trim astern has just sent the starboard pod a step into its sector.
fn starting_to_cross() -> Propulsion {
  var propulsion = Propulsion()
  settle_at(edit propulsion, in_kilonewtons(0, 100, 0), full_supply)
  propulsion.set(in_kilonewtons(-10, 100, 0), full_supply)
  propulsion.advance()
  expect propulsion.directions().starboard == 706 and propulsion.targets.starboard == 1100
  propulsion
}

// Binds a pod astern of its sector if a small force can, and then trembles toward a hard turn.
fn expect_turn_from_a_bound_pod(supply: Supply, edit rng: random.Rng) {
  var propulsion = Propulsion()
  hardest = thrusters.newtons(hardest_turn(supply))
  sign = 2 * rng.below(2) - 1
  last = Effort {
    forward: -1000 * (rng.below(hardest / 1_000_000 + 11) - 10),
    sideways: 1000 * any_size(edit rng, 1600) * rng.below(2),
    turn: sign * (hardest * (930 + rng.below(100)) / 1000 + rng.below(200_000)),
  }

  first = Effort {
    ..last,
    forward: last.forward - 1000 * (11 + rng.below(10)),
    turn: last.turn - sign * min(rng.below(1_000_001), last.turn.abs() * 9 / 10),
  }

  for request in [first, last] {
    expect_turn_without_unasked_push(edit propulsion, request, supply)
  }
}

// The hand has come further than it could have by trembling.
fn has_moved(from: Effort, to: Effort) -> Bool {
  (to.forward - from.forward).abs() > 20_000
    or (to.turn - from.turn).abs() > 1_000_000
    or ((to.sideways - from.sideways).abs() > 20_000 and to.sideways != 0)
}

test "a small force that calls no pod back is met, even while one is bound" {
  var propulsion = starting_to_cross()
  propulsion.set(in_kilonewtons(-300, 0, 0), full_supply)
  for _ in 0..10 { propulsion.advance() }
  for forward in [0, 15] {
    settle_at(edit propulsion, in_kilonewtons(forward, 0, 0), full_supply)
  }

  expect propulsion.track.crossings.starboard is not none
  expect (propulsion.delivered().forward - 15_000).abs() < 10
}

test "with all three tripped, a bound pod gives up no more forward force than a free one" {
  var propulsion = Propulsion(), fresh = Propulsion()
  request = in_kilonewtons(-214, -13, -11_313)
  settle_at(edit propulsion, in_kilonewtons(-231, -13, -12_120), with_trips(3))
  settle_at(edit propulsion, request, with_trips(3))
  settle_at(edit fresh, request, with_trips(3))
  expect propulsion.track.crossings.starboard is not none
    and propulsion.delivered() == fresh.delivered()
}

test "on any power, a pod that's bound still gives the turn, or nearly the hardest" (seed: u64) {
  var rng = random.new(seed)

  // The least power is always tried, and then about as many have one digit of kW as have four.
  for kilowatts in [1, 1 + rng.below(18_000 / 4.pow(rng.below(7)))] {
    expect_turn_from_a_bound_pod(with_trips(rng.below(4), 1000 * kilowatts), edit rng)
  }
}

test "a pod that's near its sector's astern edge doesn't turn back to where a tremble is too much" {
  var propulsion = Propulsion()
  settle_at(edit propulsion, Effort { forward: -300_000 }, full_supply)
  propulsion.set(in_kilonewtons(0, 0, 400_000), with_trips(3))
  while propulsion.directions().port < 2550 { propulsion.advance() }
  for turn in [191_000, 192_000] {
    settle_at(edit propulsion, in_kilonewtons(0, 0, turn), with_trips(3))
    expect (propulsion.delivered().turn - 1000 * turn).abs() <= 500
  }
}

test "a tremble doesn't call a pod back, and any larger change does at once" {
  (requests, supply, edge) = each(
    ([(-10, 100, 0), (10, 120, 1000)], full_supply, 1100),
    ([(-30, 80, -1000), (-10, 100, 0)], full_supply, 1100),
    ([(-10, 100, 0), (11, 100, 0)], full_supply, 700),
    ([(-10, 100, 0), (10, 121, 0)], full_supply, 700),
    ([(-10, 100, 0), (10, 100, 1001)], full_supply, 700),
    ([(0, 100, 0), (11, 100, 0)], full_supply, 700),   // It creeps.
    ([(-20, 100, 0), (1, 100, 0)], full_supply, 700),  // It jumps across the request that sent it.
    ([(-10, 110, 0), (10, 120, 0)], full_supply, 1100),
    ([(-10, 110, 0), (10, 121, 0)], full_supply, 700),  // It creeps sideways.
    ([(-10, 90, 0), (10, 79, 0)], full_supply, 700),
    ([(-10, 100, 0), (10, 100, 0)], with_trips(1), 700),
    ([(-10, 100, 0), (10, 100, 0)], Supply(17_000_000), 700),
  )

  var propulsion = starting_to_cross()
  for (forward, sideways, turn) in requests {
    propulsion.set(in_kilonewtons(forward, sideways, turn), supply)
  }

  expect propulsion.targets.starboard == edge
}

test "a hand that moves smoothly by more than a tremble is answered as if no pod were bound" (
  seed: u64,
) {
  var rng = random.new(seed), propulsion = Propulsion()

  // One bow thruster can give any turn that's reached here, so the pods never have to wait for it.
  supply = with_trips(rng.below(3))
  walk = (30 + rng.below(100)) * (2 * rng.below(2) - 1)
  for forward in [15, -10 - rng.below(10)] {
    settle(edit propulsion)
    propulsion.set(in_kilonewtons(forward, walk, 0), supply)
  }

  // Each figure creeps one way or the other, or stays still.
  stride = in_kilonewtons(
    (rng.below(41) - 20) * (rng.below(3) / 2),
    (rng.below(41) - 20) * min(rng.below(3), 1),
    (rng.below(2001) - 1000) * (rng.below(3) / 2),
  )

  for _ in 0..1 + rng.below(100) { propulsion.advance() }
  var bound_by = Pods { port: propulsion.request, starboard: propulsion.request }
  for _ in 0..30 {
    request = Effort {
      forward: propulsion.request.forward + stride.forward,
      sideways: propulsion.request.sideways + stride.sideways,
      turn: propulsion.request.turn + stride.turn,
    }

    is_held = (propulsion.track.crossings.port is not none
        and not has_moved(bound_by.port, request))
      or (propulsion.track.crossings.starboard is not none
        and not has_moved(bound_by.starboard, request))
    propulsion.set(request, supply)
    if not is_held {
      free = Track(propulsion.track.previous, propulsion.directions())
      expect propulsion.track == free and propulsion.targets == aiming.aim(request, free, supply)
    }

    if propulsion.track.crossings.port is none { bound_by.port = request }
    if propulsion.track.crossings.starboard is none { bound_by.starboard = request }
    propulsion.advance()
  }
}

test "a hand that creeps to no sideways force frees no pod, until it goes on past" {
  var propulsion = Propulsion()
  settle_at(edit propulsion, in_kilonewtons(0, 30, 0), full_supply)
  settle_at(edit propulsion, in_kilonewtons(-10, 30, 0), full_supply)
  for (sideways, is_bound) in [(15, true), (0, true), (-1, false)] {
    propulsion.set(in_kilonewtons(-10, sideways, 0), full_supply)
    expect (propulsion.track.crossings.starboard is not none) == is_bound
  }
}

test "a sideways move that waits for the turn frees no pod, until another finds the way clear" {
  var propulsion = Propulsion()
  supply = with_trips(2)
  settle_at(edit propulsion, in_kilonewtons(300, 0, -140_000), supply)
  propulsion.set(in_kilonewtons(-600, 0, -140_000), supply)
  while propulsion.track.crossings.starboard is none { propulsion.advance() }

  // By hand, the turn is beyond the bow's 36,000 kN·m and one pod's 104,300.
  for sideways in [15, 30] {
    propulsion.set(in_kilonewtons(-600, sideways, -140_500), supply)
  }

  settle(edit propulsion)
  propulsion.set(propulsion.request, supply)
  expect propulsion.track.crossings.starboard is not none
  propulsion.set(in_kilonewtons(-600, 31, -140_500), supply)
  expect propulsion.track.crossings.starboard is none
}
