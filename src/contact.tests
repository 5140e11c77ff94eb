import random
import ./helpers { origin, within }
import ./hull { Motion }

const calm = Velocity {}

fn coast(berth: Berth, body: Hull) -> Passage { advance(berth, body, 100ms, Effort {}, calm, calm) }

fn least_gap(berth: Berth, body: Hull) -> F64 {
  Corner.all.map(corner => berth.approach(body, corner).gap).min() else panic("there are corners")
}

// A hull in any motion, this far off the face. It often lies with two corners about as near.
fn hull_off(berth: Berth, gap: F64, edit rng: random.Rng) -> Hull {
  flat = rng.choice([0.0, 13.496, 166.504, 180.0, 193.496, 346.504]) else panic("there are six")
  degrees = flat + within(edit rng, [0.0, 0.001, 0.1, 180.0][rng.below(4)])
  speed = [0.02, 0.3, 10.0][rng.below(3)]
  var body = Hull {
    north: F64(berth.north_m),
    east: F64(berth.east_m),
    heading: ((F64(berth.heading_deg) + degrees + 360.0) % 360.0).to_radians(),
    velocity: Velocity { north: within(edit rng, speed), east: within(edit rng, speed) },
    turn_rate: within(edit rng, speed / 200.0),
  }

  too_far = least_gap(berth, body) - gap
  body.north += too_far * berth.inward().north
  body.east += too_far * berth.inward().east
  body
}

test "the face holds in any weather, and the hull is free away from it" (berth: Berth, seed: u64) {
  var rng = random.new(seed)
  var body = hull_off(berth, [0.0, 0.01, 20.0][rng.below(3)], edit rng)
  strength = [0.03, 1.0][rng.below(2)]
  wind = Velocity.toward(within(edit rng, 3.15), 52.0 * strength)
  current = Velocity.toward(within(edit rng, 3.15), 5.2 * strength)
  thrust = Effort {
    forward: rng.below(3_200_000) - 1_600_000,
    sideways: rng.below(5_000_000) - 2_500_000,
    turn: rng.below(640_000_000) - 320_000_000,
  }

  for _ in 0..1200 {
    var free = body
    free.advance(100ms, thrust, wind, current)
    passage = advance(berth, body, 100ms, thrust, wind, current)
    if min(least_gap(berth, body), least_gap(berth, free)) > 0.01 {
      expect passage == Passage { hull: free, touch: 0.0 }
    }

    body = passage.hull
    for corner in Corner.all {
      quay.Approach { gap, closing } = berth.approach(body, corner)
      expect gap > -1.0e-9 and (gap > 0.0009 or closing < 1.0e-8)
    }
  }
}

// The momentum north and east, with the water that the hull carries, and about its middle.
fn momentum(body: Hull) -> (F64, F64, F64) {
  Motion { forward, sideways } = body.motion_through(calm)
  (ahead, abeam) = (55.0e6 * forward, 90.0e6 * sideways)
  (cos, sin) = (body.heading.cos(), body.heading.sin())
  (ahead * cos - abeam * sin, ahead * sin + abeam * cos, 4.5e11 * body.turn_rate)
}

test "the quay pushes straight out where it's touched, and no more than it must" (seed: u64) {
  var rng = random.new(seed)
  for _ in 0..50 {
    before = hull_off(origin, 0.0, edit rng)
    var after = copy before
    touch = stop_at_face(origin, edit after)
    touching = Corner.all.filter(corner => origin.approach(before, corner).gap <= 0.001)
    speeds = touching.map(corner => origin.approach(before, corner).closing)
    expect touch == max(speeds.max() else panic("a corner is touching"), 0.0)
    expect touching.all(corner => origin.approach(after, corner).closing < 1.0e-9)
    if touch == 0.0 {
      expect after == before
      continue
    }

    // The push is due west, and acts between the corners that have stopped, so nothing bounces.
    (was, now) = (momentum(before), momentum(after))
    push = was.1 - now.1
    expect push > 0.0 and (now.0 - was.0).abs() < 0.001
    norths = touching
      .filter(corner => origin.approach(after, corner).closing > -1.0e-9)
      .map(corner => corner.ahead * before.heading.cos() - corner.abeam * before.heading.sin())
    acts_at = (was.2 - now.2) / push
    expect norths.any(north => north < acts_at + 0.001)
    expect norths.any(north => north > acts_at - 0.001)
  }
}

test "a touch counts at its full speed, however late in a step it comes" {
  var body = Hull { east: -F64(each(0..=30)) / 2000.0, velocity: Velocity { east: 0.151 } }
  first = coast(origin, body)
  second = coast(origin, first.hull)
  expect 0.1508 < max(first.touch, second.touch) <= 0.151
  expect second.hull.velocity.east.abs() < 1.0e-9 and second.hull.east > -0.0011
}

test "a bow that's stopped first counts, though the shoulder then takes all of the load" {
  // The shoulder is 2 mm further off than the bow, which the turn closes 4 cm/s faster.
  var body = Hull {
    heading: F64(18.0).atan2(75.0) + 0.002 / 77.0,
    velocity: Velocity { east: 0.085 },
    turn_rate: 0.00053,
  }

  body.east = least_gap(origin, body) - 0.002
  expect 0.159 < coast(origin, body).touch < 0.161
}

test "leaning on the quay in a hurricane isn't a touch" {
  var body = Hull {}
  for _ in 0..100 {
    passage =
      advance(origin, body, 100ms, Effort {}, Velocity { east: 52.0 }, Velocity { east: 5.2 })
    body = passage.hull
    expect passage.touch == 0.0 and body.east.abs() < 1.0e-9
  }
}

test "running along the face isn't a touch, at any heading" {
  berth = Berth {
    north_m: 9000,
    east_m: -9000,
    heading_deg: each(0..360),
    side: each(quay.BerthSide.all),
  }

  heading = F64(berth.heading_deg).to_radians()
  var body = Hull { north: 9000.0, east: -9000.0, heading, velocity: Velocity.toward(heading, 5.0) }
  for _ in 0..20 {
    passage = coast(berth, body)
    body = passage.hull
    expect passage.touch == 0.0
  }
}

test "a hull that's placed just beyond the face is put back on it" {
  expect coast(origin, Hull { east: 0.009 }).hull.east.abs() < 1.0e-9
}
