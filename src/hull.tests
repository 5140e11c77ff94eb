const calm = Velocity {}

fn sail(
  minutes: Int,
  thrust: Effort = Effort {},
  wind: Velocity = calm,
  current: Velocity = calm,
  take start: Hull = Hull {},
) -> Hull {
  for _ in 0..minutes * 600 { start.advance(100ms, thrust, wind, current) }
  start
}

test "a ship that's left alone in a calm stays put" { expect sail(10) == Hull {} }

test "each part of the thrust moves the ship its own way" {
  ahead = sail(1, Effort { forward: 500_000 })
  expect 15.0 < ahead.north < 17.0 and ahead.east == 0.0  // With no drag it would be 16.4 m.

  abeam = sail(1, Effort { sideways: 500_000 })
  expect 9.0 < abeam.east < 10.0 and abeam.turn_rate.abs() < 1.0e-9

  expect 0.1 < sail(1, Effort { turn: 50_000_000 }).heading < 0.2
  expect tau - 0.2 < sail(1, Effort { turn: -50_000_000 }).heading < tau - 0.1
}

test "thrust acts along the ship's heading" {
  eastward =
    sail(1, Effort { forward: 500_000, sideways: 100_000 }, start: Hull { heading: tau / 4.0 })
  expect eastward.east > 15.0 and eastward.north < -1.0
}

test "a drifting ship takes on the current's velocity" {
  hull = sail(240, current: Velocity { north: 0.3, east: -0.4 })
  expect (hull.velocity.north - 0.3).abs() < 0.01 and (hull.velocity.east + 0.4).abs() < 0.01
}

test "a beam wind of 10 m/s blows the ship to leeward, unless 606 kN holds it" {
  wind = Velocity { east: 10.0 }
  expect sail(5, wind: wind).east > 100.0
  expect sail(5, Effort { sideways: -606_375 }, wind).east.abs() < 0.01
}

test "a head wind of 10 m/s blows the ship astern, unless 68.6 kN holds it" {
  wind = Velocity { north: -10.0 }
  expect sail(5, wind: wind).north < -40.0
  expect sail(5, Effort { forward: 68_600 }, wind).north.abs() < 0.01
}

test "a wind on the port bow blows the bow off to starboard" {
  expect sail(1, wind: Velocity { north: -7.0, east: 7.0 }).turn_rate > 0.0
}

fn energy(hull: Hull) -> F64 {
  Motion { forward, sideways } = hull.motion_through(calm)
  forward_mass * forward.powi(2)
    + sideways_mass * sideways.powi(2)
    + turning_inertia * hull.turn_rate.powi(2)
}

test "a coasting ship only ever loses energy" {
  velocity = Velocity { north: each(-3.0, 0.2, 8.0), east: each(-1.0, 0.0, 0.1) }
  var hull = Hull { velocity, turn_rate: each(-0.01, 0.0, 0.002) }
  for _ in 0..3000 {
    before = energy(hull)
    hull.advance(100ms, Effort {}, calm, calm)
    expect energy(hull) < before
  }
}

test "two hours of full thrust in a hurricane keep the motion within reason" {
  thrust = Effort {
    forward: each(-1_600_000, 1_600_000),
    sideways: 2_500_000,
    turn: each(0, 320_000_000),
  }

  hull = sail(120, thrust, Velocity.toward(each(0.0, 2.0), 52.0), Velocity.toward(4.0, 5.2))
  expect hull.velocity.north.hypot(hull.velocity.east) < 25.0 and hull.turn_rate.abs() < 0.1
  expect 0.0 <= hull.heading < tau
}
