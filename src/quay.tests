import random
import ./helpers { origin, within }

// README.md's outline, in meters ahead and to starboard, in the order of `Corner.all`.
const outline = [
  (145.0, 0.0),
  (70.0, 18.0),
  (-70.0, 18.0),
  (-145.0, 0.0),
  (-70.0, -18.0),
  (70.0, -18.0),
]

// Each corner's gap, by bearings and distances on a chart.
fn plain_gaps(berth: Berth, body: Hull) -> List<F64> {
  to_quay = F64(berth.heading_deg + if berth.side == :port { -90 } else { 90 }).to_radians()
  outline.map(((ahead, abeam)) => {
    bearing = body.heading + abeam.atan2(ahead)
    north = body.north + ahead.hypot(abeam) * bearing.cos() - F64(berth.north_m)
    east = body.east + ahead.hypot(abeam) * bearing.sin() - F64(berth.east_m)
    18.0 - north.hypot(east) * (east.atan2(north) - to_quay).cos()
  })
}

fn hull_near(berth: Berth, edit rng: random.Rng) -> Hull {
  Hull {
    north: F64(berth.north_m) + within(edit rng, 200.0),
    east: F64(berth.east_m) + within(edit rng, 200.0),
    heading: 6.28 * rng.float(),
    velocity: Velocity { north: within(edit rng, 10.0), east: within(edit rng, 10.0) },
    turn_rate: within(edit rng, 0.03),
  }
}

test "gaps agree with the chart, and shrink as fast as they're said to" (berth: Berth, seed: u64) {
  var rng = random.new(seed)
  body = hull_near(berth, edit rng)
  a_millisecond_on = Hull {
    ..body,
    north: body.north + body.velocity.north / 1000.0,
    east: body.east + body.velocity.east / 1000.0,
    heading: body.heading + body.turn_rate / 1000.0,
  }

  gaps = plain_gaps(berth, body)
  later_gaps = plain_gaps(berth, a_millisecond_on)
  for i, corner in Corner.all {
    Approach { gap, closing } = berth.approach(body, corner)
    expect (gap - gaps[i]).abs() < 1.0e-9
    expect (closing - (gaps[i] - later_gaps[i]) * 1000.0).abs() < 1.0e-4
  }

  expect berth.keeps_out(body) == gaps.all(gap => gap >= -0.01)
}

test "a hull may be a centimeter beyond the face, and no more" {
  expect origin.keeps_out(Hull { east: 0.0099 }) and not origin.keeps_out(Hull { east: 0.0101 })
  expect not origin.keeps_out(Hull { east: 5000.0 })
}
