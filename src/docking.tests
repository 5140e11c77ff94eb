import ./helpers { origin }
import ./hull { Velocity }

fn degrees(angle: F64) -> F64 { angle.to_radians() }

test "a ship is alongside at each limit, and not past it" {
  inside = [
    Hull { east: -0.504 },
    Hull { north: 5.004 },
    Hull { north: -5.004 },
    Hull { east: -0.25, heading: degrees(0.2) },
    Hull { velocity: Velocity { north: 0.0363, east: -0.0363 } },
  ]

  outside = [
    Hull { east: -0.506 },
    Hull { north: 5.006 },
    Hull { north: -5.006 },
    Hull { east: -0.3, heading: degrees(0.2) },
    Hull { east: -0.3, heading: degrees(359.8) },
    Hull { velocity: Velocity { north: 0.0364, east: -0.0364 } },
    Hull { heading: degrees(180.0) },
  ]

  for body in inside { expect is_alongside(origin, body) }
  for body in outside { expect not is_alongside(origin, body) }
}

test "a ship that's placed in its berth is docked after exactly 30 seconds" {
  var docking = Docking(origin, Hull {})
  for _ in 0..300 {
    expect docking.verdict == :under_way
    docking.judge(100ms, Hull {}, 0.0)
  }

  expect docking.verdict == :docked and docking.elapsed == 30s
}

// In steps of ten seconds, short runs of these dock the ship, break its stay and damage it.
type Event = lie | lie_longer | drift_off | touch_at_the_limit | touch_too_hard

// README.md's verdict on a whole history, in which the first entry is the placing.
fn plain_verdict(history: [(Bool, F64)]) -> Verdict {
  if history.any(((_, touch)) => touch > 0.15) { return :damaged }
  for last in 3..history.size {
    if history[last - 3..last + 1].all(((is_in_place, _)) => is_in_place) { return :docked }
  }

  :under_way
}

test "the verdict follows a plain reading of the whole history" (
  starts_in_place: Bool,
  events: List<Event>,
) {
  away = Hull { east: -1.0 }
  var docking = Docking(origin, if starts_in_place { Hull {} } else { away })
  var history: List<(Bool, F64)> = [(starts_in_place, 0.0)], under_way_for = 0s
  for event in events {
    touch = match event {
      :touch_at_the_limit => 0.15
      :touch_too_hard => 0.150001
      :lie | :lie_longer | :drift_off => 0.0
    }

    for _ in 0..if event == :lie_longer { 3 } else { 1 } {
      if plain_verdict(history) == :under_way { under_way_for += 10s }
      history.push((event != :drift_off, touch))
      docking.judge(10s, if event == :drift_off { away } else { Hull {} }, touch)
      expect docking.verdict == plain_verdict(history) and docking.elapsed == under_way_for
      expect docking.hardest_touch == history.map(entry => entry.1).max()
    }
  }
}
