// How the thrusters and the hull answer the joystick.
import server/scenarios { wait }
import ./helpers { SeqCounts, Seqs, effort, position, status, steer, thruster, with_ship }

with scenarios, Seqs = SeqCounts {}

test "a sideways request is unmet until the pods have swiveled" {
  with_ship(() => {
    first = steer((0, 600, 0))
    expect effort(first, "unmet") == (0, 600, 0)
    expect thruster(first, 0) == "bow_1 idle 0 90"
      and thruster(first, 3) == "port_pod swiveling 0 0"

    wait(20s)
    later = status("port_wing")
    expect effort(later, "delivered") == (0, 600, 0) and effort(later, "unmet") == (0, 0, 0)
    expect thruster(later, 2) == "bow_3 pushing 105 90"
    expect thruster(later, 3) == "port_pod pushing 151 110"
    expect thruster(later, 4) == "starboard_pod pushing 151 70"
  })
}

test "a pod shows its target from the start, and swivels there at 6 degrees a second" {
  with_ship(() => {
    _ = steer((0, 600, 0))
    for _ in 0..10 {
      wait(2s)
      shown = status()
      for (index, target) in [(3, 110.0), (4, 70.0)] {
        pod = shown.at("thrusters").item(index)
        expect pod.at("target_deg").float() == target
        expect pod.at("angle_deg").float()
          == min(6.0 * shown.at("time_ms").float() / 1000.0, target)
      }
    }
  })
}

test "a console sees a pod stopped in its forbidden sector" {
  with_ship(() => {
    _ = steer((-300, 300, -40_000))
    wait(14.95s)  // The scene began 62 ms in, so this makes 150 steps.
    expect thruster(status(), 4) == "starboard_pod in_forbidden_sector 0 90"
  })
}

test "a huge request is partly met, and one that's out of range is rejected" {
  with_ship(() => {
    expect effort(steer((100_000, 0, 0)), "unmet") == (98_400, 0, 0)
    rejected = steer((0, Int.max_value(), 0))
    expect rejected.at("detail").text()
      == `"sideways_kn": must be a whole number from -100000 to 100000`
    expect effort(rejected, "requested") == (100_000, 0, 0)
  })
}

test "a sideways request walks the ship to port on a steady heading" {
  with_ship(() => {
    _ = steer((0, -600, 0))
    wait(2m)
    shown = status()
    expect -36.0 < position(shown, "east_m") < -30.0 and position(shown, "north_m").abs() < 2.0
    expect position(shown, "heading_deg").to_radians().cos() > 0.9999
    expect thruster(shown, 0) == "bow_1 pushing -105 90"
    expect -1.2 < shown.at("motion").at("sideways_knots").float() < -0.9
  })
}
