const port_pod_only = Thrusts { bow: [0; 3], pods: Pods { port: 1000, starboard: 0 } }

test "pushing the bow to starboard turns the ship clockwise" {
  thrusts = Thrusts { ..stopped, bow: [1000; 3] }
  expect thrusts.effort(ahead) == Effort { sideways: 3000, turn: 360_000 }
}

test "pushing the stern to starboard turns the ship counterclockwise" {
  expect port_pod_only.effort(Pods { ..ahead, port: 900 })
    == Effort { sideways: 1000, turn: -130_000 }
}

test "the port pod going ahead alone turns the ship a little to starboard" {
  expect port_pod_only.effort(ahead) == Effort { forward: 1000, turn: 9000 }
}

test "full power is enough for every thruster at once" {
  pods = Pods<PodThrust> { port: max_pod_thrust, starboard: max_pod_thrust }
  power = Thrusts { bow: [-max_bow_thrust; 3], pods }.power()
  expect power / 1000 == 17_581 and power <= full_power
}

test "a direction is forbidden just when its wash goes within 20 degrees of the other pod" {
  (pod, other) = each((Pod.port, Pod.starboard), (Pod.starboard, Pod.port))
  for direction in 0..3600 {
    wash_to_starboard = -angle.to_radians(direction).sin()
    toward_other = wash_to_starboard * F64((other.abeam - pod.abeam).sign())
    expect pod.forbids(direction) == (toward_other > F64(19.95).to_radians().cos())
  }
}
