// What a turn is given, and the pushes that come with it.
import server/scenarios { wait }
import ./helpers {
  SeqCounts, Seqs, delivered_after, effort, is_met, is_near, is_turn_met, status, steer, trip_first,
  with_ship,
}

with scenarios, Seqs = SeqCounts {}

test "hard over, the ship is pushed neither ahead nor astern" {
  sign = each(1, -1)
  (forward, _, turn) = delivered_after([(0, 0, sign * 400_000)])
  expect -20 <= forward <= 20 and sign * turn >= 296_800
}

test "hard over, the ship doesn't go ahead when it's asked to go astern" {
  (forward, _, turn) = delivered_after([(-300, 0, 400_000)])
  expect -320 <= forward <= 20 and turn >= 296_800
}

test "hard over after a sideways walk, the ship isn't pushed astern" {
  (forward, _, turn) = delivered_after([(0, 600, 0), (0, 0, 400_000)])
  expect -20 <= forward <= 20 and turn >= 296_800
}

test "hard over on short power, the ship doesn't go ahead when it's asked to go astern" {
  (forward, _, turn) = delivered_after([(-100, 0, 150_000)], available_kw: 3000)
  expect -120 <= forward <= 20 and turn >= 91_640
}

test "a turn that's beyond the thrusters may take all of the force astern" {
  expect is_near(delivered_after([(-1600, 0, 400_000)]), (20, -610, 309_101))
}

test "a hard turn that needs no unasked push is met in full" {
  (forward, _, turn) = delivered_after([(0, 0, 300_000)])
  expect -20 <= forward <= 20 and turn == 300_000

  (_, sideways, turn_under_way) = delivered_after([(1600, 600, 150_000)])
  expect sideways >= 550 and turn_under_way == 150_000
}

test "while a bow thruster works, a turn's kick has no limit until the pods come around" {
  with_ship(() => {
    _ = trip_first(2)
    expect is_near(effort(steer((-300, 0, 50_000)), "delivered"), (800, 300, 43_200))
    wait(60s)
    expect is_met(status())
  })
}

test "with all three tripped, a gentle turn waits for the pods sooner than kick the ship ahead" {
  with_ship(() => {
    _ = trip_first(3)
    _ = steer((-300, 0, 7000))
    for step in 0..=400 {
      shown = status()
      expect effort(shown, "delivered").0 <= 70
      if step >= 100 { expect is_turn_met(shown) }
      wait(100ms)
    }

    expect effort(status(), "delivered").0 == -300
  })
}

test "with all three tripped, a turn brings an unasked sideways force even at rest" {
  with_ship(() => {
    _ = trip_first(3)
    _ = steer((0, 0, 50_000))
    wait(60s)
    expect is_near(effort(status(), "delivered"), (0, -375, 50_000))
  })
}

test "with all three tripped, a tiny turn is given" {
  turn = each(12, 13)
  with_ship(() => {
    _ = steer((0, 600, 0))
    wait(30s)
    _ = trip_first(3)
    _ = steer((0, 0, turn))
    wait(40s)
    expect effort(status(), "delivered").2 == turn
  })
}

test "until the pods come around, a moderate turn pushes the ship against the joystick" {
  with_ship(() => {
    _ = steer((0, 600, 0))
    wait(30s)
    expect effort(steer((0, -600, 50_000)), "delivered") == (0, 417, 50_000)
    wait(30s)
    expect effort(status(), "delivered") == (0, -600, 50_000)
  })
}
