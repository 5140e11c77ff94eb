// The wind, the current and the power that the instructor sets.
import server/scenarios { wait }
import ./helpers {
  SeqCounts, Seqs, accept, current, delivered_after, effort, instruct, is_near, issue, joystick,
  offer, position, power, result_of, status, steer, wind, with_ship,
}

with scenarios, Seqs = SeqCounts {}

test "a wind from the west and a current toward the east both carry the ship east" {
  condition = each(wind(20.0, 270), current(1.5, 90))
  with_ship(() => {
    expect result_of(instruct(condition)) == "ok"
    wait(1m)
    expect position(status(), "east_m") > 5.0 and position(status(), "north_m") == 0.0
  })
}

test "when the instructor cuts the power, sideways force is unmet and the turn isn't" {
  with_ship(() => {
    _ = steer((0, 1000, -30_000))
    wait(20s)
    expect effort(status(), "unmet") == (0, 0, 0)

    short = instruct(power(2000))

    // By hand, 2 MW gives this turn and 562 kN sideways.
    expect effort(short, "unmet") == (0, 438, 0) and short.at("power").at("used_kw").int() == 2000

    blackout = instruct(power(0))
    expect effort(blackout, "delivered") == (0, 0, 0)
  })
}

test "on short power the thrusters give the most force in total, whatever proportions were asked" {
  request = each((1500, 600, 0), (600, 1500, 0))
  expect is_near(delivered_after([request], available_kw: 3000), (401, 553, 0))
}

test "in a blackout, no request moves the ship" {
  with_ship(() => {
    _ = instruct(power(0))
    _ = steer((1000, 1000, 100_000))
    wait(30s)
    expect status().at("position").json() == `{"north_m":0,"east_m":0,"heading_deg":0}`
  })
}

test "the instructor's power limit outlasts joysticks, a handover, the weather and time" {
  with_ship(() => {
    _ = steer((1000, 0, 0))
    commands: List<(Text, Text)> = [
      ("instructor", power(2000)),
      ("center", joystick((1600, 0, 0))),
      ("center", offer("port_wing")),
      ("port_wing", accept(1)),
      ("instructor", wind(20.0, 270)),
      ("port_wing", joystick((1600, 500, 0))),
    ]

    for (console, command) in commands {
      expect result_of(issue(console, command)) == "ok"
      wait(2s)
      expect status().at("power").json() == `{"used_kw":2000,"available_kw":2000}`
    }
  })
}

test "conditions that are out of range are rejected" {
  with_ship(() => {
    conditions: List<Text> = [
      wind(101.0, 0),
      `"command":"wind","knots":"NaN","from_deg":0`,
      `"command":"wind","knots":5,"from_deg":1e999`,
      current(-1.0, 0),
      current(10.1, 0),
      `"command":"current","knots":1`,
      power(18_001),
    ]

    for condition in conditions { expect result_of(instruct(condition)) == "malformed" }
  })
}
