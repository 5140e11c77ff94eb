// Tripping and restoring the bow thrusters.
import json
import server/scenarios { wait }
import ./helpers {
  SeqCounts, Seqs, accept, effort, exercise, expect_thrusters_to_add_up, holder, instruct, issue,
  joystick, last_seq, numbered, offer, power, race, restore, result_of, send, status, steer,
  thruster, trip, trip_first, with_ship,
}

with scenarios, Seqs = SeqCounts {}

// Each bow thruster's state and thrust.
fn bow(shown: json.Doc) -> Text {
  [0, 1, 2]
    .map(index => {
      item = shown.at("thrusters").item(index)
      "{item.at("state").text()} {item.at("thrust_kn").int()}"
    })
    .join(", ")
}

test "the others take up a tripped thruster's load, and it takes its share again when restored" {
  with_ship(() => {
    _ = steer((0, 600, 0))
    wait(30s)
    expect bow(status()) == "pushing 105, pushing 105, pushing 105"

    tripped = instruct(trip("bow_2"))
    expect bow(tripped) == "pushing 158, tripped 0, pushing 158"
    expect tripped.at("thrusters").item(1).at("power_kw").int() == 0
    expect effort(tripped, "delivered") == (0, 600, 0)

    expect bow(instruct(restore("bow_2"))) == "pushing 105, pushing 105, pushing 105"
    wait(30s)
    expect bow(status()) == "pushing 105, pushing 105, pushing 105"
  })
}

test "one bow thruster is enough for a gentle walk" {
  with_ship(() => {
    _ = instruct(trip("bow_1"))
    _ = instruct(trip("bow_3"))
    _ = steer((0, -400, 0))
    wait(30s)
    shown = status()
    expect bow(shown) == "tripped 0, pushing -210, tripped 0"
    expect effort(shown, "delivered") == (0, -400, 0)
    expect_thrusters_to_add_up(shown)
  })
}

test "with all three tripped, the pods still drive the ship ahead" {
  with_ship(() => {
    expect bow(trip_first(3)) == "tripped 0, tripped 0, tripped 0"
    shown = steer((800, 0, 0))
    expect effort(shown, "delivered") == (800, 0, 0)
    expect thruster(shown, 3) == "port_pod pushing 400 0"
    expect thruster(shown, 4) == "starboard_pod pushing 400 0"
    expect shown.at("power").at("used_kw").int() == 3892
  })
}

test "losing all three in a walk stops the push and holds the heading, until one is restored" {
  with_ship(() => {
    _ = steer((0, 400, 0))
    wait(30s)
    lost = trip_first(3)
    expect effort(lost, "unmet") == (0, 400, 0) and lost.at("power").at("used_kw").int() == 0
    wait(30s)
    expect status().at("motion").at("turn_deg_per_min").float() == 0.0
    expect effort(instruct(restore("bow_3")), "delivered") == (0, 400, 0)
  })
}

test "trips don't add up, and a late copy of one doesn't undo a restore" {
  with_ship(() => {
    expect result_of(send("instructor", numbered(1, trip("bow_3")))) == "ok"
    second_trip = numbered(2, trip("bow_3"))
    again = send("instructor", second_trip)
    expect result_of(again) == "ok" and last_seq(again) == 2
    expect bow(again) == "idle 0, idle 0, tripped 0"
    expect bow(send("instructor", numbered(3, restore("bow_3")))) == "idle 0, idle 0, idle 0"

    late = send("instructor", second_trip)
    expect result_of(late) == "out_of_order" and bow(late) == "idle 0, idle 0, idle 0"
    needless = send("instructor", numbered(4, restore("bow_1")))
    expect result_of(needless) == "ok" and last_seq(needless) == 4
    expect bow(needless) == "idle 0, idle 0, idle 0"
  })
}

test "only the instructor trips or restores a thruster, and only one at the bow" {
  with_ship(() => {
    expect result_of(issue("center", trip("bow_1"))) == "not_the_instructor"
    rejected: List<Text> = [trip("port_pod"), trip("bow_4"), `"command":"trip"`]
    for command in rejected {
      expect result_of(instruct(command)) == "malformed"
      expect result_of(instruct(command.replace("trip", "restore"))) == "malformed"
    }

    expect result_of(issue("center", trip("port_pod"))) == "malformed"
    expect bow(status()) == "idle 0, idle 0, idle 0"
    expect last_seq(status("center")) == 1 and last_seq(status("instructor")) == 0

    expect result_of(instruct(trip("bow_1"))) == "ok"
    expect result_of(issue("center", restore("bow_1"))) == "not_the_instructor"
    expect bow(status()) == "tripped 0, idle 0, idle 0"
  })
}

test "a trip leaves control and the request alone, and outlasts a handover, power and an exercise" {
  with_ship(() => {
    _ = steer((0, 300, 0))
    _ = issue("center", offer("port_wing"))
    tripped = instruct(trip("bow_1"))
    expect holder(status()) == "center" and effort(tripped, "requested") == (0, 300, 0)
    commands: List<(Text, Text)> = [
      ("port_wing", accept(1)),
      ("instructor", power(9000)),
      ("instructor", exercise((0, -50, 0))),
      ("port_wing", joystick((0, 200, 0))),
    ]

    for (console, command) in commands {
      expect result_of(issue(console, command)) == "ok"
      wait(10s)
      expect thruster(status(), 0) == "bow_1 tripped 0 90" and holder(status()) == "port_wing"
    }

    expect instruct(restore("bow_1")).at("power").at("available_kw").int() == 9000
  })
}

test "when a trip races its restore and a joystick, the restore and the joystick both stand" {
  with_ship(() => {
    results = race([
      ("instructor", "instructor", numbered(1, trip("bow_2"))),
      ("port_wing", "instructor", numbered(2, restore("bow_2"))),
      ("starboard_wing", "center", numbered(1, joystick((0, 0, 36_000)))),
    ])

    expect results == ["ok", "ok", "ok"] or results == ["out_of_order", "ok", "ok"]
    shown = status()
    expect effort(shown, "delivered").2 == 36_000
    expect bow(shown) == "pushing 100, pushing 100, pushing 100"
  })
}
