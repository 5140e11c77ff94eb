// Beginning an exercise: where it places the ship, what it leaves alone, and when it's refused.
import server/scenarios { wait }
import ./helpers {
  SeqCounts, Seqs, accept, current, elapsed_ms, exercise, gaps, holder, instruct, issue, joystick,
  last_seq, numbered, offer, open_water, position, power, race, result_of, send, status, status_at,
  steer, thruster, wind, with_ship,
}

with scenarios, Seqs = SeqCounts {}

test "an exercise places the ship, going straight ahead over the ground" {
  with_ship(() => {
    _ = instruct(current(2.0, 280))
    _ = steer((900, -400, 60_000))
    wait(1m)
    placed = instruct(open_water((-100, 50, 210), 2.5))
    expect placed.at("position").json() == `{"north_m":-100,"east_m":50,"heading_deg":210}`
    expect placed.at("motion").json()
      == `{"forward_knots":2.5,"sideways_knots":0,"turn_deg_per_min":0}`
  })
}

test "a handover, the request, the pods and the conditions carry on through an exercise" {
  command = each(open_water((0, -50, 0)), exercise((0, -50, 0)))
  with_ship(() => {
    _ = instruct(wind(15.0, 270))
    _ = instruct(current(0.5, 45))
    _ = instruct(power(9000))
    _ = issue("center", offer("port_wing"))
    _ = issue("port_wing", accept(1))
    _ = issue("port_wing", offer("center"))
    _ = issue("port_wing", joystick((0, 600, 0)))
    wait(5s)
    before = status("port_wing")
    expect thruster(before, 3) == "port_pod swiveling 0 30"

    expect result_of(instruct(command)) == "ok"
    after = status("port_wing")
    for field in [
      "last_seq", "time_ms", "control", "effort", "power", "thrusters", "wind", "current",
    ] {
      expect after.at(field).json() == before.at(field).json()
    }

    wait(1s)
    expect thruster(status(), 3) == "port_pod swiveling 0 36" and holder(status()) == "port_wing"
    expect result_of(issue("center", accept(2))) == "ok"
  })
}

test "a station can't begin an exercise" {
  with_ship(() => {
    expect result_of(issue("center", open_water((100, 0, 0)))) == "not_the_instructor"
    expect position(status(), "north_m") == 0.0
  })
}

test "a placing is taken at its limits, and is malformed beyond them" {
  with_ship(() => {
    rejected: List<Text> = [
      open_water((10_001, 0, 0)),
      open_water((0, -10_001, 0)),
      open_water((0, 0, -1)),
      open_water((0, 0, 361)),
      open_water((0, 0, 0), -0.1),
      open_water((0, 0, 0), 10.1),
      open_water((7, 0, 0)).replace("7", "7.5"),
      open_water((0, 0, 7)).replace("7", "7.5"),
      open_water((0, 0, 0), 7.0).replace("7", `"NaN"`),
      open_water((0, 0, 0)).replace("forward_knots", "knots"),
    ]

    for command in rejected { expect result_of(instruct(command)) == "malformed" }
    expect last_seq(status("instructor")) == 0

    placed = instruct(open_water((-10_000, 10_000, 360), 10.0))
    expect placed.at("position").json() == `{"north_m":-10000,"east_m":10000,"heading_deg":0}`
  })
}

test "a berth is taken at its limits, and is malformed beyond them" {
  with_ship(() => {
    for berth in [(-10_001, 0, 0), (0, 10_001, 0), (0, 0, 361)] {
      expect result_of(instruct(exercise((0, -50, 0), berth: berth))) == "malformed"
    }

    expect result_of(instruct(exercise((0, -50, 0), side: "left"))) == "malformed"
    expect last_seq(status("instructor")) == 0

    taken = instruct(exercise((0, -50, 0), berth: (-10_000, 10_000, 360)))
    expect taken.at("docking").at("berth").json()
      == `{"north_m":-10000,"east_m":10000,"heading_deg":360,"side":"starboard"}`
  })
}

test "an exercise that's inside the quay only uses up its seq" {
  place = each((0, 1, 0), (0, -126, 90), (0, -126, 270), (0, 5000, 0))
  with_ship(() => {
    _ = send("instructor", numbered(1, exercise((40, -50, 10), 2.0, berth: (5, 5, 5))))
    wait(10s)
    before = status()
    refused = send("instructor", numbered(2, exercise(place)))
    expect result_of(refused) == "inside_the_quay" and last_seq(refused) == 2
    for field in ["position", "motion", "docking"] {
      expect refused.at(field).json() == before.at(field).json()
    }

    expect result_of(issue("center", exercise(place))) == "not_the_instructor"
  })
}

test "an exercise may begin on the face" {
  with_ship(() => {
    expect result_of(instruct(exercise((0, -127, 90)))) == "ok"
    berth = (200, 300, 37)
    expect result_of(instruct(exercise(berth, 0.0, berth, "port"))) == "ok"
    expect result_of(instruct(exercise(berth, 0.0, berth, "starboard"))) == "ok"
    expect status().at("docking").at("fore_gap_m").json() == "0"
  })
}

test "a second copy of an exercise takes back neither the ship nor its time" {
  with_ship(() => {
    fields = numbered(1, exercise((0, -50, 0), 2.0))
    before = status_at(send("instructor", fields), 10s)
    copied = send("instructor", fields)
    expect result_of(copied) == "out_of_order" and elapsed_ms(copied) == 10_000
    expect copied.at("position").json() == before.at("position").json()
    expect position(status(), "north_m") > 10.0
  })
}

test "when an exercise races its copy and an acceptance, it begins once and control still passes" {
  with_ship(() => {
    _ = issue("center", offer("port_wing"))
    fields = numbered(1, exercise((0, -50, 0)))
    results = race([
      ("instructor", "instructor", fields),
      ("center", "instructor", fields),
      ("port_wing", "port_wing", numbered(1, accept(1))),
    ])

    expect results[..2].sorted() == ["ok", "out_of_order"] and results[2] == "ok"
    expect holder(status()) == "port_wing" and gaps(status()) == (50.0, 50.0)
  })
}
