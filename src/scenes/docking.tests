// How the ship meets the quay, what the consoles are told of that, and the verdict.
import json
import server/scenarios { wait }
import ./helpers {
  SeqCounts, Seqs, ask_status, docking_figure, effort, elapsed_ms, exercise, gaps, instruct,
  open_water, position, result_of, send, send_in_a_stall, status, status_at, steer, unknown_command,
  wind, with_ship,
}

with scenarios, Seqs = SeqCounts {}

fn verdict(shown: json.Doc) -> Text { shown.at("docking").at("verdict").text() }

fn hardest_touch(shown: json.Doc) -> F64 { docking_figure(shown, "hardest_touch_cm_s") }

// Lets the pods come around for a sideways push, and then begins an exercise.
fn begin_pushing(sideways: Int, command: Str) -> json.Doc {
  _ = steer((0, sideways, 0))
  wait(30s)
  instruct(command)
}

// The hardest touch rises to this speed at this time, to within 0.5 cm/s and a second.
fn expect_touch(began: json.Doc, time: Duration, cm_s: F64) {
  expect hardest_touch(status_at(began, time - 1s)) < cm_s - 0.5
  expect (hardest_touch(status_at(began, time + 1s)) - cm_s).abs() <= 0.5
}

test "while there's a berth, a reply says how the ship lies to it" {
  with_ship(() => {
    expect status().root().get("docking") is none

    _ = instruct(exercise((-100, -50, 10), 2.0))
    expected: List<Text> = [
      `{"berth":{"north_m":0,"east_m":0,"heading_deg":0,"side":"starboard"}`,
      `"fore_gap_m":38.12,"aft_gap_m":62.43,"fore_closing_cm_s":17.9,"aft_closing_cm_s":17.9`,
      `"ahead_m":-100,"hardest_touch_cm_s":0,"verdict":"under_way","elapsed_ms":0}`,
    ]

    for shown in [status(), send("port_wing", unknown_command)] {
      expect shown.at("docking").json() == expected.join(",")
    }

    to_port = instruct(exercise((180, 310, 90), berth: (200, 300, 90), side: "port"))
    expect gaps(to_port) == (20.0, 20.0) and docking_figure(to_port, "ahead_m") == 10.0

    expect instruct(open_water((0, 0, 0))).root().get("docking") is none
  })
}

test "in a turn, one shoulder closes as the other opens" {
  with_ship(() => {
    _ = steer((0, 0, 50_000))
    wait(30s)
    _ = instruct(exercise((0, -50, 0)))
    wait(10s)

    // With no drag it would be 50,000 kN·m for 10 s, over the inertia, at 70 m, which is 7.8 cm/s.
    shown = status()
    expect 7.0 < docking_figure(shown, "fore_closing_cm_s") < 7.8
    expect -7.8 < docking_figure(shown, "aft_closing_cm_s") < -7.0
  })
}

test "a ship that's pushed on slides along the quay as it would in open water" {
  with_ship(() => {
    _ = begin_pushing(300, exercise((0, 0, 0), 2.0))
    wait(60s)
    shown = status()
    expect (docking_figure(shown, "ahead_m") - 60.5).abs() <= 0.1 and gaps(shown) == (0.0, 0.0)
    expect effort(shown, "delivered") == (0, 300, 0) and verdict(shown) == "under_way"

    _ = instruct(open_water((0, 0, 0)))
    wait(60s)
    expect position(status(), "east_m") > 5.0
  })
}

test "the quay neither holds a ship nor shelters it from an offshore wind" {
  with_ship(() => {
    _ = instruct(wind(20.0, 90))
    _ = instruct(exercise((0, 0, 0)))
    wait(60s)
    (fore, aft) = gaps(status())
    expect (fore - 11.5).abs() <= 0.1 and (aft - 11.5).abs() <= 0.1
  })
}

test "a gentle landing is docked 30 seconds later, and stays so when the ship leaves" {
  with_ship(() => {
    began = begin_pushing(300, exercise((0, -1, 0)))
    expect_touch(began, 25s, 8.0)
    lying = status_at(began, 54s)
    expect verdict(lying) == "under_way" and elapsed_ms(lying) == 54_000
    expect gaps(lying) == (0.0, 0.0) and effort(lying, "delivered") == (0, 300, 0)

    docked = status_at(began, 70s)
    expect verdict(docked) == "docked" and (elapsed_ms(docked) - 55_000).abs() <= 1000
    _ = steer((0, -600, 0))
    gone = status_at(began, 160s)
    expect gaps(gone).0 > 15.0 and gaps(gone).1 > 15.0
    expect verdict(gone) == "docked" and elapsed_ms(gone) == elapsed_ms(docked)
  })
}

test "a ship that lands at an angle pivots, lies flat and is docked" {
  (side, sideways, place) = each(("starboard", 200, (0, -2, 1)), ("port", -200, (0, 2, 359)))
  with_ship(() => {
    began = begin_pushing(sideways, exercise(place, side: side))
    expect gaps(began) == (0.78, 3.22)
    expect_touch(began, 27s, 5.7)
    expect gaps(status()).0 == 0.0 and gaps(status()).1 > 2.0
    expect_touch(began, 56s, 11.1)
    docked = status_at(began, 87s)
    expect verdict(docked) == "docked" and (elapsed_ms(docked) - 86_000).abs() <= 1000
    heading = position(status(), "heading_deg")
    expect min(heading, 360.0 - heading) <= 0.02
  })
}

test "a ship that lies 6 m past its berth isn't docked" {
  with_ship(() => {
    shown = status_at(begin_pushing(300, exercise((6, -1, 0))), 120s)
    expect gaps(shown) == (0.0, 0.0) and verdict(shown) == "under_way"
  })
}

test "a ship that lies in its berth the wrong way around isn't docked" {
  with_ship(() => {
    began = instruct(exercise((0, 0, 180)))
    expect result_of(began) == "ok"
    shown = status_at(began, 40s)
    expect gaps(shown) == (36.0, 36.0) and docking_figure(shown, "ahead_m") == 0.0
    expect verdict(shown) == "under_way"
  })
}

test "a hard landing is damaged until the next exercise" {
  with_ship(() => {
    began = begin_pushing(1200, exercise((0, -3, 0)))
    expect_touch(began, 21.5s, 27.4)
    expect verdict(status()) == "damaged"
    lying = status_at(began, 90s)
    expect gaps(lying) == (0.0, 0.0) and verdict(lying) == "damaged"
    expect (elapsed_ms(lying) - 21_500).abs() <= 1000

    again = instruct(exercise((0, -3, 0)))
    expect verdict(again) == "under_way" and hardest_touch(again) == 0.0 and elapsed_ms(again) == 0
  })
}

test "a bow that strikes at 10 knots stops at the face, and the ship can back away" {
  with_ship(() => {
    began = instruct(exercise((0, -200, 90), 10.0))
    for _ in 0..200 {
      wait(100ms)
      expect position(status(), "east_m") <= -126.99
    }

    struck = status()
    expect verdict(struck) == "damaged" and (hardest_touch(struck) - 501.2).abs() <= 0.5
    expect (elapsed_ms(struck) - 14_400).abs() <= 1000 and position(struck, "east_m") == -127.0

    _ = steer((-600, 0, 0))
    away = status_at(began, 100s)
    expect verdict(away) == "damaged" and position(away, "east_m") < -135.0
  })
}

test "a ship that's placed on the face with way on strikes it" {
  with_ship(() => {
    shown = status_at(instruct(exercise((0, -127, 90), 1.0)), 100ms)
    expect verdict(shown) == "damaged" and hardest_touch(shown) == 51.5
  })
}

test "a docked ship that comes back too hard is damaged, and its time stays stopped" {
  with_ship(() => {
    began = instruct(exercise((0, 0, 0)))
    expect verdict(status_at(began, 30s)) == "docked"
    _ = instruct(wind(20.0, 90))
    wait(20s)
    _ = instruct(wind(40.0, 270))
    shown = status_at(began, 120s)
    expect verdict(shown) == "damaged" and elapsed_ms(shown) == 30_000
  })
}

test "a docking is judged the same through a stall" {
  (sideways, east, expected) = each((300, -1, "docked"), (1200, -3, "damaged"))
  with_ship(() => {
    watched = status_at(begin_pushing(sideways, exercise((0, east, 0))), 90s)
    _ = instruct(exercise((0, east, 0)))
    stalled = send_in_a_stall(90s, "center", ask_status)
    expect verdict(stalled) == expected
    expect stalled.at("docking").json() == watched.at("docking").json()
  })
}
