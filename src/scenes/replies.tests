// What a reply holds, and that its figures agree with one another.
import server/scenarios { wait }
import ./helpers {
  SeqCounts, Seqs, current, datagram, exercise, expect_thrusters_to_add_up, instruct, issue,
  joystick, numbered, offer, position, power, restore, result_of, send, send_raw, status, steer,
  time_ms, token_of, trip, wind, with_ship,
}

with scenarios, Seqs = SeqCounts {}

test "a reply has every field that README.md lists" {
  with_ship(() => {
    _ = send("center", numbered(4, offer("starboard_wing")))
    wait(400ms)
    _ = instruct(wind(15.0, 270))
    _ = instruct(current(0.5, 45))
    _ = instruct(power(9000))
    bow = `"state":"idle","thrust_kn":0,"power_kw":0,"angle_deg":90`

    // By hand, 250 kN takes 250,000 to the power of 1.5 over 130, which is 962 kW.
    pod = `"state":"pushing","thrust_kn":250,"power_kw":962,"angle_deg":0,"target_deg":0`
    expected: List<Text> = [
      `{"result":"ok","last_seq":7,"time_ms":400`,
      `"control":{"holder":"center","offer":{"id":1,"to":"starboard_wing","expires_in_ms":29600}}`,
      `"position":{"north_m":0,"east_m":0,"heading_deg":0}`,
      `"motion":{"forward_knots":0,"sideways_knots":0,"turn_deg_per_min":0}`,
      `"effort":{"requested":{"forward_kn":500,"sideways_kn":0,"turn_knm":0}`,
      `"delivered":{"forward_kn":500,"sideways_kn":0,"turn_knm":0}`,
      `"unmet":{"forward_kn":0,"sideways_kn":0,"turn_knm":0}}`,
      `"power":{"used_kw":1923,"available_kw":9000}`,
      `"thrusters":[{"name":"bow_1",` + bow + "}",
      `{"name":"bow_2",` + bow + "}",
      `{"name":"bow_3",` + bow + "}",
      `{"name":"port_pod",` + pod + "}",
      `{"name":"starboard_pod",` + pod + "}]",
      `"wind":{"knots":15,"from_deg":270},"current":{"knots":0.5,"toward_deg":45}}`,
    ]

    expect send("center", numbered(7, joystick((500, 0, 0)))).root().json() == expected.join(",")
  })
}

test "the motion that's shown agrees with how the position changes" {
  with_ship(() => {
    _ = instruct(current(2.0, 280))
    _ = steer((900, -400, 60_000))
    wait(3m)  // By now each rate is large beside the rounding of a reply.
    before = status()
    wait(2s)
    middle = status()
    wait(2s)
    after = status()
    expect time_ms(after) - time_ms(before) == 4000

    [north, east, turn] = ["north_m", "east_m", "heading_deg"].map(field => {
      (position(after, field) - position(before, field)) / 4.0
    }) else panic("there are three fields")

    heading = position(middle, "heading_deg").to_radians()
    rates = [
      ("forward_knots", (north * heading.cos() + east * heading.sin()) * 3600.0 / 1852.0),
      ("sideways_knots", (east * heading.cos() - north * heading.sin()) * 3600.0 / 1852.0),
      ("turn_deg_per_min", turn * 60.0),
    ]

    for (field, rate) in rates {
      expect 0.99 < middle.at("motion").at(field).float() / rate < 1.01
    }
  })
}

test "the thrusters that are shown add up to the effort and the power that are shown" {
  with_ship(() => {
    for request in [(400, 900, -30_000), (-900, 200, -250_000), (-500, -1500, 20_000), (0, 0, 0)] {
      _ = steer(request)
      for _ in 0..8 {
        expect_thrusters_to_add_up(status())
        wait(3s)
      }
    }

    for index in 0..5 {
      expect status().at("thrusters").item(index).at("state").text() == "idle"
    }
  })
}

test "a reply stays within 2,000 bytes, with long figures and whatever was malformed" {
  long = "x".repeat(1000)
  knots = 0.000_001_234_567_890_123_456_7
  berth = (-10_000, -10_000, 225)
  with_ship(() => {
    settings: List<Text> = [
      numbered(1, wind(knots, 360)),
      numbered(2, current(knots, 360)),
      numbered(3, trip("bow_2")),
      numbered(1_000_000_000, exercise((-10_000, 10_000, 333), 9.87, berth)),
    ]

    for fields in settings { expect result_of(send("instructor", fields)) == "ok" }
    _ = steer((-100_000, -100_000, -10_000_000))
    _ = issue("center", offer("starboard_wing"))
    wait(17.3s)
    messages: List<Text> = [
      numbered(1, trip(long)),
      numbered(1, restore(long)),
      "\"command\":\"{long}\"",
      offer(long),
      numbered(1, exercise((0, 0, 0), side: long[..900])),
      numbered(1, joystick((0, 0, Int.max_value()))),
    ]

    for fields in messages {
      shown = send_raw("instructor", datagram(token_of("instructor"), fields))
      expect shown.starts_with(`{"result":"malformed"`) and shown.size <= 2000
    }
  })
}
