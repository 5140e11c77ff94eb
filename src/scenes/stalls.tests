// The ship keeps up with real time, even when the machine that it runs on stops for a while.
import server/scenarios { wait }
import ./helpers {
  SeqCounts, Seqs, accept, ask_status, effort, holder, issue, joystick, numbered, offer, position,
  result_of, send_in_a_stall, status, time_ms, unknown_command, wind, with_ship,
}

with scenarios, Seqs = SeqCounts {}

type StallMs = Int where 300 <= it <= 60_000

test "the ship catches up with real time after the machine stalls" {
  with_ship(() => {
    before = time_ms(status())
    scenarios.main_host().pause(3s)
    wait(5s)
    expect time_ms(status()) == before + 5000
  })
}

test "an offer that lapsed during a stall can't be accepted" {
  with_ship(() => {
    _ = issue("center", offer("port_wing"))
    late = send_in_a_stall(35s, "port_wing", numbered(1, accept(1)))
    expect result_of(late) == "no_such_offer" and holder(status()) == "center"
  })
}

test "a joystick that's moved at the end of a stall doesn't act from its start" {
  with_ship(() => {
    _ = send_in_a_stall(35s, "center", numbered(1, joystick((1600, 0, 0))))
    expect effort(status(), "delivered") == (1600, 0, 0) and position(status(), "north_m") == 0.0
  })
}

test "every datagram is answered at the present time, after any stall" (stall_ms: StallMs) {
  with_ship(() => {
    messages: List<(Text, Text)> = [
      ("center", ask_status),
      ("center", unknown_command),
      ("center", numbered(1, joystick((100, 0, 0)))),
      ("port_wing", numbered(1, joystick((100, 0, 0)))),
      ("instructor", numbered(1, wind(20.0, 270))),
    ]

    began = Clock.monotonic()
    began_ms = time_ms(status())
    for (console, fields) in messages {
      shown = send_in_a_stall(Duration.from_ms(stall_ms), console, fields)
      real_ms = (Clock.monotonic() - began).ms()
      expect (time_ms(shown) - began_ms - real_ms).abs() <= 100
    }
  })
}
