// Which datagrams are answered and obeyed: their tokens, their size, their form and their `seq`.
import server/scenarios
import ./helpers {
  SeqCounts, Seqs, accept, ask_status, current, datagram, effort, holder, instruct, joystick,
  last_seq, numbered, offer, power, result_of, send, send_raw, send_with, status, token_of,
  unknown_command, wind, with_ship, with_tokens,
}

with scenarios, Seqs = SeqCounts {}

test "a datagram without a valid token gets no reply" {
  with_ship(() => {
    expect send_raw("center", datagram("guess", ask_status)) == ""
    expect send_raw("center", `{"token":7,"command":"status"}`) == ""
    expect send_raw("center", `{"command":"status"}`) == ""
    expect send_raw("center", [0, 1, 0xff]) == ""
    expect result_of(status()) == "ok"
  })
}

test "a token that's nearly right moves nothing" {
  real = token_of("center")
  with_ship(() => {
    guesses: List<Text> = [
      "",
      "center",
      real[..real.size - 1],
      "{real}0",
      real.upper_ascii(),
      "center:{real}",
    ]
    for guess in guesses {
      expect send_raw("center", datagram(guess, numbered(1, joystick((900, 0, 0))))) == ""
    }

    expect effort(status(), "requested") == (0, 0, 0) and last_seq(status()) == 0
  })
}

// All that the port wing is sent in an exercise with a center station that has this token.
fn seen_by_the_wing(secret: Str) -> List<Text> {
  var seen = List<Text>()
  with_tokens("center:{secret},port_wing:{token_of("port_wing")}", () => {
    _ = send_with("center", secret, numbered(1, offer("port_wing")))
    messages: List<Text> = [
      ask_status,
      unknown_command,
      numbered(1, joystick((100, 0, 0))),
      numbered(1, joystick((100, 0, 0))),
      numbered(2, power(0)),
      numbered(3, accept(2)),
      numbered(4, accept(1)),
      numbered(5, offer("port_wing")),
    ]

    for fields in messages { seen.push(send("port_wing", fields).root().json()) }
    expect holder(status("port_wing")) == "port_wing"
  })

  seen
}

test "no reply to one console depends on another's token" {
  expect seen_by_the_wing("first-0123456789abcdef")
    == seen_by_the_wing("the-second-fedcba9876543210")
}

test "a datagram of 1,200 bytes is answered, and a longer one isn't" {
  with_ship(() => {
    message = datagram(token_of("center"), ask_status)
    expect send_raw("center", message.pad_end(1200)).starts_with(`{"result":"ok"`)
    expect send_raw("center", message.pad_end(1201)) == ""
  })
}

test "a console is told what's wrong with its message" {
  with_ship(() => {
    shown = send("center", unknown_command)
    expect result_of(shown) == "malformed"
    expect shown.at("detail").text() == `"command": isn't a known command`
  })
}

test "a joystick with a fraction in it, or with no seq, is malformed and uses no seq" {
  with_ship(() => {
    messages: List<Text> = [
      numbered(1, joystick((7, 0, 0))).replace("7", "1.5"),
      numbered(7, joystick((100, 0, 0))).replace("7", "1.5"),
      joystick((100, 0, 0)),
    ]

    for fields in messages { expect result_of(send("center", fields)) == "malformed" }
    expect last_seq(status()) == 0
  })
}

test "each number is taken at its limit, and a malformed command leaves its seq unused" {
  with_ship(() => {
    for request in [(-100_001, 0, 0), (0, 0, 10_000_001)] {
      expect result_of(send("center", numbered(1, joystick(request)))) == "malformed"
    }

    taken = send("center", numbered(1, joystick((-100_000, 100_000, -10_000_000))))
    expect effort(taken, "requested") == (-100_000, 100_000, -10_000_000)
    conditions: List<Text> = [wind(100.0, 360), current(10.0, 360), power(18_000)]
    for command in conditions { expect result_of(instruct(command)) == "ok" }
  })
}

test "a joystick that's refused for a wild number isn't obeyed when its copy comes" {
  with_ship(() => {
    wild = numbered(1_000_000_001, joystick((900, 0, 0)))
    expect result_of(send("center", wild)) == "out_of_order"
    expect result_of(send("center", numbered(1, joystick((200, 0, 0))))) == "ok"
    expect result_of(send("center", wild)) == "out_of_order"
    expect effort(status(), "requested") == (200, 0, 0) and last_seq(status()) == 1
  })
}

test "two consoles that share a station's name share its run of seq" {
  (first, second) = (token_of("first"), token_of("second"))
  with_tokens("center:{first},center:{second}", () => {
    expect result_of(send_with("center", first, numbered(5, joystick((100, 0, 0))))) == "ok"

    late = send_with("center", second, numbered(5, joystick((200, 0, 0))))
    expect result_of(late) == "out_of_order" and last_seq(late) == 5
    expect effort(late, "requested") == (100, 0, 0)

    expect result_of(send_with("center", second, numbered(6, joystick((200, 0, 0))))) == "ok"
  })
}
