// These tests run the real main on a simulated network and clock.
import server/scenarios { checkpoint, send_sigterm, udp_connect_to, wait, write_bytes }

with scenarios

const consoles: List<Text> = ["center", "port_wing", "starboard_wing"]

fn token_of(console: Str) -> Text { "{console}-0123456789abcdef" }

fn with_ship(scenario: fn()) {
  tokens = consoles.map(name => "{name}:{token_of(name)}").join(",")
  scenarios.run(main, settings: ["--listen", "127.0.0.1:8090", "CONSOLES={tokens}"], () => {
    for name in consoles { udp_connect_to(name, 8090) }
    scenario()
  })
}

// Sends one datagram, and returns the reply, which is empty if there's none.
fn send_raw(console: Str, bytes: [u8]) -> Text {
  write_bytes(console, bytes, 100ms).bytes().utf8_lossy()
}

// Sends a JSON object with the console's token and these fields.
fn send(console: Str, fields: Str) -> json.Doc {
  json.parse(send_raw(console, `{"token":"` + token_of(console) + `",` + fields + "}"))
}

fn status(console: Str = "center") -> json.Doc { send(console, `"command":"status"`) }

test "every console sees that the center station starts with control" {
  with_ship(() => {
    for console in consoles {
      expect status(console).at("control").at("holder").text() == "center"
    }
  })
}

test "a datagram without a valid token gets no reply" {
  with_ship(() => {
    expect send_raw("center", `{"token":"guess","command":"status"}`) == ""
    expect send_raw("center", `{"token":7,"command":"status"}`) == ""
    expect send_raw("center", `{"command":"status"}`) == ""
    expect send_raw("center", [0, 1, 0xff]) == ""
    expect status().at("result").text() == "ok"
  })
}

test "a console is told what's wrong with its message" {
  with_ship(() => {
    reply = send("center", `"command":"sink"`)
    expect reply.at("result").text() == "malformed"
    expect reply.at("detail").text() == `"command": isn't a known command`
  })
}

fn holder() -> Text { status().at("control").at("holder").text() }

fn result_of(console: Str, fields: Str) -> Text { send(console, fields).at("result").text() }

test "a wing sees an offer, accepts it, and has control" {
  with_ship(() => {
    expect result_of("center", `"seq":1,"command":"offer","to":"port_wing"`) == "ok"
    expect status("port_wing").at("control").at("offer").at("id").int() == 1
    expect holder() == "center"
    expect result_of("port_wing", `"seq":1,"command":"accept","offer":1`) == "ok"
    expect holder() == "port_wing"
    expect result_of("center", `"seq":2,"command":"offer","to":"center"`) == "not_in_control"
  })
}

test "an offer lapses as real time passes" {
  with_ship(() => {
    _ = send("center", `"seq":1,"command":"offer","to":"port_wing"`)
    wait(30s)
    expect result_of("port_wing", `"seq":1,"command":"accept","offer":1`) == "no_such_offer"
  })
}

test "when a withdrawal races two acceptances, exactly one of them wins" {
  with_ship(() => {
    _ = send("center", `"seq":1,"command":"offer","to":"port_wing"`)
    accept = `"seq":1,"command":"accept","offer":1`
    racers = [
      ("center", `"seq":2,"command":"withdraw"`),
      ("port_wing", accept),
      ("starboard_wing", accept),
    ]
    results =
      simulate(only: [], () => tasks.map(racers, ((name, fields)) => result_of(name, fields)))
    if holder() == "center" {
      expect results == ["ok", "no_such_offer", "no_such_offer"]
    } else {
      expect holder() == "port_wing" and results == ["not_in_control", "ok", "no_such_offer"]
    }
  })
}

test "a copy of a refused acceptance can't take control once there's an offer" {
  with_ship(() => {
    accept = `"seq":5,"command":"accept","offer":1`
    expect result_of("port_wing", accept) == "no_such_offer"
    _ = send("center", `"seq":1,"command":"offer","to":"port_wing"`)
    expect result_of("port_wing", accept) == "out_of_order"
    expect holder() == "center" and status("port_wing").at("last_seq").int() == 5
  })
}

test "a shutdown is prompt and clean" {
  with_ship(() => {
    since = checkpoint()
    send_sigterm()
    expect since.exit_codes() == [0] and checkpoint().at - since.at < 1000
  })
}

test "the server won't start with an unknown console, or with nobody to take control" {
  tokens = each("center:{token_of("a")},galley:{token_of("b")}", "port_wing:{token_of("a")}")
  scenarios.run(main, autostart: false, settings: ["CONSOLES={tokens}"], () => {
    ended = scenarios.run_command("--listen 127.0.0.1:8090")
    expect ended.exit_code == 2 and ended.stderr.contains("CONSOLES: ")
  })
}
