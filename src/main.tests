// These tests run the real main on a simulated network and clock.
import server/scenarios { checkpoint, send_sigterm, udp_connect_to, wait, write_bytes }

with scenarios

const consoles: List<Text> = ["center", "port_wing", "starboard_wing", "instructor"]

fn token_of(console: Str) -> Text { "{console}-0123456789abcdef" }

fn with_ship(scenario: fn()) {
  tokens = consoles.map(name => "{name}:{token_of(name)}").join(",")
  scenarios.run(main, settings: ["--listen", "127.0.0.1:8090", "CONSOLES={tokens}"], () => {
    for name in consoles { udp_connect_to(name, 8090) }
    scenario()
  })
}

// Sends one datagram, and returns the reply, which is empty if there's none.
fn send_raw(console: Str, bytes: [u8]) -> Text {
  write_bytes(console, bytes, 100ms).bytes().utf8_lossy()
}

// Sends a JSON object with the console's token and these fields.
fn send(console: Str, fields: Str) -> json.Doc {
  json.parse(send_raw(console, `{"token":"` + token_of(console) + `",` + fields + "}"))
}

fn status(console: Str = "center") -> json.Doc { send(console, `"command":"status"`) }

fn joystick(seq: Int, forward: Int, sideways: Int, turn: Int) -> Text {
  "\"seq\":{seq},\"command\":\"joystick\","
    + "\"forward_kn\":{forward},\"sideways_kn\":{sideways},\"turn_knm\":{turn}"
}

fn effort(shown: json.Doc, part: Str) -> (Int, Int, Int) {
  axes = shown.at("effort").at(part)
  (axes.at("forward_kn").int(), axes.at("sideways_kn").int(), axes.at("turn_knm").int())
}

test "a shutdown is prompt and clean" {
  with_ship(() => {
    since = checkpoint()
    send_sigterm()
    expect since.exit_codes() == [0] and checkpoint().at - since.at < 1000
  })
}

test "the server won't start with an unknown console, or with nobody to take control" {
  tokens = each("center:{token_of("a")},galley:{token_of("b")}", "port_wing:{token_of("a")}")
  scenarios.run(main, autostart: false, settings: ["CONSOLES={tokens}"], () => {
    ended = scenarios.run_command("--listen 127.0.0.1:8090")
    expect ended.exit_code == 2 and ended.stderr.contains("CONSOLES: ")
  })
}

// What a fresh ship delivers a minute after the last of these requests, which come 30 s apart.
fn delivered_after(requests: [(Int, Int, Int)], available_kw: Int = 18_000) -> (Int, Int, Int) {
  var delivered = (0, 0, 0)
  with_ship(() => {
    _ = send("instructor", "\"seq\":1,\"command\":\"power\",\"available_kw\":{available_kw}")
    for index, (forward, sideways, turn) in requests {
      _ = send("center", joystick(index + 1, forward, sideways, turn))
      wait(30s)
    }

    wait(30s)
    delivered = effort(status(), "delivered")
  })

  delivered
}

// After 30 seconds of a sideways walk, the forward force changes every half second for a minute,
// at ten requests a second. Returns the most replies in which one pod was in its sector.
fn replies_in_sector(sideways: Int, forwards: [Int]) -> Int {
  var in_sector = [0, 0]
  with_ship(() => {
    _ = send("center", joystick(1, 0, sideways, 0))
    wait(30s)
    for i in 0..600 {
      forward = forwards[i / 5 % forwards.size]
      shown = send("center", joystick(i + 2, forward, sideways, 0))
      expect effort(shown, "requested") == (forward, sideways, 0)
      for pod in 0..2 {
        state = shown.at("thrusters").item(3 + pod).at("state").text()
        if state == "in_forbidden_sector" { in_sector[pod] += 1 }
      }

      unmet = effort(shown, "unmet")
      if i >= 300 { expect unmet.0.abs() <= 20 and unmet.1 == 0 and unmet.2 == 0 }
      wait(100ms)
    }
  })

  max(in_sector[0], in_sector[1])
}

test "a hand that trembles as it trims astern doesn't keep a pod stopped" {
  (sideways, forwards) = each((1200, [-60, -40]), (-600, [-35, -15]))
  expect replies_in_sector(sideways, forwards) <= 100
}

test "a hand that trembles about zero sends no pod into its sector" {
  expect replies_in_sector(1200, [-10, 10]) == 0
}

test "a steady trim astern in a sideways walk is met in full" {
  request = (each(-40, -60, -300), 1200, 0)
  expect delivered_after([(0, 1200, 0), request]) == request
}

fn trip(seq: Int, name: Str) -> Text {
  "\"seq\":{seq},\"command\":\"trip\",\"thruster\":\"{name}\""
}

// Forward and sideways in kN, and a turn in kN·m.
type Request = (Int, Int, Int)

fn steer(request: Request) -> json.Doc {
  seq = status().at("last_seq").int() + 1
  send("center", joystick(seq, request.0, request.1, request.2))
}

fn trip_first(count: Int) {
  for number in 1..=count { _ = send("instructor", trip(number, "bow_{number}")) }
}

// Changes between two requests every half second for a minute, and returns ten replies a second.
fn tremble(first: Request, second: Request) -> List<json.Doc> {
  var replies = List<json.Doc>()
  for i in 0..600 {
    replies.push(steer(if i / 5 % 2 == 0 { first } else { second }))
    wait(100ms)
  }

  replies
}

fn expect_no_pod_kept_in_sector(replies: [json.Doc]) {
  for pod in 3..5 {
    states = replies.map(shown => shown.at("thrusters").item(pod).at("state").text())
    expect states.count(state => state == "in_forbidden_sector") <= 100
  }
}

fn is_turn_met(shown: json.Doc) -> Bool { effort(shown, "unmet").2.abs() <= 1 }

test "after trips, a tremble in a hard turn neither keeps a pod stopped nor loses the turn" {
  (trips, lower, higher) = each((2, 227_000, 228_000), (3, 191_000, 192_000), (3, 191_607, 191_608))
  with_ship(() => {
    _ = steer((-300, 0, 0))
    wait(31s)
    trip_first(trips)
    _ = steer((0, 0, lower))
    wait(25s)
    replies = tremble((0, 0, higher), (0, 0, lower))
    expect_no_pod_kept_in_sector(replies)
    expect replies[300..].all(shown => is_turn_met(shown))
  })
}

test "a tremble doesn't keep a pod stopped in a gentle walk" {
  trips = each(0, 2)
  with_ship(() => {
    trip_first(trips)
    _ = steer((0, 300, 0))
    wait(30s)
    replies = tremble((-20, 300, 0), (0, 300, 0))
    expect_no_pod_kept_in_sector(replies)
    for shown in replies[300..] {
      (forward, sideways, turn) = effort(shown, "unmet")
      expect forward.abs() <= 20 and sideways == 0 and turn == 0
    }
  })
}

test "a tremble doesn't keep a pod stopped in a gentle turn" {
  (trips, sideways, turn, met_from) = each((0, 0, -10_000, 0), (3, 600, -5000, 300))
  with_ship(() => {
    trip_first(trips)
    _ = steer((0, sideways, turn))
    wait(30s)
    replies = tremble((-10, sideways, turn), (10, sideways, turn))
    expect_no_pod_kept_in_sector(replies)
    expect replies[met_from..].all(shown => is_turn_met(shown))
  })
}

test "with all three tripped, a turn that trembles about the center doesn't drive the ship ahead" {
  with_ship(() => {
    trip_first(3)
    replies = tremble((0, 0, 1000), (0, 0, -1000))
    expect replies.all(shown => effort(shown, "delivered").0.abs() <= 20)

    position = status().at("position")
    expect position.at("north_m").float().hypot(position.at("east_m").float()) <= 1.0
  })
}

fn is_met(shown: json.Doc) -> Bool {
  (forward, sideways, turn) = effort(shown, "unmet")
  forward.abs() <= 1 and sideways.abs() <= 1 and turn.abs() <= 1
}

// Walks for 30 seconds, and then reverses the walk by `stride` kN every 100 ms. Returns ten replies
// a second, for 30 seconds from the first stride.
fn reverse_walk(walk: Request, stride: Int) -> List<json.Doc> {
  _ = steer(walk)
  wait(30s)
  var replies = List<json.Doc>(), sideways = walk.1
  for _ in 0..300 {
    if sideways == -walk.1 {
      replies.push(status())
    } else {
      sideways -= stride * walk.1.sign()
      replies.push(steer((walk.0, sideways, walk.2)))
    }

    wait(100ms)
  }

  replies
}

test "a walk that's eased across is checked without delay, and keeps its turn all the while" {
  (trips, walk, stride, met_from) = each(
    (0, (-5, 600, 0), 20, 180),
    (0, (-5, 300, 0), 15, 160),
    (0, (-5, -300, 0), 15, 160),
    (2, (-5, 300, 0), 15, 160),
    (2, (-5, -300, 0), 15, 160),
    (0, (-5, 300, 5000), 15, 160),
  )

  with_ship(() => {
    trip_first(trips)
    replies = reverse_walk(walk, stride)
    expect replies.all(shown => effort(shown, "delivered").2 == walk.2)
    expect replies[met_from..].all(shown => is_met(shown))
  })
}

test "a walk that's reversed in one jump is met in 13 seconds" {
  with_ship(() => {
    expect reverse_walk((-5, 300, 0), 600)[130..].all(shown => is_met(shown))
  })
}

test "a tremble in both forces doesn't keep a pod stopped" {
  with_ship(() => {
    _ = steer((0, 300, 0))
    wait(30s)
    expect_no_pod_kept_in_sector(tremble((-20, 290, 0), (0, 310, 0)))
  })
}

test "on 1 kW, a pod that's bound astern of its sector still gives 95% of the hardest turn" {
  (trips, least_turn) = each((3, 393), (2, 410))
  with_ship(() => {
    trip_first(trips)
    _ = send("instructor", `"seq":4,"command":"power","available_kw":1`)
    _ = steer((-10, 0, 100))
    wait(40s)
    _ = steer((0, 0, 520))
    wait(40s)
    expect effort(status(), "delivered").2 >= least_turn
  })
}
