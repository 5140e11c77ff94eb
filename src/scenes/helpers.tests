// What the scenes share. A scene is a test that runs the real main on a simulated network and
// clock, where a datagram and its reply take 3 ms.
import json
import tasks
import server/scenarios { udp_connect_to, wait, write_bytes }
import ../main

// Running the server

pub const consoles: List<Text> = ["center", "port_wing", "starboard_wing", "instructor"]

pub fn token_of(console: Str) -> Text { "{console}-0123456789abcdef" }

// Starts a fresh ship with these tokens in CONSOLES, and opens a socket in each console's name.
pub fn with_tokens(tokens: Str, scene: fn()) {
  scenarios.run(main.main, settings: ["--listen", "127.0.0.1:8090", "CONSOLES={tokens}"], () => {
    for name in consoles { udp_connect_to(name, 8090) }
    scene()
  })
}

pub fn with_ship(scene: fn()) {
  with_tokens(consoles.map(name => "{name}:{token_of(name)}").join(","), scene)
}

// Sending

pub fn datagram(token: Str, fields: Str) -> Text { `{"token":"` + token + `",` + fields + "}" }

// Sends one datagram, and returns the reply, which is empty if there's none.
pub fn send_raw(socket: Str, bytes: [u8], time_limit: Duration = 100ms) -> Text {
  write_bytes(socket, bytes, time_limit).bytes().utf8_lossy()
}

pub fn send_with(socket: Str, token: Str, fields: Str) -> json.Doc {
  json.parse(send_raw(socket, datagram(token, fields)))
}

// Sends just these fields, from the console's socket and with its token.
pub fn send(console: Str, fields: Str) -> json.Doc { send_with(console, token_of(console), fields) }

// For a test that has to choose a command's `seq`. It then chooses all of that console's, since
// `issue` only counts its own.
pub fn numbered(seq: Int, command: Str) -> Text { "\"seq\":{seq},{command}" }

pub fn status(console: Str = "center") -> json.Doc { send(console, ask_status) }

// How many commands each console has issued. A file of scenes provides it to each of its tests.
pub data SeqCounts { issued: Map<Text, Int> = Map() }

fn SeqCounts.next(edit self, console: Str) -> Int {
  edit count = @issued.get_or_insert(console, 0)
  count += 1
  count
}

pub shared port Seqs = SeqCounts { next }

// Sends a command with the console's next `seq`.
pub fn issue(console: Str, command: Str) -> json.Doc {
  send(console, numbered(Seqs.next(console), command))
}

pub fn instruct(command: Str) -> json.Doc { issue("instructor", command) }

pub fn steer(request: Axes) -> json.Doc { issue("center", joystick(request)) }

// Trips the first `count` bow thrusters, and returns the last reply.
pub fn trip_first(count: Int) -> json.Doc {
  var shown = status("instructor")
  for number in 1..=count { shown = instruct(trip("bow_{number}")) }
  shown
}

// Waits until this long after an earlier reply, and returns the status then.
pub fn status_at(earlier: json.Doc, time: Duration) -> json.Doc {
  wait(Duration.from_ms(time_ms(earlier) + time.ms() - time_ms(status())))
  status()
}

// Stops the server for a while, and sends it these fields 200 ms before it wakes.
pub fn send_in_a_stall(length: Duration, console: Str, fields: Str) -> json.Doc {
  scenarios.main_host().pause(length)
  wait(length - 200ms)
  json.parse(send_raw(console, datagram(token_of(console), fields), 1s))
}

// Each racer is a socket, the console whose token it sends, and the fields. They're sent at once,
// and the test is run again for other orders of arrival. Returns their results.
pub fn race(racers: [(Text, Text, Text)]) -> List<Text> {
  simulate(only: [], () => tasks.map(racers, ((socket, console, fields)) => {
    result_of(send_with(socket, token_of(console), fields))
  }))
}

// What a fresh ship delivers a minute after the last of these requests, which come 30 s apart.
pub fn delivered_after(requests: [Axes], available_kw: Int = 18_000) -> Axes {
  var delivered = (0, 0, 0)
  with_ship(() => {
    _ = instruct(power(available_kw))
    for request in requests {
      _ = steer(request)
      wait(30s)
    }

    wait(30s)
    delivered = effort(status(), "delivered")
  })

  delivered
}

// Commands, as fields without a `seq`

pub const ask_status = `"command":"status"`
pub const withdraw = `"command":"withdraw"`
pub const unknown_command = `"command":"sink"`

// Forward and sideways in kN, and a turn in kN·m.
pub type Axes = (Int, Int, Int)

pub fn joystick(request: Axes) -> Text {
  (forward, sideways, turn) = request
  `"command":"joystick",`
    + "\"forward_kn\":{forward},\"sideways_kn\":{sideways},\"turn_knm\":{turn}"
}

pub fn offer(to: Str) -> Text { "\"command\":\"offer\",\"to\":\"{to}\"" }

pub fn accept(id: Int) -> Text { "\"command\":\"accept\",\"offer\":{id}" }

pub fn wind(knots: F64, from_deg: Int) -> Text {
  "\"command\":\"wind\",\"knots\":{knots},\"from_deg\":{from_deg}"
}

pub fn current(knots: F64, toward_deg: Int) -> Text {
  "\"command\":\"current\",\"knots\":{knots},\"toward_deg\":{toward_deg}"
}

pub fn power(kilowatts: Int) -> Text { "\"command\":\"power\",\"available_kw\":{kilowatts}" }

pub fn trip(name: Str) -> Text { "\"command\":\"trip\",\"thruster\":\"{name}\"" }

pub fn restore(name: Str) -> Text { "\"command\":\"restore\",\"thruster\":\"{name}\"" }

// Meters north, meters east, and a heading in degrees.
pub type Place = (Int, Int, Int)

fn place_fields(place: Place) -> Text {
  "\"north_m\":{place.0},\"east_m\":{place.1},\"heading_deg\":{place.2}"
}

// An exercise with no berth.
pub fn open_water(place: Place, knots: F64 = 0.0) -> Text {
  "\"command\":\"exercise\",{place_fields(place)},\"forward_knots\":{knots}"
}

// Unless a test says otherwise, the quay's face is at 18 m east.
pub fn exercise(
  place: Place,
  knots: F64 = 0.0,
  berth: Place = (0, 0, 0),
  side: Str = "starboard",
) -> Text {
  "{open_water(place, knots)},\"berth\":\{{place_fields(berth)},\"side\":\"{side}\"}"
}

// Reading a reply

pub fn result_of(shown: json.Doc) -> Text { shown.at("result").text() }

pub fn last_seq(shown: json.Doc) -> Int { shown.at("last_seq").int() }

pub fn time_ms(shown: json.Doc) -> Int { shown.at("time_ms").int() }

pub fn holder(shown: json.Doc) -> Text { shown.at("control").at("holder").text() }

pub fn effort(shown: json.Doc, part: Str) -> Axes {
  axes = shown.at("effort").at(part)
  (axes.at("forward_kn").int(), axes.at("sideways_kn").int(), axes.at("turn_knm").int())
}

// Each figure is at most 1 out.
pub fn is_near(figures: Axes, expected: Axes) -> Bool {
  (figures.0 - expected.0).abs() <= 1
    and (figures.1 - expected.1).abs() <= 1
    and (figures.2 - expected.2).abs() <= 1
}

pub fn is_met(shown: json.Doc) -> Bool { is_near(effort(shown, "unmet"), (0, 0, 0)) }

pub fn is_turn_met(shown: json.Doc) -> Bool { effort(shown, "unmet").2.abs() <= 1 }

pub fn position(shown: json.Doc, field: Str) -> F64 { shown.at("position").at(field).float() }

// A thruster's name, state, thrust and angle. The bow's are 0 to 2, and the pods are 3 and 4.
pub fn thruster(shown: json.Doc, index: Int) -> Text {
  ["name", "state", "thrust_kn", "angle_deg"]
    .map(field => shown.at("thrusters").item(index).at(field).json().replace(`"`, ""))
    .join(" ")
}

pub fn docking_figure(shown: json.Doc, field: Str) -> F64 { shown.at("docking").at(field).float() }

pub fn gaps(shown: json.Doc) -> (F64, F64) {
  (docking_figure(shown, "fore_gap_m"), docking_figure(shown, "aft_gap_m"))
}

pub fn elapsed_ms(shown: json.Doc) -> Int { shown.at("docking").at("elapsed_ms").int() }

// From README.md's table: meters ahead, meters to starboard, and the most thrust with its power.
const layout = [
  (120.0, 0.0, 300.0, 2200.0),
  (120.0, 0.0, 300.0, 2200.0),
  (120.0, 0.0, 300.0, 2200.0),
  (-130.0, -9.0, 800.0, 5500.0),
  (-130.0, 9.0, 800.0, 5500.0),
]

// The margins allow for each figure being rounded by up to a half.
pub fn expect_thrusters_to_add_up(shown: json.Doc) {
  var forward = 0.0, sideways = 0.0, turn = 0.0, power = 0.0
  for index, (ahead, abeam, most_kn, most_kw) in layout {
    item = shown.at("thrusters").item(index)
    thrust = item.at("thrust_kn").float()
    radians = item.at("angle_deg").float().to_radians()
    forward += thrust * radians.cos()
    sideways += thrust * radians.sin()
    turn += thrust * (ahead * radians.sin() - abeam * radians.cos())

    kilowatts = item.at("power_kw").float()
    expect (kilowatts - most_kw * (thrust.abs() / most_kn).pow(1.5)).abs() < 16.0
    power += kilowatts
  }

  delivered = effort(shown, "delivered")
  expect (F64(delivered.0) - forward).abs() <= 1.5 and (F64(delivered.1) - sideways).abs() <= 3.0
  expect (F64(delivered.2) - turn).abs() <= 311.0
  expect (shown.at("power").at("used_kw").float() - power).abs() <= 3.0
}
