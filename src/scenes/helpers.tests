// What the scenes share. A scene is a test that runs the real main on a simulated network and
// clock, where sending a datagram takes no time.
import json
import tasks
import server/scenarios { udp_connect_to, write_bytes }
import ../main

// Running the server

pub const consoles: List<Text> = ["center", "port_wing", "starboard_wing", "instructor"]

pub fn token_of(console: Str) -> Text { "{console}-0123456789abcdef" }

// Starts a fresh ship with these tokens in CONSOLES, and opens a socket in each console's name.
pub fn with_tokens(tokens: Str, scene: fn()) {
  scenarios.run(main.main, settings: ["--listen", "127.0.0.1:8090", "CONSOLES={tokens}"], () => {
    for name in consoles { udp_connect_to(name, 8090) }
    scene()
  })
}

pub fn with_ship(scene: fn()) {
  with_tokens(consoles.map(name => "{name}:{token_of(name)}").join(","), scene)
}

// Sending

pub fn datagram(token: Str, fields: Str) -> Text { `{"token":"` + token + `",` + fields + "}" }

// Sends one datagram, and returns the reply, which is empty if there's none.
pub fn send_raw(socket: Str, bytes: [u8], time_limit: Duration = 100ms) -> Text {
  write_bytes(socket, bytes, time_limit).bytes().utf8_lossy()
}

// Sends just these fields, with the console's token.
pub fn send(console: Str, fields: Str) -> json.Doc {
  json.parse(send_raw(console, datagram(token_of(console), fields)))
}

// For a test that has to choose a command's `seq`.
pub fn numbered(seq: Int, command: Str) -> Text { "\"seq\":{seq},{command}" }

pub fn status(console: Str = "center") -> json.Doc { send(console, ask_status) }

// Sends a command with the console's next `seq`.
pub fn issue(console: Str, command: Str) -> json.Doc {
  send(console, numbered(last_seq(status(console)) + 1, command))
}

pub fn instruct(command: Str) -> json.Doc { issue("instructor", command) }

pub fn steer(request: Axes) -> json.Doc { issue("center", joystick(request)) }

// Each racer is a socket, the console whose token it sends, and the fields. They're sent at once,
// and the test is run again for other orders of arrival. Returns their results.
pub fn race(racers: [(Text, Text, Text)]) -> List<Text> {
  simulate(only: [], () => tasks.map(racers, ((socket, console, fields)) => {
    result_of(json.parse(send_raw(socket, datagram(token_of(console), fields))))
  }))
}

// Commands, as fields without a `seq`

pub const ask_status = `"command":"status"`
pub const withdraw = `"command":"withdraw"`
pub const unknown_command = `"command":"sink"`

// Forward and sideways in kN, and a turn in kN·m.
pub type Axes = (Int, Int, Int)

pub fn joystick(request: Axes) -> Text {
  (forward, sideways, turn) = request
  `"command":"joystick",`
    + "\"forward_kn\":{forward},\"sideways_kn\":{sideways},\"turn_knm\":{turn}"
}

pub fn offer(to: Str) -> Text { "\"command\":\"offer\",\"to\":\"{to}\"" }

pub fn accept(id: Int) -> Text { "\"command\":\"accept\",\"offer\":{id}" }

pub fn wind(knots: F64, from_deg: Int) -> Text {
  "\"command\":\"wind\",\"knots\":{knots},\"from_deg\":{from_deg}"
}

pub fn current(knots: F64, toward_deg: Int) -> Text {
  "\"command\":\"current\",\"knots\":{knots},\"toward_deg\":{toward_deg}"
}

pub fn power(kilowatts: Int) -> Text { "\"command\":\"power\",\"available_kw\":{kilowatts}" }

// Reading a reply

pub fn result_of(shown: json.Doc) -> Text { shown.at("result").text() }

pub fn last_seq(shown: json.Doc) -> Int { shown.at("last_seq").int() }

pub fn holder(shown: json.Doc) -> Text { shown.at("control").at("holder").text() }

pub fn effort(shown: json.Doc, part: Str) -> Axes {
  axes = shown.at("effort").at(part)
  (axes.at("forward_kn").int(), axes.at("sideways_kn").int(), axes.at("turn_knm").int())
}

pub fn position(shown: json.Doc, field: Str) -> F64 { shown.at("position").at(field).float() }

// A thruster's name, state, thrust and angle. The bow's are 0 to 2, and the pods are 3 and 4.
pub fn thruster(shown: json.Doc, index: Int) -> Text {
  ["name", "state", "thrust_kn", "angle_deg"]
    .map(field => shown.at("thrusters").item(index).at(field).json().replace(`"`, ""))
    .join(" ")
}
