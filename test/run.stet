// Checks the built server on real sockets: it hands control over, survives junk of every size,
// answers a busy joystick without falling behind real time, also with bow thrusters tripped, runs
// exercises at their limits, and stops cleanly.
import exec
import json
import net
import settings
import tasks

const center = "center-0123456789abcdef"
const wing = "wing-0123456789abcdef"
const instructor = "instructor-0123456789abcdef"

fn ask(socket: net.Socket, token: Str, fields: Str) -> json.Doc {
  _ = Udp.write(socket, `{"token":"` + token + `",` + fields + "}")
  var bytes = List<u8>()

  // README.md tells consoles to have this much room.
  :ok(_, _) = tasks.limit_waits(10s, () => Udp.receive(socket, edit bytes, 2000))
    else panic("no reply to {fields}")
  reply = json.parse(bytes)
  if reply.at("result").text() != "ok" { panic("refused: {bytes.utf8_lossy()}") }
  reply
}

fn joystick(seq: Int, forward: Int, sideways: Int, turn: Int) -> Text {
  "\"seq\":{seq},\"command\":\"joystick\","
    + "\"forward_kn\":{forward},\"sideways_kn\":{sideways},\"turn_knm\":{turn}"
}

// The ship is placed at 10 knots, heading east, and the face is at 9,982 m east.
fn exercise(seq: Int, east: Int) -> Text {
  "\"seq\":{seq},\"command\":\"exercise\",\"east_m\":{east},"
    + `"north_m":-10000,"heading_deg":90,"forward_knots":10,`
    + `"berth":{"north_m":10000,"east_m":9964,"heading_deg":360,"side":"starboard"}`
}

fn strike_the_quay_in_a_storm(socket: net.Socket) {
  _ = ask(socket, instructor, `"seq":1,"command":"wind","knots":100,"from_deg":270`)
  _ = ask(socket, instructor, `"seq":2,"command":"current","knots":10,"toward_deg":90`)
  _ = ask(socket, wing, joystick(5001, 100_000, -100_000, -10_000_000))
  _ = ask(socket, instructor, exercise(3, -10_000))
  _ = ask(socket, instructor, exercise(4, 9835))
  _ = tasks.sleep(1s)
  struck = ask(socket, center, `"command":"status"`)
  if struck.at("docking").at("verdict").text() != "damaged" { panic("the strike did no damage") }
  if struck.at("position").at("east_m").float() > 9837.01 { panic("the bow is inside the quay") }
}

fn command_thruster(socket: net.Socket, seq: Int, command: Str, number: Int) -> Text {
  fields = "\"seq\":{seq},\"command\":\"{command}\",\"thruster\":\"bow_{number}\""
  ask(socket, instructor, fields).at("thrusters").item(number - 1).at("state").text()
}

fn trip_each_under_a_busy_joystick(socket: net.Socket) {
  for number in 1..=3 {
    if command_thruster(socket, 10 + number, "trip", number) != "tripped" { panic("no trip") }
    for i in 1..=300 {
      seq = 6000 + 300 * number + i
      _ = ask(socket, wing, joystick(seq, -100_000 / i, 100_000 / i, 10_000_000 / i))
    }
  }

  for number in 1..=3 {
    if command_thruster(socket, 20 + number, "restore", number) == "tripped" { panic("no restore") }
  }
}

fn main() {
  program = Env.get("PROGRAM") else panic("PROGRAM isn't set")
  port = settings.port("PORT") else panic("PORT isn't set")
  command = exec.any_program(program, ["--listen", "127.0.0.1:{port}"])
  consoles = exec.EnvVar {
    name: "CONSOLES",
    value: "center:center-0123456789abcdef,port_wing:wing-0123456789abcdef,instructor:instructor-0123456789abcdef",
  }

  :started(server) = exec.start(command, exec.Start {
    output: :pipe,
    error: :inherit,
    settings: [consoles],
  }) else panic("the server didn't start")

  if Exec.stream(server, :output)?.next() is none { panic("the server didn't start") }
  started = Clock.monotonic()
  :ok(socket) = Udp.connect("127.0.0.1", port) else panic("no socket")

  _ = ask(socket, center, `"seq":1,"command":"offer","to":"port_wing"`)
  _ = ask(socket, wing, `"seq":1,"command":"accept","offer":1`)
  for size in [0, 1, 1200, 1201, 65_000] { _ = Udp.write(socket, "[".repeat(size)) }

  // The first of these is the largest request there can be.
  for i in 1..=3000 {
    sign = if i % 2 == 0 { 1 } else { -1 }
    _ = ask(socket, wing, joystick(i + 1, 100_000 / i, sign * 100_000 / i, 10_000_000 / i))
  }

  _ = ask(socket, wing, joystick(5000, 1600, 0, 0))
  _ = tasks.sleep(3s)
  real_ms = (Clock.monotonic() - started).ms()
  last = ask(socket, center, `"command":"status"`)
  if last.at("time_ms").int() < real_ms - 1000 { panic("the ship fell behind real time") }
  if last.at("position").at("north_m").float() <= 0.0 { panic("the ship didn't move ahead") }
  strike_the_quay_in_a_storm(socket)
  trip_each_under_a_busy_joystick(socket)
  if exec.stop(server, :term, 10s) is not :exited(0) { panic("the server didn't stop cleanly") }
}
