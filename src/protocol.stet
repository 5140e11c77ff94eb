// Reads the datagrams that consoles send, each of which is one JSON object. README.md lists them.
import json
import ./control { Station }
import ./exercise { Exercise }
import ./ship { Command }
import ./thrusters { BowThruster, Effort, full_power }
import ./weather { Current, Wind }

// These are well past what the thrusters can give, which is a matter for the reply's `unmet`.
const max_force_kn = 100_000
const max_turn_knm = 10_000_000

pub type Request = status | command(seq: Int, command: Command)

// Returns none if the datagram isn't a JSON object with a token.
pub fn read_token(message: json.Node) -> Text? { message.at("token").as_text() }

pub fn read_request(message: json.Node) -> Request fails json.Error {
  if message.at("command").text() == "status" { return :status }
  command = read_command(message)
  :command(message.at("seq").int(), command)
}

fn read_command(message: json.Node) -> Command fails json.Error {
  match message.at("command").text() {
    "joystick" => :joystick(read_effort(message))
    "offer" => :offer(message.at("to").decode<Station>())
    "accept" => :accept(message.at("offer").int())
    "withdraw" => :withdraw
    "wind" => :set(:wind(message.decode<Wind>()))
    "current" => :set(:current(message.decode<Current>()))
    "power" => :set(:power(1000 * message.at("available_kw").int(0, full_power / 1000)))
    "trip" => :set(:trip(message.at("thruster").decode<BowThruster>()))
    "restore" => :set(:restore(message.at("thruster").decode<BowThruster>()))
    "exercise" => :begin(message.decode<Exercise>())
    else => fail message.at("command").error("isn't a known command")
  }
}

fn read_effort(message: json.Node) -> Effort fails json.Error {
  Effort {
    forward: 1000 * message.at("forward_kn").int(-max_force_kn, max_force_kn),
    sideways: 1000 * message.at("sideways_kn").int(-max_force_kn, max_force_kn),
    turn: 1000 * message.at("turn_knm").int(-max_turn_knm, max_turn_knm),
  }
}
