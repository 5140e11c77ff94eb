// The datagrams, each of which is one JSON object. README.md describes them.
import json { Json }
import ./ship { Command, Ship }

// Returns none if the datagram isn't a JSON object with a token.
pub fn read_token(message: json.Node) -> Text? { message.at("token").as_text() }

pub fn read_command(message: json.Node) -> Command fails json.Error {
  match message.at("command").text() {
    "status" => :status
    else => fail message.at("command").error("isn't a known command")
  }
}

data Reply is Json { result: Text, detail: Text?, control: ControlReport }
data ControlReport { holder: Text }

pub fn write_reply(ship: Ship, outcome: Str, detail: Str? = none) -> Text {
  control = ControlReport { holder: ship.control.holder.name }
  json.encode(Reply { result: outcome, detail, control }) + "\n"
}
