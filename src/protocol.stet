// Reads the datagrams that consoles send, each of which is one JSON object. README.md lists them.
import json
import ./control { Station }
import ./ship { Command }

// Returns none if the datagram isn't a JSON object with a token.
pub fn read_token(message: json.Node) -> Text? { message.at("token").as_text() }

// Returns none for a request that only asks for the ship's status.
pub fn read_command(message: json.Node) -> Command? fails json.Error {
  match message.at("command").text() {
    "status" => none
    "offer" => :offer(message.at("to").decode<Station>())
    "accept" => :accept(message.at("offer").int())
    "withdraw" => :withdraw
    else => fail message.at("command").error("isn't a known command")
  }
}
