// Reads the datagrams that consoles send, each of which is one JSON object. README.md lists them.
import json
import ./control { Station }
import ./ship { Command }

pub type Request = status | command(seq: Int, command: Command)

// Returns none if the datagram isn't a JSON object with a token.
pub fn read_token(message: json.Node) -> Text? { message.at("token").as_text() }

pub fn read_request(message: json.Node) -> Request fails json.Error {
  if message.at("command").text() == "status" { return :status }
  command = read_command(message)
  :command(message.at("seq").int(), command)
}

fn read_command(message: json.Node) -> Command fails json.Error {
  match message.at("command").text() {
    "offer" => :offer(message.at("to").decode<Station>())
    "accept" => :accept(message.at("offer").int())
    "withdraw" => :withdraw
    else => fail message.at("command").error("isn't a known command")
  }
}
