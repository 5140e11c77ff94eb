// Serves the simulated ship to training consoles over UDP.
import cli
import error
import json
import net
import serving
import shared_state { SharedState, Visitor }
import tasks
import server/auth
import server/config
import ./console { Sender }
import ./control { Station }
import ./protocol
import ./reply
import ./session { Session }
import ./ship

const max_datagram_size = 1200

// Only the clock moves the ship on, and only a datagram commands it.
claim never uses Session.advance except [catch_up]
claim never uses Session.receive except [answer]

shared port Simulator = SharedState<Session>

// A Session stays small, so it has no tables to list.
fn visit_tables(edit _session: Session, edit _visitor: Visitor) {}

data Datagram { sender: net.Peer, bytes: List<u8> }

// Returns none for a datagram without a valid token. A sender's address can be forged, and a reply
// is larger than its request, so answering strangers would let them flood someone else.
fn answer(bytes: [u8], tokens: config.Tokens, started: MonotonicTime) -> Text? {
  claim result is none or auth.verify_token_text returned some(_)

  // A command is passed on as it was read, in the name of the console whose token came with it.
  claim before Session.receive(_, from, number, order) {
    last auth.verify_token_text returned some(caller)
      and console.named(caller.id) == from
      and last protocol.read_request returned :command(read_number, read_order)
      and number == read_number
      and identical(order, read_order)
  }

  // No command acts in the past, as one could if it waited out a stall.
  claim before Session.receive(_, _, _, _) { catch_up returned _ }

  message = json.parse(bytes) catch _ { return none }
  signed_in = try auth.verify_token_text(try protocol.read_token(message.root()), tokens)
  sender = console.named(signed_in.id) else panic("the names were checked at startup")
  catch_up(started)
  request = protocol.read_request(message.root()) catch e {
    return report(sender, :malformed("{e}"))
  }

  :command(seq, command) = request else return report(sender, :ok)
  shared_state.change(Simulator, (state, _) => {
    // The refusal is caught inside the change, so that the command's number is still recorded.
    state.receive(sender, seq, command) catch refusal {
      return reply.write(state, sender, :refused(refusal))
    }

    reply.write(state, sender, :ok)
  })
}

fn report(recipient: Sender, outcome: reply.Outcome) -> Text {
  shared_state.read(Simulator, state => reply.write(state, recipient, outcome))
}

fn next_datagram(socket: net.Socket) -> tasks.Next<Datagram> {
  var bytes = List<u8>()
  match Udp.receive(socket, edit bytes, max_datagram_size) {
    :ok(_, sender) => :ok(Datagram { sender, bytes })
    :refused | :timed_out => :not_yet
    :closed | :canceled | :malformed => :done
  }
}

// Answers datagrams until it's canceled.
fn serve(socket: net.Socket, tokens: config.Tokens, started: MonotonicTime) {
  tasks.workers<Datagram>(
    limits: tasks.request_limits,
    () => next_datagram(socket),
    datagram => {
      text = answer(datagram.bytes, tokens, started) else return
      _ = Udp.reply(socket, datagram.sender, text)  // If it's lost, the console asks again.
    },
  )

  if not tasks.is_canceled() { fail error.other("the socket failed") }
}

// Takes all the steps that are due by now, in a simulation that began at `started`.
fn catch_up(started: MonotonicTime) {
  real_time = Clock.monotonic() - started
  shared_state.change(Simulator, (state, _) => {
    while state.ship.elapsed + ship.step <= real_time { state.advance() }
  })
}

// Moves the ship on until it's canceled, so that steps don't pile up while the consoles are quiet.
fn keep_time(started: MonotonicTime) {
  while tasks.sleep(ship.step) is :woke { catch_up(started) }
}

fn read_tokens() -> config.Tokens {
  tokens = config.tokens_from_env("CONSOLES")
  if tokens.names().first_where(name => console.named(name) is none) is some(name) {
    fail config.exit_error(2, "CONSOLES: no console is called {name}")
  }

  if not tokens.has(Station.center.name) {
    fail config.exit_error(2, "CONSOLES: center needs a token, since it starts with control")
  }

  tokens
}

// Simulates a ship for docking practice. CONSOLES holds NAME:TOKEN pairs, with commas between them.
data Options is cli.Cli {
  listen: net.Address,  // where consoles send their datagrams
}

fn main() {
  Options { listen: address } = cli.read<Options>("ship")
  tokens = read_tokens()
  _serving = serving.begin()
  socket = net.listen_udp(address.host, address.port)
  port = net.LocalPort.of_socket(socket) else panic("an open UDP socket has a port")
  Console.line("listening on {address.line_with_port(port)}")
  started = Clock.monotonic()
  with Simulator = shared_state.new(Session(), visit_tables) {
    tasks.cancel_when(
      () => tasks.cancel_when(() => serve(socket, tokens, started), () => keep_time(started)),
      () => { _ = Signal.wait_for_term() },
    )
  }
}
