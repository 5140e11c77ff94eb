import ./control
import ./thrusters

const center = Sender.station(:center)
const port_wing = Sender.station(:port_wing)

test "an offer that arrives again after its withdrawal stays withdrawn" {
  var session = Session()
  session.receive(center, 1, :offer(:port_wing))
  session.receive(center, 2, :withdraw)
  expect session.receive(center, 1, :offer(:port_wing)) fails :out_of_order
  expect session.ship.control.offer is none
}

test "an offer that's overtaken by its withdrawal is never made" {
  var session = Session()
  expect session.receive(center, 2, :withdraw) fails :no_such_offer
  expect session.receive(center, 1, :offer(:port_wing)) fails :out_of_order
}

test "each console has its own numbers, and may skip the ones that were lost" {
  var session = Session()
  session.receive(center, 40, :offer(:port_wing))
  session.receive(port_wing, 1, :accept(1))
  expect session.last_seq(center) == 40 and session.last_seq(port_wing) == 1
}

test "a wild number doesn't lock a console out" {
  var session = Session()
  wild = each(Int.min_value(), 0, 1_000_000_001, Int.max_value())
  expect session.receive(center, wild, :offer(:port_wing)) fails :out_of_order
  expect session.receive(center, 1, :offer(:port_wing)) succeeds
}

// Small ranges make generated datagrams repeat, overtake and answer one another.
type Small = Int where 1 <= it <= 3
type Seq = Int where 0 <= it <= 12
type Action = push(Small) | offer(control.Station) | accept(Small) | withdraw
type Event = datagram(control.Station, Seq, Action) | sixteen_seconds

// The rules of NOTES.md and README.md, written out plainly.
data Model {
  holder: control.Station = :center,
  offered_to: control.Station? = none,
  offer_id: Int = 0,
  offer_age: Duration = 0s,
  push: Int = 0,
  seen: List<(control.Station, Int)> = [],
}

fn Model.receive(edit self, from: control.Station, seq: Int, action: Action) {
  if seq == 0 or @seen.any(((station, earlier)) => station == from and earlier >= seq) { return }
  @seen.push((from, seq))
  match action {
    :push(force) if from == @holder => @push = force
    :offer(to) if from == @holder and to != from => {
      @offered_to = to
      @offer_id += 1
      @offer_age = 0s
    }
    :accept(id) if @offered_to == from and id == @offer_id and @offer_age < 30s => {
      @holder = from
      @offered_to = none
    }
    :withdraw if from == @holder => @offered_to = none
    else => {}
  }
}

test "control and the request follow a plain model, whatever arrives" (events: List<Event>) {
  var session = Session(), model = Model {}
  for event in events {
    match event {
      :sixteen_seconds => {
        model.offer_age += 16s
        for _ in 0..160 { session.advance() }
      }
      :datagram(from, seq, action) => {
        model.receive(from, seq, action)
        command: Command = match action {
          :push(force) => :joystick(thrusters.Effort { forward: force })
          :offer(to) => :offer(to)
          :accept(id) => :accept(id)
          :withdraw => :withdraw
        }

        session.receive(:station(from), seq, command) catch _ {}
      }
    }

    expect session.ship.control.holder == model.holder
    expect session.ship.propulsion.request.forward == model.push
  }
}
