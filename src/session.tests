const center = Sender.station(:center)
const port_wing = Sender.station(:port_wing)

test "an offer that arrives again after its withdrawal stays withdrawn" {
  var session = Session()
  session.receive(center, 1, :offer(:port_wing))
  session.receive(center, 2, :withdraw)
  expect session.receive(center, 1, :offer(:port_wing)) fails :out_of_order
  expect session.ship.control.offer is none
}

test "an offer that's overtaken by its withdrawal is never made" {
  var session = Session()
  expect session.receive(center, 2, :withdraw) fails :no_such_offer
  expect session.receive(center, 1, :offer(:port_wing)) fails :out_of_order
}

test "each console has its own numbers, and may skip the ones that were lost" {
  var session = Session()
  session.receive(center, 40, :offer(:port_wing))
  session.receive(port_wing, 1, :accept(1))
  expect session.last_seq(center) == 40 and session.last_seq(port_wing) == 1
}

test "a wild number doesn't lock a console out" {
  var session = Session()
  wild = each(Int.min_value(), 0, max_jump + 1, Int.max_value())
  expect session.receive(center, wild, :offer(:port_wing)) fails :out_of_order
  expect session.receive(center, 1, :offer(:port_wing)) succeeds
}
