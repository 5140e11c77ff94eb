fn offered_to_port_wing() -> Control {
  var control = Control()
  control.make_offer(:center, :port_wing)
  control
}

test "control changes hands at the acceptance, and not at the offer" {
  var control = offered_to_port_wing()
  expect control.holder == :center
  control.accept(:port_wing, 1)
  expect control.holder == :port_wing and control.offer is none
}

test "control can't be taken without an offer, or by a third station" {
  var control = Control()
  expect control.accept(:port_wing, 0) fails :no_such_offer
  expect control.make_offer(:port_wing, :port_wing) fails :not_in_control
  expect control.make_offer(:center, :center) fails :already_in_control
  control.make_offer(:center, :port_wing)
  expect control.accept(:starboard_wing, 1) fails :no_such_offer
  expect control.holder == :center
}

test "a late acceptance can't take up a newer offer" {
  var control = offered_to_port_wing()
  control.make_offer(:center, :port_wing)
  expect control.accept(:port_wing, 1) fails :no_such_offer
  expect control.accept(:port_wing, 2) succeeds
}

test "an acceptance of an offer that was withdrawn or has lapsed can't take up the next" {
  var control = offered_to_port_wing()
  if each(true, false) { control.withdraw_offer(:center) } else { control.advance(30s) }
  control.make_offer(:center, :port_wing)
  expect control.accept(:port_wing, 1) fails :no_such_offer
}

test "only the holder can withdraw an offer" {
  var control = offered_to_port_wing()
  expect control.withdraw_offer(:port_wing) fails :not_in_control
  control.withdraw_offer(:center)
  expect control.accept(:port_wing, 1) fails :no_such_offer
  expect control.withdraw_offer(:center) fails :no_such_offer
}

test "an offer lapses after 30 seconds, and the holder keeps control" {
  var control = offered_to_port_wing()
  control.advance(29.9s)
  expect control.offer is not none
  control.advance(100ms)
  expect control.accept(:port_wing, 1) fails :no_such_offer
  expect control.holder == :center
}
