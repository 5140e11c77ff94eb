// The whole simulated ship, and what the consoles may ask of it.
import ./control { Control, Station }
import ./hull { Hull, Velocity }
import ./propulsion { Propulsion }
import ./refusal { Refusal }
import ./thrusters { Effort }

// The simulation moves on in steps of this length.
pub const step = 100ms

pub type Command = joystick(Effort) | offer(to: Station) | accept(offer_id: Int) | withdraw

pub type Ship {
  pub readonly elapsed: Duration,
  pub readonly control: Control,
  pub readonly propulsion: Propulsion,
  pub readonly hull: Hull,
}

pub fn Ship.new() -> Ship {
  Ship { elapsed: 0s, control: Control(), propulsion: Propulsion(), hull: Hull {} }
}

pub fn Ship.obey(edit self, sender: Station, command: Command) fails Refusal {
  claim if fails { identical(self, old self) }

  // Control changes hands just when the open offer is accepted by the station that it was made to.
  claim (@control.holder != old @control.holder)
    == (old @control.offer is some(offer) and sender == offer.to and command == :accept(offer.id))
  claim @control.holder == old @control.holder or sender == @control.holder

  // Only the station in control makes an offer, and it goes to the station that was named.
  claim if @control.offer != old @control.offer and @control.offer is some(offer) {
    sender == old @control.holder and command == :offer(offer.to)
  }

  // The thrusters follow the joystick at the station in control, and nothing else.
  claim @propulsion.request
    == if command is :joystick(request) and sender == old @control.holder {
      request
    } else {
      old @propulsion.request
    }

  match command {
    :joystick(request) => {
      if sender != @control.holder { fail :not_in_control }
      @propulsion.set(request, @propulsion.available)
    }
    :offer(to) => @control.make_offer(sender, to)
    :accept(offer_id) => @control.accept(sender, offer_id)
    :withdraw => @control.withdraw_offer(sender)
  }
}

pub fn Ship.advance(edit self) {
  // Time alone doesn't move control, make an offer or change the request.
  claim @control.holder == old @control.holder and @propulsion.request == old @propulsion.request
  claim if @control.offer is some(offer) {
    old @control.offer is some(earlier) and offer.id == earlier.id and offer.to == earlier.to
  }

  @elapsed += step
  @control.advance(step)
  @hull.advance(step, @propulsion.delivered(), wind: Velocity {}, current: Velocity {})
  @propulsion.advance()
}
