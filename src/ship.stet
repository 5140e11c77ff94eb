// The whole simulated ship, and what the consoles may ask of it.
import ./console { Sender }
import ./control { Control, Station }
import ./hull { Hull }
import ./propulsion { Propulsion }
import ./refusal { Refusal }
import ./thrusters { Effort, Watts }
import ./weather { Current, Wind }

// The simulation moves on in steps of this length.
pub const step = 100ms

pub type Command =
  | joystick(Effort)
  | offer(to: Station)
  | accept(offer_id: Int)
  | withdraw
  | set(Condition)

pub type Condition = wind(Wind) | current(Current) | power(Watts)

pub type Ship {
  pub readonly elapsed: Duration,
  pub readonly control: Control,
  pub readonly propulsion: Propulsion,
  pub readonly hull: Hull,
  pub readonly wind: Wind,
  pub readonly current: Current,
}

pub fn Ship.new() -> Ship {
  Ship {
    elapsed: 0s,
    control: Control(),
    propulsion: Propulsion(),
    hull: Hull {},
    wind: weather.calm,
    current: weather.slack_water,
  }
}

fn station_of(sender: Sender) -> Station fails Refusal {
  :station(station) = sender else fail :not_a_station
  station
}

pub fn Ship.obey(edit self, sender: Sender, command: Command) fails Refusal {
  claim if fails { identical(self, old self) }

  // Control changes hands just when the open offer is accepted by the station that it was made to.
  claim (@control.holder != old @control.holder)
    == (old @control.offer is some(offer)
      and sender == :station(offer.to)
      and command == :accept(offer.id))
  claim @control.holder == old @control.holder or sender == :station(@control.holder)

  // Only the station in control makes an offer, and it goes to the station that was named.
  claim if @control.offer != old @control.offer and @control.offer is some(offer) {
    sender == :station(old @control.holder) and command == :offer(offer.to)
  }

  // The thrusters follow the joystick at the station in control, and nothing else.
  claim @propulsion.request
    == if command is :joystick(request) and sender == :station(old @control.holder) {
      request
    } else {
      old @propulsion.request
    }

  match command {
    :joystick(request) => {
      if station_of(sender) != @control.holder { fail :not_in_control }
      @propulsion.set(request, @propulsion.available)
    }
    :offer(to) => @control.make_offer(station_of(sender), to)
    :accept(offer_id) => @control.accept(station_of(sender), offer_id)
    :withdraw => @control.withdraw_offer(station_of(sender))
    :set(_) if sender != :instructor => fail :not_the_instructor
    :set(:wind(wind)) => @wind = wind
    :set(:current(current)) => @current = current
    :set(:power(available)) => @propulsion.set(@propulsion.request, available)
  }
}

pub fn Ship.advance(edit self) {
  // Time alone doesn't move control, make an offer or change the request.
  claim @control.holder == old @control.holder and @propulsion.request == old @propulsion.request
  claim if @control.offer is some(offer) {
    old @control.offer is some(earlier) and offer.id == earlier.id and offer.to == earlier.to
  }

  @elapsed += step
  @control.advance(step)
  @hull.advance(step, @propulsion.delivered(), @wind.velocity(), @current.velocity())
  @propulsion.advance()
}
