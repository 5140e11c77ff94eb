// The whole simulated ship, and what the consoles may ask of it.
import ./control { Control, Station }
import ./refusal { Refusal }

// The simulation moves on in steps of this length.
pub const step = 100ms

pub type Command = offer(to: Station) | accept(offer_id: Int) | withdraw

pub type Ship { pub readonly elapsed: Duration, pub readonly control: Control }

pub fn Ship.new() -> Ship { Ship { elapsed: 0s, control: Control() } }

pub fn Ship.obey(edit self, sender: Station, command: Command) fails Refusal {
  match command {
    :offer(to) => @control.make_offer(sender, to)
    :accept(offer_id) => @control.accept(sender, offer_id)
    :withdraw => @control.withdraw_offer(sender)
  }
}

pub fn Ship.advance(edit self) {
  claim @control.holder == old @control.holder

  @elapsed += step
  @control.advance(step)
}
