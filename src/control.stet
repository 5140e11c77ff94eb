// Which bridge station has control, and how it's handed over.
import json { Json }
import ./refusal { Refusal }

const offer_lifetime = 30s

pub type Station = center | port_wing | starboard_wing
pub Station is Json

// An acceptance names its offer by `id`, so one that's delayed can't take up a later offer.
pub data Offer { id: Int, to: Station, time_left: Duration }

// There's one `holder`, and it isn't optional, so exactly one station has control.
pub type Control {
  pub readonly holder: Station,
  pub readonly offer: Offer?,
  pub readonly offers_made: Int,
}
  claim if @offer is some(offer) {
    offer.to != @holder and offer.id == @offers_made and 0s < offer.time_left <= offer_lifetime
  }
  // Control only ever passes to the station that it was offered to, and that uses up the offer.
  claim every method {
    @holder == old @holder or ((old @offer)?.to == @holder and @offer is none)
  }

pub fn Control.new() -> Control { Control { holder: :center, offer: none, offers_made: 0 } }

// Replaces any offer that's open. The holder keeps control until the offer is accepted.
pub fn Control.make_offer(edit self, sender: Station, to: Station) fails Refusal {
  claim succeeds == (sender == old @holder and to != sender)
  claim if succeeds {
    @offer is some(offer) and offer.to == to and offer.id > old @offers_made
  }

  if sender != @holder { fail :not_in_control }
  if to == @holder { fail :already_in_control }
  @offers_made += 1
  @offer = Offer { id: @offers_made, to, time_left: offer_lifetime }
}

pub fn Control.accept(edit self, sender: Station, offer_id: Int) fails Refusal {
  offer = @offer else fail :no_such_offer
  if offer.id != offer_id or offer.to != sender { fail :no_such_offer }
  @holder = sender
  @offer = none
}

pub fn Control.withdraw_offer(edit self, sender: Station) fails Refusal {
  if sender != @holder { fail :not_in_control }
  if @offer is none { fail :no_such_offer }
  @offer = none
}

// An offer lapses, so that a forgotten one can't be taken up in the middle of a maneuver.
pub fn Control.advance(edit self, elapsed: Duration) {
  require elapsed >= 0s

  offer = @offer else return
  time_left = offer.time_left - elapsed
  @offer = if time_left > 0s { Offer { ..offer, time_left } } else { none }
}
