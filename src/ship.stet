// The whole simulated ship, and what the consoles may ask of it.
import ./angle
import ./console { Sender }
import ./contact
import ./control { Control, Station }
import ./docking { Docking }
import ./exercise { Exercise }
import ./hull { Hull }
import ./propulsion { Propulsion }
import ./refusal { Refusal }
import ./thrusters { BowThruster, Effort, Supply, Watts }
import ./weather { Current, Wind }

// The simulation moves on in steps of this length.
pub const step = 100ms

pub type Command =
  | joystick(Effort)
  | offer(to: Station)
  | accept(offer_id: Int)
  | withdraw
  | set(Condition)
  | begin(Exercise)

pub type Condition =
  | wind(Wind)
  | current(Current)
  | power(Watts)
  | trip(BowThruster)
  | restore(BowThruster)

pub type Ship {
  pub readonly elapsed: Duration,
  pub readonly control: Control,
  pub readonly propulsion: Propulsion,
  pub readonly hull: Hull,
  pub readonly wind: Wind,
  pub readonly current: Current,
  pub readonly docking: Docking?,  // none in open water
}
  // An offer's id is this count, which never goes back, so a late acceptance can't fit a new offer.
  claim every method { @control.offers_made >= old @control.offers_made }
  // No part of the hull is ever over 1 cm beyond the quay's face.
  claim if @docking is some(attempt) { attempt.berth.keeps_out(@hull) }

pub fn Ship.new() -> Ship {
  Ship {
    elapsed: 0s,
    control: Control(),
    propulsion: Propulsion(),
    hull: Hull {},
    wind: weather.calm,
    current: weather.slack_water,
    docking: none,
  }
}

fn station_of(sender: Sender) -> Station fails Refusal {
  :station(station) = sender else fail :not_a_station
  station
}

// Who may do what, as README.md's table of commands has it.
pub spec fn Ship.allows(self, sender: Sender, command: Command) -> Bool {
  has_control = sender == :station(@control.holder)
  match command {
    :joystick(_) => has_control
    :offer(to) => has_control and to != @control.holder
    :withdraw => has_control and @control.offer is not none
    :accept(id) => @control.offer is some(offer) and offer.id == id and sender == :station(offer.to)
    :set(_) => sender == :instructor
    :begin(exercise) => sender == :instructor and not exercise.is_inside_the_quay()
  }
}

pub fn Ship.obey(edit self, sender: Sender, command: Command) fails Refusal {
  claim succeeds == (old self).allows(sender, command)
  claim if fails { identical(self, old self) }

  // Control changes hands just when the open offer is accepted by the station that it was made to.
  claim (@control.holder != old @control.holder)
    == (old @control.offer is some(offer)
      and sender == :station(offer.to)
      and command == :accept(offer.id))
  claim @control.holder == old @control.holder or sender == :station(@control.holder)

  // Only the station in control makes an offer, and it goes to the station that was named.
  claim if @control.offer != old @control.offer and @control.offer is some(offer) {
    sender == :station(old @control.holder) and command == :offer(offer.to)
  }

  // Each offer has a new id.
  claim if succeeds and command is :offer(_) {
    @control.offer is some(offer) and offer.id > old @control.offers_made
  }

  // An offer starts with 30 seconds, and stays as it is until it's replaced, accepted or withdrawn.
  claim if succeeds {
    match command {
      :offer(to) => @control.offer is some(offer) and offer.to == to and offer.time_left == 30s
      :accept(_) | :withdraw => @control.offer is none
      :joystick(_) | :set(_) | :begin(_) => @control == old @control
    }
  }

  // The thrusters follow the joystick at the station in control, and nothing else.
  claim @propulsion.request
    == if command is :joystick(request) and sender == :station(old @control.holder) {
      request
    } else {
      old @propulsion.request
    }

  // The power, the wind and the current are what the instructor last set.
  claim @propulsion.supply.power
    == if sender == :instructor and command is :set(:power(watts)) {
      watts
    } else {
      old @propulsion.supply.power
    }

  claim identical(
    @wind,
    if sender == :instructor and command is :set(:wind(wind)) { wind } else { old @wind },
  )
  claim identical(
    @current,
    if sender == :instructor and command is :set(:current(flow)) { flow } else { old @current },
  )

  // A thruster is tripped from when the instructor trips it until the instructor restores it.
  claim every thruster: BowThruster {
    @propulsion.supply.tripped[Int(thruster)]
      == if sender == :instructor and command == :set(:trip(thruster)) {
        true
      } else if sender == :instructor and command == :set(:restore(thruster)) {
        false
      } else {
        old @propulsion.supply.tripped[Int(thruster)]
      }
  }

  // Neither touches control, an offer or the request, and one that's needless changes nothing.
  claim if command is :set(:trip(_)) | :set(:restore(_)) {
    @control == old @control
      and @propulsion.request == old @propulsion.request
      and (@propulsion.supply != old @propulsion.supply or identical(self, old self))
  }

  // Only time moves a pod, so a flood of commands can't swivel one faster.
  claim @propulsion.directions() == (old @propulsion).directions() and @elapsed == old @elapsed

  // Only an exercise places the hull, and it leaves the thrusters just as they were.
  claim if succeeds and command is :begin(exercise) {
    identical(@hull, exercise.placing()) and @propulsion == old @propulsion
  } else {
    identical(@hull, old @hull)
  }

  // Only an exercise changes the berth or wipes the verdict, and it starts them afresh.
  claim if succeeds and command is :begin(exercise) {
    if exercise.berth is some(berth) {
      @docking is some(attempt) and identical(attempt, Docking(berth, @hull))
    } else {
      @docking is none
    }
  } else {
    identical(@docking, old @docking)
  }

  match command {
    :joystick(request) => {
      if station_of(sender) != @control.holder { fail :not_in_control }
      @propulsion.set(request, @propulsion.supply)
    }
    :offer(to) => @control.make_offer(station_of(sender), to)
    :accept(offer_id) => @control.accept(station_of(sender), offer_id)
    :withdraw => @control.withdraw_offer(station_of(sender))
    :set(_) | :begin(_) if sender != :instructor => fail :not_the_instructor
    :set(:wind(wind)) => @wind = wind
    :set(:current(current)) => @current = current
    :set(:power(power)) =>
      @propulsion.set(@propulsion.request, Supply { ..@propulsion.supply, power })
    :set(:trip(thruster)) => @set_tripped(thruster, true)
    :set(:restore(thruster)) => @set_tripped(thruster, false)
    :begin(exercise) => {
      if exercise.is_inside_the_quay() { fail :inside_the_quay }
      @hull = exercise.placing()
      @docking = exercise.berth.map(berth => Docking(berth, @hull))
    }
  }
}

fn Ship.set_tripped(edit self, thruster: BowThruster, is_tripped: Bool) {
  @propulsion.set(@propulsion.request, @propulsion.supply.with_tripped(thruster, is_tripped))
}

// This is for claims, which can't call a method that edits.
fn judged(take attempt: Docking, passage: contact.Passage) -> Docking {
  attempt.judge(100ms, passage.hull, passage.touch)
  attempt
}

pub fn Ship.advance(edit self) {
  // Time alone doesn't move control, make an offer or change the request.
  claim @control.holder == old @control.holder and @propulsion.request == old @propulsion.request
  claim if @control.offer is some(offer) {
    old @control.offer is some(earlier) and offer.id == earlier.id and offer.to == earlier.to
  }

  // Nor does it change what the instructor set.
  claim @propulsion.supply == old @propulsion.supply
  claim identical(@wind, old @wind) and identical(@current, old @current)

  // A pod swivels at most 0.6 degrees in 100 ms.
  claim @elapsed == old @elapsed + 100ms
  claim angle.distance((old @propulsion).directions().port, @propulsion.directions().port) <= 6
  claim angle.distance((old @propulsion).directions().starboard, @propulsion.directions().starboard)
    <= 6

  // An offer lapses just when its time is up.
  claim if old @control.offer is some(earlier) {
    if earlier.time_left > 100ms {
      @control.offer?.time_left == earlier.time_left - 100ms
    } else {
      @control.offer is none
    }
  }

  // The hull feels what the thrusters give, which may not be what was asked of them.
  claim before Hull.accelerate(_, _, thrust, _, _) { thrust == (old @propulsion).delivered() }

  // While there's a berth, every step is judged, by where it left the hull and how hard it touched.
  claim if old @docking is some(earlier) {
    thrust = (old @propulsion).delivered()
    passage = contact.advance(
      earlier.berth,
      old @hull,
      100ms,
      thrust,
      @wind.velocity(),
      @current.velocity(),
    )
    identical(@hull, passage.hull)
      and @docking is some(attempt)
      and identical(attempt, judged(earlier, passage))
  } else {
    @docking is none
  }

  @elapsed += step
  @control.advance(step)
  (thrust, wind, current) = (@propulsion.delivered(), @wind.velocity(), @current.velocity())
  if edit @docking is some(attempt) {
    passage = contact.advance(attempt.berth, @hull, step, thrust, wind, current)
    @hull = passage.hull
    attempt.judge(step, passage.hull, passage.touch)
  } else {
    @hull.advance(step, thrust, wind, current)
  }

  @propulsion.advance()
}
