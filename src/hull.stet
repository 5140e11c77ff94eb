// Moves the hull under thrust, wind and current. The figures suit a cruise ship of 290 m and 50,000
// tonnes, and aren't from any real one. Units are SI, and angles are radians clockwise from north.
import math { tau }
import ./thrusters { Effort }

pub const knot = 1852.0 / 3600.0

const length = 290.0
pub const half_beam = 18.0

// The hull's outline, in meters ahead of the middle and to starboard of it.
pub table Corner | ahead: F64    | abeam: F64 {
  bow            | length / 2.0  | 0.0
  starboard_fore | 70.0          | half_beam
  starboard_aft  | -70.0         | half_beam
  stern          | -length / 2.0 | 0.0
  port_aft       | -70.0         | -half_beam
  port_fore      | 70.0          | -half_beam
}

// Each includes the water that moves with the hull.
const forward_mass = 55.0e6
const sideways_mass = 90.0e6
const turning_inertia = 4.5e11

// The water's drag on the whole hull, for each m/s and for each m/s squared.
const forward_friction = 2.0e4
const forward_drag = 1.5e4
const sideways_friction = 2.0e5
const sideways_drag = 1.0e6

// The hull is cut into this many slices, since water crosses each at its own speed in a turn.
const slices = 10

// Under way, the skeg and the pods' struts act as a fin, which keeps the ship on its course.
const fin_ahead = -120.0
const fin_lift = 3.0e5

// Half of the air's density, times an area and its drag coefficient.
const frontal_windage = 0.6125 * 1_600.0 * 0.7
const side_windage = 0.6125 * 11_000.0 * 0.9

// A velocity over the ground.
pub data Velocity { north: F64 = 0.0, east: F64 = 0.0 }

pub fn Velocity.toward(bearing: F64, speed: F64) -> Velocity {
  Velocity { north: speed * bearing.cos(), east: speed * bearing.sin() }
}

// A direction over the ground, one meter long.
pub data Direction { north: F64, east: F64 }

// A velocity along the ship's own axes.
pub data Motion { forward: F64, sideways: F64 }

data Load { forward: F64, sideways: F64, turn: F64 }

// It starts at rest at the origin, heading north.
pub data Hull {
  north: F64 = 0.0,
  east: F64 = 0.0,
  heading: F64 = 0.0,
  velocity: Velocity = Velocity {},
  turn_rate: F64 = 0.0,
}

// How the hull moves through air, water or ground that has this velocity.
pub fn Hull.motion_through(self, medium: Velocity) -> Motion {
  north = @velocity.north - medium.north
  east = @velocity.east - medium.east
  Motion {
    forward: north * @heading.cos() + east * @heading.sin(),
    sideways: east * @heading.cos() - north * @heading.sin(),
  }
}

fn Hull.water_load(self, current: Velocity) -> Load {
  Motion { forward, sideways } = @motion_through(current)
  fin = -fin_lift * forward.abs() * (sideways + fin_ahead * @turn_rate)

  // A hull that moves at an angle tends to turn broadside on, which is called the Munk moment.
  broaching = (forward_mass - sideways_mass) * forward * sideways
  var load = Load {
    forward: -(forward_friction + forward_drag * forward.abs()) * forward,
    sideways: fin,
    turn: fin_ahead * fin + broaching,
  }

  // The hull carries more water sideways than forward, and a turn trades one for the other.
  load.forward += (sideways_mass - forward_mass) * sideways * @turn_rate
  load.sideways += (sideways_mass - forward_mass) * forward * @turn_rate

  for slice in 0..slices {
    ahead = length * ((F64(slice) + 0.5) / F64(slices) - 0.5)
    across = sideways + ahead * @turn_rate
    drag = -(sideways_friction + sideways_drag * across.abs()) * across / F64(slices)
    load.sideways += drag
    load.turn += ahead * drag
  }

  load
}

fn Hull.wind_load(self, wind: Velocity) -> Load {
  Motion { forward, sideways } = @motion_through(wind)
  speed = forward.hypot(sideways)
  Load {
    forward: -frontal_windage * speed * forward,
    sideways: -side_windage * speed * sideways,
    // The pressure is centered up to a tenth of the length toward the end that meets the wind.
    turn: -side_windage * forward * sideways * length / 10.0,
  }
}

pub fn Hull.advance(
  edit self,
  elapsed: Duration,
  thrust: Effort,
  wind: Velocity,
  current: Velocity,
) {
  seconds = elapsed.float_seconds()
  @accelerate(seconds, thrust, wind, current)
  @coast(seconds)
}

pub fn Hull.accelerate(edit self, seconds: F64, thrust: Effort, wind: Velocity, current: Velocity) {
  water = @water_load(current)
  air = @wind_load(wind)
  @bear(seconds, Load {
    forward: F64(thrust.forward) + water.forward + air.forward,
    sideways: F64(thrust.sideways) + water.sideways + air.sideways,
    turn: F64(thrust.turn) + water.turn + air.turn,
  })
}

// Gives a corner an impulse, in newton seconds.
pub fn Hull.push(edit self, corner: Corner, direction: Direction, impulse: F64) {
  forward = impulse * (direction.north * @heading.cos() + direction.east * @heading.sin())
  sideways = impulse * (direction.east * @heading.cos() - direction.north * @heading.sin())
  @bear(1.0, Load { forward, sideways, turn: corner.ahead * sideways - corner.abeam * forward })
}

fn Hull.bear(edit self, seconds: F64, load: Load) {
  forward = load.forward / forward_mass
  sideways = load.sideways / sideways_mass
  @velocity.north += (forward * @heading.cos() - sideways * @heading.sin()) * seconds
  @velocity.east += (forward * @heading.sin() + sideways * @heading.cos()) * seconds
  @turn_rate += load.turn / turning_inertia * seconds
}

pub fn Hull.coast(edit self, seconds: F64) {
  @north += @velocity.north * seconds
  @east += @velocity.east * seconds
  @heading = (@heading + @turn_rate * seconds + tau) % tau
}
