// An exercise as the instructor sets it.
import json { Json }
import ./hull { Hull, Velocity, knot }

pub type Coordinate = Int where -10_000 <= it <= 10_000
pub type Heading = Int where 0 <= it <= 360
pub type StartingSpeed = F64 where 0.0 <= it <= 10.0, "must be from 0 to 10"

pub data Exercise {
  north_m: Coordinate,
  east_m: Coordinate,
  heading_deg: Heading,
  forward_knots: StartingSpeed,
}

pub Exercise is Json

// The hull as the exercise begins, going straight ahead over the ground.
pub fn Exercise.placing(self) -> Hull {
  heading = F64(@heading_deg % 360).to_radians()
  Hull {
    north: F64(@north_m),
    east: F64(@east_m),
    heading,
    velocity: Velocity.toward(heading, @forward_knots * knot),
    turn_rate: 0.0,
  }
}
