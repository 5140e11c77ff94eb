// An exercise as the instructor sets it.
import json { Json }
import ./hull { Hull, Velocity, knot }
import ./quay { Berth, Coordinate, Heading }

pub type StartingSpeed = F64 where 0.0 <= it <= 10.0, "must be from 0 to 10"

pub data Exercise {
  north_m: Coordinate,
  east_m: Coordinate,
  heading_deg: Heading,
  forward_knots: StartingSpeed,
  berth: Berth?,  // none in open water
}

pub Exercise is Json

pub fn Exercise.is_inside_the_quay(self) -> Bool {
  @berth is some(berth) and not berth.keeps_out(@placing())
}

// The hull as the exercise begins, going straight ahead over the ground.
pub fn Exercise.placing(self) -> Hull {
  heading = F64(@heading_deg % 360).to_radians()
  Hull {
    north: F64(@north_m),
    east: F64(@east_m),
    heading,
    velocity: Velocity.toward(heading, @forward_knots * knot),
    turn_rate: 0.0,
  }
}
