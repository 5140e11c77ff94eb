// The wind and the current, as mariners give them: where a wind comes from, and where a current
// goes.
import json { Json }
import ./hull { Velocity, knot }

pub type Bearing = F64 where 0.0 <= it <= 360.0, "must be from 0 to 360"

// The hull's model is tested up to these speeds.
pub type WindSpeed = F64 where 0.0 <= it <= 100.0, "must be from 0 to 100"
pub type CurrentSpeed = F64 where 0.0 <= it <= 10.0, "must be from 0 to 10"

pub data Wind { knots: WindSpeed, from_deg: Bearing }
pub Wind is Json

pub data Current { knots: CurrentSpeed, toward_deg: Bearing }
pub Current is Json

pub const calm = Wind { knots: 0.0, from_deg: 0.0 }
pub const slack_water = Current { knots: 0.0, toward_deg: 0.0 }

pub fn Wind.velocity(self) -> Velocity { Velocity.toward(@from_deg.to_radians(), -@knots * knot) }

pub fn Current.velocity(self) -> Velocity {
  Velocity.toward(@toward_deg.to_radians(), @knots * knot)
}

test "a wind blows from its bearing, and a current flows toward its own" {
  // Ten knots is 5.144 m/s.
  (bearing, north, east) = each((0.0, 5.144, 0.0), (90.0, 0.0, 5.144), (210.0, -4.455, -2.572))
  air = Wind { knots: 10.0, from_deg: bearing }.velocity()
  expect (air.north + north).hypot(air.east + east) < 0.001
  water = Current { knots: 10.0, toward_deg: bearing }.velocity()
  expect (water.north - north).hypot(water.east - east) < 0.001
}
