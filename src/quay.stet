// A berth, the quay beside it, and how the hull lies to them. Units are SI.
import json { Json }
import ./hull { Corner, Direction, Hull, Velocity, half_beam }

// A hull that's any further than this beyond the face is inside the quay.
const max_overlap = 0.01

pub type Coordinate = Int where -10_000 <= it <= 10_000
pub type Heading = Int where 0 <= it <= 360

// The side of the ship that goes to the quay.
pub table BerthSide | sign: F64 {
  port              | -1.0
  starboard         | 1.0
}

pub BerthSide is Json

// Where the ship should end. The quay's face runs along that heading without end, half a beam to
// that side.
pub data Berth { north_m: Coordinate, east_m: Coordinate, heading_deg: Heading, side: BerthSide }
pub Berth is Json

fn Berth.along(self) -> Direction {
  heading = F64(@heading_deg).to_radians()
  Direction { north: heading.cos(), east: heading.sin() }
}

// Straight into the face.
pub fn Berth.inward(self) -> Direction {
  along = @along()
  Direction { north: -@side.sign * along.east, east: @side.sign * along.north }
}

// How far the ship's middle is from the berth's, in this direction.
fn Berth.offset(self, body: Hull, direction: Direction) -> F64 {
  (body.north - F64(@north_m)) * direction.north + (body.east - F64(@east_m)) * direction.east
}

pub fn Berth.ahead(self, body: Hull) -> F64 { @offset(body, @along()) }

// How one corner is coming up to the face.
pub data Approach {
  gap: F64,      // negative beyond the face
  closing: F64,  // how fast the gap shrinks
}

pub fn Berth.approach(self, body: Hull, corner: Corner) -> Approach {
  inward = @inward()
  ahead = inward.north * body.heading.cos() + inward.east * body.heading.sin()
  abeam = inward.east * body.heading.cos() - inward.north * body.heading.sin()
  lever = corner.ahead * abeam - corner.abeam * ahead
  Approach {
    gap: half_beam - @offset(body, inward) - (corner.ahead * ahead + corner.abeam * abeam),
    closing: body.velocity.north * inward.north
      + body.velocity.east * inward.east
      + lever * body.turn_rate,
  }
}

pub fn Berth.fore_shoulder(self) -> Corner {
  if @side == :port { :port_fore } else { :starboard_fore }
}

pub fn Berth.aft_shoulder(self) -> Corner {
  if @side == :port { :port_aft } else { :starboard_aft }
}

// The outline is convex, so no part of it is further in than its corners are.
pub fn Berth.keeps_out(self, body: Hull) -> Bool {
  claim result == every corner: Corner { @approach(body, corner).gap >= -0.01 }

  Corner.all.all(corner => @approach(body, corner).gap >= -max_overlap)
}
