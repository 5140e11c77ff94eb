// The ship's thrusters: where they are, what they can do, and what a setting of them adds up to.
//
// Positions are in meters from the middle of the ship, forces in newtons, and power in watts.
// Ahead, to starboard and clockwise are positive.
import json { Json }
import ./angle { Angle, degree }

// A push on the hull, with its turning moment in newton meters.
pub data Effort { forward: Int = 0, sideways: Int = 0, turn: Int = 0 }

// Three fixed thrusters in the bow push to either side.
pub const bow_thruster_count = 3
pub const bow_thrusters_ahead = 120  // where their push acts, whichever of them give it
pub const max_bow_thrust = 300_000

pub type BowThruster = bow_1 | bow_2 | bow_3
pub BowThruster is Json

// What one of them gives.
pub type BowThrust = Int where -max_bow_thrust <= it <= max_bow_thrust

// Two pods at the stern swivel all the way around. A pod pushes the ship the way that it points,
// and throws its wash the other way.
pub const pods_ahead = -130
pub const max_pod_thrust = 800_000

pub type PodThrust = Int where 0 <= it <= max_pod_thrust

// At `sector_middle`, a pod's wash goes straight into the other pod.
pub table Pod | abeam: Int | sector_middle: Angle {
  port        | -9         | 2700
  starboard   | 9          | 900
}

pub const sector_half_width = 20 * degree

// A value for each pod.
pub data Pods<T> { port: T, starboard: T }

pub const ahead = Pods<Angle> { port: 0, starboard: 0 }
pub const astern = Pods<Angle> { port: 180 * degree, starboard: 180 * degree }

pub data Thrusts { bow: [BowThrust; bow_thruster_count], pods: Pods<PodThrust> }

pub const stopped = Thrusts { bow: [0, 0, 0], pods: Pods { port: 0, starboard: 0 } }

// This is enough to run every thruster flat out.
pub const full_power = 18_000_000

pub type Watts = Int where 0 <= it <= full_power

// What the thrusters have to work with: the power, and which of the bow's are out of action.
pub data Supply { power: Watts, tripped: [Bool; bow_thruster_count] }

pub fn Supply.new(power: Watts) -> Supply { Supply { power, tripped: [false, false, false] } }

pub fn Supply.with_tripped(take self, thruster: BowThruster, is_tripped: Bool) -> Supply {
  @tripped[Int(thruster)] = is_tripped
  self
}

pub fn Supply.working_bow_thrusters(self) -> Int { @tripped.count(is_tripped => not is_tripped) }

// The tripped ones give nothing, and the others all give the same.
pub spec fn Supply.is_shared(self, bow: [BowThrust; bow_thruster_count]) -> Bool {
  every i in 0..3 {
    if @tripped[i] {
      bow[i] == 0
    } else {
      every j in 0..3 { @tripped[j] or bow[j] == bow[i] }
    }
  }
}

// The bow thrusters that work share the load equally, so one figure sets them all.
pub fn Supply.run_bow_thrusters(self, thrust: BowThrust) -> [BowThrust; bow_thruster_count] {
  claim @is_shared(result)

  var bow: [BowThrust; bow_thruster_count] = [thrust; bow_thruster_count]
  for i in 0..bow_thruster_count {
    if @tripped[i] { bow[i] = 0 }
  }

  bow
}

// A propeller's power is its thrust to the power of 1.5, divided by one of these.
pub const bow_efficiency = 75
pub const pod_efficiency = 130

// The edges of the sector are allowed.
pub fn Pod.forbids(self, direction: Angle) -> Bool {
  claim result == match self {
    :port => 2500 < direction < 2900
    :starboard => 700 < direction < 1100
  }

  angle.distance(direction, @sector_middle) < sector_half_width
}

// The turning moment of a newton of this pod's thrust.
pub fn Pod.turn_per_newton(self, direction: Angle) -> F64 {
  radians = angle.to_radians(direction)
  F64(pods_ahead) * radians.sin() - F64(@abeam) * radians.cos()
}

pub fn newtons(force: F64) -> Int { force.round().to_int() else panic("a thrust is a number") }

pub fn bow_thruster_power(thrust: BowThrust) -> Int {
  (thrust * thrust * thrust.abs()).isqrt() / bow_efficiency
}

pub fn pod_power(thrust: PodThrust) -> Int { (thrust * thrust * thrust).isqrt() / pod_efficiency }

pub fn Thrusts.power(self) -> Int {
  [first, second, third] = @bow
  at_bow = bow_thruster_power(first) + bow_thruster_power(second) + bow_thruster_power(third)
  at_bow + pod_power(@pods.port) + pod_power(@pods.starboard)
}

// The part of a thrust that acts along an axis, given the cosine between the two.
fn component(thrust: PodThrust, cosine: F64) -> Int {
  if thrust == 0 { return 0 }
  (F64(thrust) * cosine).round().to_int(-thrust, thrust) else panic("a cosine is from -1 to 1")
}

fn Pod.effort(self, direction: Angle, thrust: PodThrust) -> Effort {
  forward = component(thrust, angle.to_radians(direction).cos())
  sideways = component(thrust, angle.to_radians(direction).sin())
  Effort { forward, sideways, turn: pods_ahead * sideways - @abeam * forward }
}

// What these thrusts do to the hull, with the pods pointing in these directions.
pub fn Thrusts.effort(self, directions: Pods<Angle>) -> Effort {
  claim if self == stopped { result == Effort {} }

  at_bow = @bow[0] + @bow[1] + @bow[2]
  port = Pod.port.effort(directions.port, @pods.port)
  starboard = Pod.starboard.effort(directions.starboard, @pods.starboard)
  Effort {
    forward: port.forward + starboard.forward,
    sideways: at_bow + port.sideways + starboard.sideways,
    turn: bow_thrusters_ahead * at_bow + port.turn + starboard.turn,
  }
}
