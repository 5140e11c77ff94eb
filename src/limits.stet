// What a setting of the thrusters has to stay within, even at the cost of the turn.
import ./angle { Angle }
import ./thrusters { Effort, Pods, Supply, max_pod_thrust }

// In newtons. Any more would send the ship along the berth against the officer's hand.
const max_unasked_push = 20_000

// In newton meters, with every bow thruster tripped and the pods still swiveling.
const turn_per_unasked_newton = 100

// Asking for more than this can't bring more.
const flat_out = 2 * max_pod_thrust

// Kept back so that rounding thrusts to whole newtons can't push too far.
const rounding_reserve_newtons = 3.0

pub type Push = Int where it >= 0

// What the thrusters have to work with, and the hardest that they may push the ship each way.
pub data Limits { supply: Supply, astern: Push, ahead: Push }

// Allows whatever the pods can give.
pub fn Limits.any_push(supply: Supply) -> Limits {
  any_push = flat_out + max_unasked_push
  Limits { supply, astern: any_push, ahead: any_push }
}

// Allows this much beyond the span from zero to the forward force that's asked for.
fn with_unasked(unasked: Push, request: Effort, supply: Supply) -> Limits {
  Limits {
    supply,
    astern: unasked - request.forward.clamp(-flat_out, 0),
    ahead: unasked + request.forward.clamp(0, flat_out),
  }
}

pub fn Limits.at_rest(request: Effort, supply: Supply) -> Limits {
  claim never panics

  with_unasked(max_unasked_push, request, supply)
}

// Until the pods have come around, a turn may bring any kick with it. But with no bow thruster,
// even a gentle turn would take all that they have, so there the kick has to be in proportion.
fn swiveling(request: Effort, supply: Supply) -> Limits {
  if supply.working_bow_thrusters() > 0 { return Limits.any_push(supply) }
  kick = (request.turn / turn_per_unasked_newton).abs()
  with_unasked(max(kick, max_unasked_push), request, supply)
}

// For pods on their way to `targets`, which they may have reached.
pub fn Limits.on_way(
  request: Effort,
  directions: Pods<Angle>,
  targets: Pods<Angle>,
  supply: Supply,
) -> Limits {
  claim never panics

  if directions == targets { Limits.at_rest(request, supply) } else { swiveling(request, supply) }
}

pub fn Limits.allows_forward(self, forward: Int) -> Bool { -@astern <= forward <= @ahead }

// How far a search has strayed from the forward forces that are allowed.
pub fn Limits.excess_forward(self, forward: F64) -> F64 {
  max(max(forward - F64(@ahead), -forward - F64(@astern)) + rounding_reserve_newtons, 0.0)
}
