// Chooses which side of its forbidden sector each pod goes to: ahead of it, or astern.
//
// Crossing is costly, so a pod crosses only if the stern's force is clearly on the far side and the
// turn is met as well there, or if it would be too weak for the turn where it is.
part proofs/sides

import ./allocation
import ./angle { Angle }
import ./binding { Crossing, tremble }
import ./limits { Limits }
import ./pointing {
  are_allowed, hardest_turning, is_leaning_from, is_on_beam, lean_within, on_same_side, point_along,
  swing_for_turn,
}
import ./thrusters { Effort, Pod, Pods, Supply, ahead, astern }
import ./track { Track }
import ./turning

// A turn that isn't met has to be at least this much of the hardest that the thrusters could give.
const least_share_of_turn = 0.95

pub const dead_ahead: Angle = 0

// A pod has less leverage astern of its sector than ahead of it. That only costs too much of the
// turn once a trip has left the pods with more of the work.
fn is_weak_astern(wanted: Angle, request: Effort, supply: Supply) -> Bool {
  if supply.working_bow_thrusters() == thrusters.bow_thruster_count { return false }
  at_rest = Limits.at_rest(request, supply)
  best_astern = lean_within(request.turn, hardest_turning(wanted, astern), at_rest)
  shortfall = allocation.turn_shortfall(request.turn, best_astern, at_rest)
  given = request.turn.abs() - shortfall - allocation.turn_tolerance
  hardest = turning.hardest_turn(request.turn, hardest_turning(wanted, ahead), supply)
  shortfall > 0 and F64(given) < least_share_of_turn * hardest
}

// Where the pods count as being, when it's decided which side of a sector they go to.
pub fn starting_point(wanted: Angle, request: Effort, track: Track, supply: Supply) -> Pods<Angle> {
  // A free pod that would be too weak astern of its sector counts as ahead of it, wherever it is.
  if is_weak_astern(wanted, request, supply) {
    return binding.carry_bound_pods_on(ahead, track.crossings)
  }

  // A pod that turned back astern would be bound there, even if a tremble then left it too weak. So
  // where one could, the force counts as leaning dead ahead, whatever `wanted` is. That carries a
  // pod on if it's going to its sector's forward edge, and not if it's going astern.
  trembled = Effort {
    forward: request.forward + tremble.forward,
    turn: request.turn + request.turn.sign() * tremble.turn,
  }

  lean = if is_weak_astern(wanted, trembled, supply) { dead_ahead } else { wanted }
  binding.carry_bound_pods_on(binding.carry_free_pods_on(lean, track), track.crossings)
}

// `hardest_here` is on the side of the sector where the pod is now, which `along` may not be.
fn cross_or_stay(
  wanted: Angle,
  turn: Int,
  along: Pods<Angle>,
  hardest_here: Pods<Angle>,
  at_rest: Limits,
) -> Pods<Angle> {
  proved require along == point_along(wanted, along),
    hardest_here == hardest_turning(wanted, hardest_here)
  claim are_allowed(result) and is_on_beam(wanted, result)
  claim is_leaning_from(hardest_here, result)
    or (result == swing_for_turn(wanted, turn, along, at_rest)
      and on_same_side(wanted, result, along))
  claim if hardest_here == hardest_turning(wanted, along) {
    result == swing_for_turn(wanted, turn, along, at_rest)
  }

  swung = swing_for_turn(wanted, turn, along, at_rest)
  if hardest_here == hardest_turning(wanted, along) { return swung }

  // No force is worth crossing a sector for, if the turn would be met less well on the far side.
  staying = lean_within(turn, hardest_here, at_rest)
  if allocation.turn_shortfall(turn, staying, at_rest)
      < allocation.turn_shortfall(turn, swung, at_rest) {
    staying
  } else {
    swung
  }
}

// Where the pods go, if they count as being at `present`.
pub fn point_for_turn(
  wanted: Angle,
  turn: Int,
  present: Pods<Angle>,
  at_rest: Limits,
) -> Pods<Angle> {
  claim are_allowed(result) and is_on_beam(wanted, result)

  cross_or_stay(
    wanted,
    turn,
    point_along(wanted, present),
    hardest_turning(wanted, present),
    at_rest,
  )
}

// A pod with nothing to do stops where it is, but not in its sector.
fn stop(pod: Pod, present: Angle, crossing: Crossing?) -> Angle {
  if pod.forbids(present) and crossing is some(made) { return made.exit(pod) }
  pointing.nearest_allowed(pod, present, present)
}

pub fn both_stop(track: Track) -> Pods<Angle> {
  claim never panics

  Pods {
    port: stop(:port, track.present.port, track.crossings.port),
    starboard: stop(:starboard, track.present.starboard, track.crossings.starboard),
  }
}
