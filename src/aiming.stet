// Decides where the pods should swivel to for a request.
//
// It takes the direction that stern_force.stet finds, chooses a side of each pod's sector, and has
// pointing.stet point the pods from there.
part proofs/aiming

import ./allocation
import ./angle { Angle, degree }
import ./binding { Crossing, tremble }
import ./clear_way { can_meet_turn_all_the_way, is_clear_at, is_way_clear }
import ./limits { Limits }
import ./pointing {
  are_allowed, hardest_turning, is_leaning_from, is_on_beam, lean_within, nearest_allowed,
  on_same_side, point_along, swing_for_turn,
}
import ./stern_force
import ./thrusters { Effort, Pod, Pods, Supply }
import ./track { Track }
import ./turning

// A turn that isn't met has to be at least this much of the hardest that the thrusters could give.
const least_share_of_turn = 0.95

const dead_ahead: Angle = 0
const ahead = Pods<Angle> { port: 0, starboard: 0 }
const astern = Pods<Angle> { port: 180 * degree, starboard: 180 * degree }

// `hardest_here` is on the side of the sector where the pod is now, which `along` may not be.
fn cross_or_stay(
  wanted: Angle,
  turn: Int,
  along: Pods<Angle>,
  hardest_here: Pods<Angle>,
  at_rest: Limits,
) -> Pods<Angle> {
  proved require along == point_along(wanted, along),
    hardest_here == hardest_turning(wanted, hardest_here)
  claim are_allowed(result) and is_on_beam(wanted, result)
  claim is_leaning_from(hardest_here, result)
    or (result == swing_for_turn(wanted, turn, along, at_rest)
      and on_same_side(wanted, result, along))
  claim if hardest_here == hardest_turning(wanted, along) {
    result == swing_for_turn(wanted, turn, along, at_rest)
  }

  swung = swing_for_turn(wanted, turn, along, at_rest)
  if hardest_here == hardest_turning(wanted, along) { return swung }

  // No force is worth crossing a sector for, if the turn would be met less well on the far side.
  staying = lean_within(turn, hardest_here, at_rest)
  if allocation.turn_shortfall(turn, staying, at_rest)
      < allocation.turn_shortfall(turn, swung, at_rest) {
    staying
  } else {
    swung
  }
}

fn point_for_turn(wanted: Angle, turn: Int, present: Pods<Angle>, at_rest: Limits) -> Pods<Angle> {
  claim are_allowed(result) and is_on_beam(wanted, result)

  cross_or_stay(
    wanted,
    turn,
    point_along(wanted, present),
    hardest_turning(wanted, present),
    at_rest,
  )
}

// A pod has less leverage astern of its sector than ahead of it. That only costs too much of the
// turn once a trip has left the pods with more of the work.
fn is_weak_astern(wanted: Angle, request: Effort, supply: Supply) -> Bool {
  if supply.working_bow_thrusters() == thrusters.bow_thruster_count { return false }
  at_rest = Limits.at_rest(request, supply)
  best_astern = lean_within(request.turn, hardest_turning(wanted, astern), at_rest)
  shortfall = allocation.turn_shortfall(request.turn, best_astern, at_rest)
  given = request.turn.abs() - shortfall - allocation.turn_tolerance
  hardest = turning.hardest_turn(request.turn, hardest_turning(wanted, ahead), supply)
  shortfall > 0 and F64(given) < least_share_of_turn * hardest
}

// Where the pods count as being, when it's decided which side of a sector they go to.
fn starting_point(wanted: Angle, request: Effort, track: Track, supply: Supply) -> Pods<Angle> {
  binding.carry_bound_pods_on(free_starting_point(wanted, request, track, supply), track.crossings)
}

fn free_starting_point(
  wanted: Angle,
  request: Effort,
  track: Track,
  supply: Supply,
) -> Pods<Angle> {
  // A pod that would be too weak astern of its sector counts as ahead of it, wherever it is.
  if is_weak_astern(wanted, request, supply) { return ahead }

  // A pod that turned back astern would be bound there, even if a tremble then left it too weak. So
  // where one could, the force counts as leaning dead ahead, whatever `wanted` is. That carries a
  // pod on if it's going to its sector's forward edge, and not if it's going astern.
  trembled = Effort {
    forward: request.forward + tremble.forward,
    turn: request.turn + request.turn.sign() * tremble.turn,
  }

  lean = if is_weak_astern(wanted, trembled, supply) { dead_ahead } else { wanted }
  binding.carry_free_pods_on(lean, track)
}

// A pod with nothing to do stops where it is, but not in its sector.
fn stop(pod: Pod, present: Angle, crossing: Crossing?) -> Angle {
  if pod.forbids(present) and crossing is some(made) { return made.exit(pod) }
  nearest_allowed(pod, present, present)
}

fn both_stop(track: Track) -> Pods<Angle> {
  claim never panics

  Pods {
    port: stop(:port, track.present.port, track.crossings.port),
    starboard: stop(:starboard, track.present.starboard, track.crossings.starboard),
  }
}

fn propose_targets(request: Effort, track: Track, supply: Supply) -> Pods<Angle> {
  claim are_allowed(result)
  claim is_proposal(result, request, track, supply)

  wanted = stern_force.direction(binding.steady(request, track.crossings), supply)
    else return both_stop(track)
  from = starting_point(wanted, request, track, supply)
  point_for_turn(wanted, request.turn, from, Limits.at_rest(request, supply))
}

// How far the turn would be from the one asked for, once the pods had reached these directions.
fn turn_missed_at(directions: Pods<Angle>, request: Effort, supply: Supply) -> Int {
  thrusts = allocation.allocate(request, directions, Limits.at_rest(request, supply))
  allocation.turn_missed(thrusts, request.turn, directions)
}

// The pods go for sideways force only if the turn can be met in full at every step of the way.
// Until then, they go just where they would without it.
pub fn aim(request: Effort, track: Track, supply: Supply) -> Pods<Angle> {
  claim are_allowed(result)

  claim result
    == if has_clear_way(request, track, supply) {
      propose_targets(request, track, supply)
    } else {
      propose_targets(Effort { ..request, sideways: 0 }, track, supply)
    }

  // Those calls were really made, so proofs can use their claims.
  claim propose_targets(request, track, supply) returns _
  claim has_clear_way(request, track, supply)
    or propose_targets(Effort { ..request, sideways: 0 }, track, supply) returns _

  // Asking for sideways force never sends the pods to where they'd turn the ship less well.
  claim if request.sideways == 0 {
    result == propose_targets(Effort { ..request, sideways: 0 }, track, supply)
  }

  claim {
    plain_request = Effort { ..request, sideways: 0 }
    plain = propose_targets(plain_request, track, supply)
    if turn_missed_at(result, request, supply) returns missed
        and turn_missed_at(plain, plain_request, supply) returns plain_missed {
      missed <= max(plain_missed, 500)
    }
  }

  proposed = propose_targets(request, track, supply)
  if request.sideways == 0 or can_meet_turn_all_the_way(request, track, proposed, supply) {
    proposed
  } else {
    propose_targets(Effort { ..request, sideways: 0 }, track, supply)
  }
}

// The turn can be met from here to where the whole request wants the pods.
pub spec fn has_clear_way(request: Effort, track: Track, supply: Supply) -> Bool {
  opaque

  propose_targets(request, track, supply) returns _
    and is_way_clear(
      request,
      track.present,
      track.ways(propose_targets(request, track, supply)),
      propose_targets(request, track, supply),
      supply,
    )
}

// Whether `aim` would send the pods for the whole request, sideways force and all.
pub fn can_set_out(request: Effort, track: Track, supply: Supply) -> Bool {
  claim result == has_clear_way(request, track, supply)

  can_meet_turn_all_the_way(request, track, propose_targets(request, track, supply), supply)
}
