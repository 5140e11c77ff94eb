// Decides where the pods should swivel to for a request, in four stages:
// - stern_force.stet finds which way the stern should push.
// - sides.stet chooses a side of each pod's forbidden sector.
// - pointing.stet points the pods on that side, for the force and the turn.
// - clear_way.stet tests the way there. If the turn would suffer, the sideways force has to wait.
part proofs/aiming

import ./allocation
import ./angle { Angle }
import ./binding
import ./clear_way { can_meet_turn_all_the_way, is_clear_at, is_way_clear }
import ./limits { Limits }
import ./pointing { are_allowed }
import ./sides { both_stop, point_for_turn, starting_point }
import ./stern_force
import ./thrusters { Effort, Pods, Supply }
import ./track { Track }

fn propose_targets(request: Effort, track: Track, supply: Supply) -> Pods<Angle> {
  claim are_allowed(result)
  claim is_proposal(result, request, track, supply)

  wanted = stern_force.direction(binding.steady(request, track.crossings), supply)
    else return both_stop(track)
  from = starting_point(wanted, request, track, supply)
  point_for_turn(wanted, request.turn, from, Limits.at_rest(request, supply))
}

// How far the turn would be from the one asked for, once the pods had reached these directions.
fn turn_missed_at(directions: Pods<Angle>, request: Effort, supply: Supply) -> Int {
  thrusts = allocation.allocate(request, directions, Limits.at_rest(request, supply))
  allocation.turn_missed(thrusts, request.turn, directions)
}

// The pods go for sideways force only if the turn can be met in full at every step of the way.
// Until then, they go just where they would without it.
pub fn aim(request: Effort, track: Track, supply: Supply) -> Pods<Angle> {
  claim are_allowed(result)

  claim result
    == if has_clear_way(request, track, supply) {
      propose_targets(request, track, supply)
    } else {
      propose_targets(Effort { ..request, sideways: 0 }, track, supply)
    }

  // Those calls were really made, so proofs can use their claims.
  claim propose_targets(request, track, supply) returns _
  claim has_clear_way(request, track, supply)
    or propose_targets(Effort { ..request, sideways: 0 }, track, supply) returns _

  // Asking for sideways force never sends the pods to where they'd turn the ship less well.
  claim if request.sideways == 0 {
    result == propose_targets(Effort { ..request, sideways: 0 }, track, supply)
  }

  claim {
    plain_request = Effort { ..request, sideways: 0 }
    plain = propose_targets(plain_request, track, supply)
    if turn_missed_at(result, request, supply) returns missed
        and turn_missed_at(plain, plain_request, supply) returns plain_missed {
      missed <= max(plain_missed, 500)
    }
  }

  proposed = propose_targets(request, track, supply)
  if request.sideways == 0 or can_meet_turn_all_the_way(request, track, proposed, supply) {
    proposed
  } else {
    propose_targets(Effort { ..request, sideways: 0 }, track, supply)
  }
}

// The turn can be met from here to where the whole request wants the pods.
pub spec fn has_clear_way(request: Effort, track: Track, supply: Supply) -> Bool {
  opaque

  propose_targets(request, track, supply) returns _
    and is_way_clear(
      request,
      track.present,
      track.ways(propose_targets(request, track, supply)),
      propose_targets(request, track, supply),
      supply,
    )
}

// Whether the pods could go for the whole request now, without having to wait for the turn.
pub fn can_set_out(request: Effort, track: Track, supply: Supply) -> Bool {
  claim result == has_clear_way(request, track, supply)

  can_meet_turn_all_the_way(request, track, propose_targets(request, track, supply), supply)
}
