// Tests whether the pods have a clear way to their targets, which is one where the turn can be met
// in full at every step.
import ./allocation
import ./angle { Angle }
import ./limits { Limits }
import ./thrusters { Effort, Pods, Supply }
import ./track { Track, leads_to, shorten, swivel }

const arrived = Pods<Int> { port: 0, starboard: 0 }

pub spec fn is_clear_at(turn: Int, directions: Pods<Angle>, limits: Limits) -> Bool {
  opaque

  allocation.can_meet_turn(turn, directions, limits) returns _
    and allocation.can_meet_turn(turn, directions, limits)
}

pub spec fn is_way_clear(
  request: Effort,
  from: Pods<Angle>,
  ways: Pods<Int>,
  to: Pods<Angle>,
  supply: Supply,
) -> Bool {
  decreases ways.port.abs() + ways.starboard.abs()

  is_clear_at(request.turn, from, Limits.on_way(request, from, to, supply))
    and (ways == arrived or is_way_clear(request, swivel(from, ways), shorten(ways), to, supply))
}

pub fn can_meet_turn_all_the_way(
  request: Effort,
  track: Track,
  to: Pods<Angle>,
  supply: Supply,
) -> Bool {
  claim result == is_way_clear(request, track.present, track.ways(to), to, supply)
  claim if result {
    allocation.can_meet_turn(request.turn, to, Limits.at_rest(request, supply))
  }

  var directions = track.present, ways = track.ways(to)
  while allocation.can_meet_turn(
    request.turn,
    directions,
    Limits.on_way(request, directions, to, supply),
  ) {
    invariant is_way_clear(request, directions, ways, to, supply)
      == is_way_clear(request, track.present, track.ways(to), to, supply)
    invariant leads_to(directions, ways, to)

    if ways == arrived { return true }
    directions = swivel(directions, ways)
    ways = shorten(ways)
  }

  false
}
