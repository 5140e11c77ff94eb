// Points the pods along the direction that's wanted of the stern, and on from there for the turn.
//
// Both point along it if they may. If it's in one pod's forbidden sector, that pod stops at the
// sector's edge, and the other leans as far the other way, so that together they still push along
// it. If the turn can't quite be met from there, they swing on toward abeam until it can, but not
// so far that they'd push the ship ahead or astern unasked.
part proofs/pointing

import ./allocation
import ./angle { Angle, degree }
import ./limits { Limits }
import ./thrusters { Pod, Pods, sector_half_width }
import ./turning

// Crossing its sector costs a pod seven seconds of thrust. So when the wanted direction is this
// close to the sector's middle, the pod takes whichever edge it's nearer to.
const crossing_margin = 5 * degree

// A pod turns the ship hardest at right angles to the line from the ship's middle, which is this
// far from abeam.
const toe = 4 * degree

// The allowed direction that stands in for `wanted`, for a pod that points at `present`.
pub fn nearest_allowed(pod: Pod, wanted: Angle, present: Angle) -> Angle {
  claim not pod.forbids(result)

  if not pod.forbids(wanted) { return wanted }
  middle = pod.sector_middle
  guide = if angle.distance(wanted, middle) <= crossing_margin { present } else { wanted }
  if angle.offset(middle, guide) < 0 {
    middle - sector_half_width
  } else {
    middle + sector_half_width
  }
}

pub spec fn are_allowed(directions: Pods<Angle>) -> Bool {
  not Pod.port.forbids(directions.port) and not Pod.starboard.forbids(directions.starboard)
}

fn both_allowed(wanted: Pods<Angle>, present: Pods<Angle>) -> Pods<Angle> {
  Pods {
    port: nearest_allowed(:port, wanted.port, present.port),
    starboard: nearest_allowed(:starboard, wanted.starboard, present.starboard),
  }
}

pub fn point_along(wanted: Angle, present: Pods<Angle>) -> Pods<Angle> {
  claim never panics
  claim are_allowed(result)

  held = both_allowed(Pods { port: wanted, starboard: wanted }, present)

  // The sectors don't overlap, so at most one pod is held off, and the other makes up for it.
  leaning = Pods<Angle> {
    port: angle.wrap(held.port + wanted - held.starboard),
    starboard: angle.wrap(held.starboard + wanted - held.port),
  }

  both_allowed(leaning, present)
}

// Where the pods turn the ship hardest, if they push the stern to the same side as `wanted` does,
// and neither crosses its sector to get there.
pub fn hardest_turning(wanted: Angle, from: Pods<Angle>) -> Pods<Angle> {
  claim never panics
  claim are_allowed(result) and is_held(result)

  abeam = if wanted < 180 * degree { 90 * degree } else { 270 * degree }
  both_allowed(Pods { port: abeam + toe, starboard: abeam - toe }, from)
}

fn move_toward(from: Pods<Angle>, to: Pods<Angle>, most: Angle) -> Pods<Angle> {
  Pods {
    port: angle.move_toward(from.port, to.port, most),
    starboard: angle.move_toward(from.starboard, to.starboard, most),
  }
}

// One pod of `hardest` is held at its sector's edge, and so pushes ahead or astern. This leans the
// other just as far from abeam the other way, to cancel that.
fn balance(hardest: Pods<Angle>) -> Pods<Angle> {
  if hardest.port > 180 * degree {
    Pods { ..hardest, starboard: angle.wrap(180 * degree - hardest.port) }
  } else {
    Pods { ..hardest, port: angle.wrap(180 * degree - hardest.starboard) }
  }
}

// Goes just far enough toward that balance that the turn brings no more push than it may.
pub fn lean_within(turn: Int, hardest: Pods<Angle>, at_rest: Limits) -> Pods<Angle> {
  claim if is_held(hardest) { is_leaning_from(hardest, result) }

  balanced = balance(hardest)
  for lean in 0..sector_half_width + toe {
    leaning = move_toward(hardest, balanced, lean)
    thrusts = turning.thrusts_for_turn(turn, leaning, at_rest.supply)
    if at_rest.allows_forward(thrusts.effort(leaning).forward) { return leaning }
  }

  balanced
}

// How far the pods have to swing toward `to` to meet the turn. If they can't, it's the whole way.
fn swing_needed(turn: Int, from: Pods<Angle>, to: Pods<Angle>, at_rest: Limits) -> Angle {
  claim move_toward(from, to, result) == to
    or allocation.turn_shortfall(turn, move_toward(from, to, result), at_rest) == 0

  whole_way = max(angle.distance(from.port, to.port), angle.distance(from.starboard, to.starboard))
  for swing in 0..whole_way {
    swung = move_toward(from, to, swing)

    // The first test is only there to spare the second a search.
    if allocation.can_meet_turn(turn, swung, Limits.any_push(at_rest.supply))
        and allocation.can_meet_turn(turn, swung, at_rest) {
      return swing
    }
  }

  whole_way
}

// `wanted` comes from a rough model, which leaves out how far apart the pods are.
pub fn swing_for_turn(
  wanted: Angle,
  turn: Int,
  along: Pods<Angle>,
  at_rest: Limits,
) -> Pods<Angle> {
  proved require along == point_along(wanted, along)
  claim are_allowed(result) and is_on_beam(wanted, result) and on_same_side(wanted, result, along)

  if allocation.can_meet_turn(turn, along, at_rest) { return along }
  hardest = lean_within(turn, hardest_turning(wanted, along), at_rest)
  swing = swing_needed(turn, along, hardest, at_rest)
  proof swinging_crosses_no_sector(wanted, along, hardest, swing)
  move_toward(along, hardest, swing)
}
