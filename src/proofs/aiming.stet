// Shows that pods which have set out for sideways force keep to their way.
part of aiming

// The pod whose sector is toward `wanted` is on the same side of that sector in both.
spec fn on_same_side(wanted: Angle, a: Pods<Angle>, b: Pods<Angle>) -> Bool {
  hardest_turning(wanted, a) == hardest_turning(wanted, b)
}

proof fn only_the_side_matters(wanted: Angle, a: Pods<Angle>, b: Pods<Angle>) {
  claim if on_same_side(wanted, a, b) { point_along(wanted, a) == point_along(wanted, b) }
}

proof fn pointing_again_changes_nothing(wanted: Angle, present: Pods<Angle>) {
  claim point_along(wanted, point_along(wanted, present)) == point_along(wanted, present)
  claim on_same_side(wanted, hardest_turning(wanted, present), present)
}

// One pod is at an edge of its sector, and the other is at its best angle on that beam.
spec fn is_held(hardest: Pods<Angle>) -> Bool {
  (hardest.port == 940 and (hardest.starboard == 700 or hardest.starboard == 1100))
    or (hardest.starboard == 2660 and (hardest.port == 2500 or hardest.port == 2900))
}

// The pod that's held is still at that edge, and the other is within 20 degrees of abeam.
spec fn is_leaning_from(hardest: Pods<Angle>, leaning: Pods<Angle>) -> Bool {
  if hardest.port == 940 {
    leaning.starboard == hardest.starboard and 700 <= leaning.port <= 1100
  } else {
    leaning.port == hardest.port and 2500 <= leaning.starboard <= 2900
  }
}

proof fn swinging_crosses_no_sector(
  wanted: Angle,
  along: Pods<Angle>,
  to: Pods<Angle>,
  swing: Angle,
) {
  require along == point_along(wanted, along), is_leaning_from(hardest_turning(wanted, along), to)
  claim {
    swung = move_toward(along, to, swing)
    are_allowed(swung) and on_same_side(wanted, swung, along)
  }
}

proof fn swiveling_changes_side_at_most_once(wanted: Angle, from: Pods<Angle>, to: Pods<Angle>) {
  require are_allowed(to)
  claim on_same_side(wanted, swivel(from, to), from) or on_same_side(wanted, swivel(from, to), to)
}

proof fn swiveling_keeps_the_pointing(
  wanted: Angle,
  turn: Int,
  present: Pods<Angle>,
  next: Pods<Angle>,
  at_rest: Limits,
) {
  require point_for_turn(wanted, turn, present, at_rest) returns _
  require point_for_turn(wanted, turn, next, at_rest) returns _
  require next == swivel(present, point_for_turn(wanted, turn, present, at_rest))
  claim point_for_turn(wanted, turn, next, at_rest)
    == point_for_turn(wanted, turn, present, at_rest)

  targets = point_for_turn(wanted, turn, present, at_rest)
  along = point_along(wanted, present)

  // The pod is on the side where it began or where it's going, and `along` is the same from both.
  swiveling_changes_side_at_most_once(wanted, present, targets)
  pointing_again_changes_nothing(wanted, present)
  only_the_side_matters(wanted, next, along)
  only_the_side_matters(wanted, next, present)
  prove on_same_side(wanted, targets, along) or on_same_side(wanted, targets, present)
  prove point_along(wanted, next) == along
  if on_same_side(wanted, next, present) {
    prove point_for_turn(wanted, turn, next, at_rest) == targets
  } else {
    prove not on_same_side(wanted, targets, present)
    prove on_same_side(wanted, next, along)
    prove point_for_turn(wanted, turn, next, at_rest) == targets
  }
}

proof fn swiveling_keeps_the_targets(
  request: Effort,
  present: Pods<Angle>,
  next: Pods<Angle>,
  available: Watts,
) {
  require propose(request, present, available) returns _,
    propose(request, next, available) returns _
  require next == swivel(present, propose(request, present, available))
  claim propose(request, next, available) == propose(request, present, available)

  prove stern_direction(request, available) returns _

  if stern_direction(request, available) is some(wanted) {
    swiveling_keeps_the_pointing(
      wanted,
      request.turn,
      present,
      next,
      Limits.at_rest(request, available),
    )
  }
}

proof fn aiming_makes_its_proposals(request: Effort, present: Pods<Angle>, available: Watts) {
  require aim(request, present, available) returns _
  claim propose(request, present, available) returns _
  claim has_clear_way(request, present, available)
    or propose(Effort { ..request, sideways: 0 }, present, available) returns _

  prove are_allowed(aim(request, present, available))
}

pub proof fn a_clear_way_stays_clear(
  request: Effort,
  present: Pods<Angle>,
  next: Pods<Angle>,
  available: Watts,
) {
  require aim(request, present, available) returns _, aim(request, next, available) returns _
  require next == swivel(present, aim(request, present, available))
  claim if has_clear_way(request, present, available) { has_clear_way(request, next, available) }

  if has_clear_way(request, present, available) {
    targets = propose(request, present, available)
    aiming_makes_its_proposals(request, next, available)
    swiveling_keeps_the_targets(request, present, next, available)
    prove if present == targets { next == present }
  }
}

pub proof fn a_clear_way_meets_the_turn(request: Effort, present: Pods<Angle>, available: Watts) {
  require aim(request, present, available) returns _
  claim if has_clear_way(request, present, available) {
    here = Limits.on_way(request, present, aim(request, present, available), available)
    allocation.can_meet_turn(request.turn, present, here) returns _
      and allocation.can_meet_turn(request.turn, present, here)
  }

  if has_clear_way(request, present, available) {
    targets = aim(request, present, available)
    prove targets == propose(request, present, available)
    prove is_way_clear(request, present, targets, available)
    prove is_clear_at(request.turn, present, Limits.on_way(request, present, targets, available))
  }
}

// While a request stands, the pods are sent elsewhere only as the way becomes clear. It then stays
// clear, so that happens at most once.
pub proof fn targets_change_only_as_the_way_clears(
  request: Effort,
  present: Pods<Angle>,
  next: Pods<Angle>,
  available: Watts,
) {
  require aim(request, present, available) returns _, aim(request, next, available) returns _
  require next == swivel(present, aim(request, present, available))
  claim aim(request, next, available) == aim(request, present, available)
    or (not has_clear_way(request, present, available) and has_clear_way(request, next, available))

  aiming_makes_its_proposals(request, next, available)
  if has_clear_way(request, present, available) {
    swiveling_keeps_the_targets(request, present, next, available)
    a_clear_way_stays_clear(request, present, next, available)
  } else if not has_clear_way(request, next, available) {
    swiveling_keeps_the_targets(Effort { ..request, sideways: 0 }, present, next, available)
  }
}
