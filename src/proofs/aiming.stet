// Shows that pods which have set out for sideways force keep to their way.
part of aiming

proof fn swiveling_keeps_the_targets(direction: Angle?, present: Pods<Angle>) {
  claim {
    targets = point_along(direction, present)
    point_along(direction, swivel(present, targets)) == targets
  }
}

// A way that's clear is still clear a step later. Without one, the sideways force is ignored.
pub proof fn stays_clear_or_ignores_sideways(
  request: Effort,
  plain_request: Effort,
  present: Pods<Angle>,
  available: Watts,
) {
  require plain_request == Effort { ..request, sideways: 0 }
  require aim(request, present, available) returns _
  require aim(plain_request, present, available) returns _
  claim if has_clear_way(request, present, available) {
    has_clear_way(request, swivel(present, aim(request, present, available)), available)
  } else {
    aim(request, present, available) == aim(plain_request, present, available)
  }

  if has_clear_way(request, present, available) {
    targets = propose(request, present, available)
    next = swivel(present, targets)
    prove stern_direction(request, available) returns _
    swiveling_keeps_the_targets(stern_direction(request, available), present)
    prove propose(request, next, available) returns _
    prove propose(request, next, available) == targets
    prove if present == targets { next == present }
    prove is_way_clear(request.turn, next, targets, available)
  }
}

pub proof fn a_clear_way_meets_the_turn(request: Effort, present: Pods<Angle>, available: Watts) {
  claim if has_clear_way(request, present, available) {
    allocation.can_meet_turn(request.turn, present, available) returns _
      and allocation.can_meet_turn(request.turn, present, available)
  }
}
