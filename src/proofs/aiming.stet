// Shows that pods which have set out for sideways force keep to their way.
part of aiming

proof fn swiveling_keeps_the_targets(direction: Angle?, present: Pods<Angle>) {
  claim {
    targets = point_along(direction, present)
    point_along(direction, swivel(present, targets)) == targets
  }
}

// A way that's clear is still clear a step later. Without one, the sideways force is ignored.
pub proof fn stays_clear_or_ignores_sideways(
  request: Effort,
  plain_request: Effort,
  present: Pods<Angle>,
  available: Watts,
) {
  require plain_request == Effort { ..request, sideways: 0 }
  require aim(request, present, available) returns _
  require aim(plain_request, present, available) returns _
  claim if has_clear_way(request, present, available) {
    has_clear_way(request, swivel(present, aim(request, present, available)), available)
  } else {
    aim(request, present, available) == aim(plain_request, present, available)
  }

  if has_clear_way(request, present, available) {
    targets = propose(request, present, available)
    next = swivel(present, targets)
    prove stern_direction(request, available) returns _
    swiveling_keeps_the_targets(stern_direction(request, available), present)
    prove propose(request, next, available) == targets
    prove if present == targets { next == present }
  }
}

pub proof fn a_clear_way_meets_the_turn(request: Effort, present: Pods<Angle>, available: Watts) {
  claim if has_clear_way(request, present, available) {
    allocation.can_meet_turn(request.turn, present, available) returns _
      and allocation.can_meet_turn(request.turn, present, available)
  }
}

// While a request stands, the pods are sent elsewhere only as the way becomes clear. It then stays
// clear, so that happens at most once.
pub proof fn targets_change_only_as_the_way_clears(
  request: Effort,
  present: Pods<Angle>,
  next: Pods<Angle>,
  available: Watts,
) {
  require aim(request, present, available) returns _, aim(request, next, available) returns _
  require next == swivel(present, aim(request, present, available))
  claim aim(request, next, available) == aim(request, present, available)
    or (not has_clear_way(request, present, available) and has_clear_way(request, next, available))

  followed = if has_clear_way(request, present, available) {
    request
  } else {
    Effort { ..request, sideways: 0 }
  }

  prove stern_direction(followed, available) returns _
  swiveling_keeps_the_targets(stern_direction(followed, available), present)
  prove propose(followed, next, available) == propose(followed, present, available)
  prove if has_clear_way(request, present, available) { has_clear_way(request, next, available) }
}
