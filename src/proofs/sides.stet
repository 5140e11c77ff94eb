// Shows that a step toward their targets doesn't change the side that's chosen for the pods.
part of sides

pub proof fn swiveling_changes_side_at_most_once(
  wanted: Angle,
  lean: Angle,
  request: Effort,
  track: Track,
  to: Pods<Angle>,
) {
  require are_allowed(to), is_on_beam(wanted, to)
  claim {
    next = track.step(request, to)
    from = binding.carry_bound_pods_on(binding.carry_free_pods_on(lean, next), next.crossings)
    on_same_side(
      wanted,
      from,
      binding.carry_bound_pods_on(binding.carry_free_pods_on(lean, track), track.crossings),
    ) or on_same_side(wanted, from, to)
  }

  claim {
    from = binding.carry_bound_pods_on(ahead, track.step(request, to).crossings)
    on_same_side(wanted, from, binding.carry_bound_pods_on(ahead, track.crossings))
      or on_same_side(wanted, from, to)
  }
}

pub proof fn swiveling_keeps_the_pointing(
  wanted: Angle,
  turn: Int,
  present: Pods<Angle>,
  next: Pods<Angle>,
  at_rest: Limits,
) {
  require point_for_turn(wanted, turn, present, at_rest) returns _
  require point_for_turn(wanted, turn, next, at_rest) returns _
  require on_same_side(wanted, next, present)
    or on_same_side(wanted, next, point_for_turn(wanted, turn, present, at_rest))
  claim point_for_turn(wanted, turn, next, at_rest)
    == point_for_turn(wanted, turn, present, at_rest)

  targets = point_for_turn(wanted, turn, present, at_rest)
  along = point_along(wanted, present)

  // The pod is on the side where it began or where it's going, and `along` is the same from both.
  pointing.pointing_again_changes_nothing(wanted, present)
  pointing.only_the_side_matters(wanted, next, along)
  prove on_same_side(wanted, targets, along) or on_same_side(wanted, targets, present)
  prove point_along(wanted, next) == along
  if not on_same_side(wanted, next, present) {
    prove not on_same_side(wanted, targets, present)
    prove on_same_side(wanted, next, along)
  }
}

pub proof fn swiveling_keeps_the_stop(request: Effort, track: Track) {
  claim both_stop(track.step(request, both_stop(track))) == both_stop(track)
}
