// Shows that pods which have set out for sideways force keep to their way.
part of aiming

import ../stern_force

// What `propose_targets` works out. With its searches, it's too large for the prover to look
// inside.
spec fn is_proposal(targets: Pods<Angle>, request: Effort, track: Track, supply: Supply) -> Bool {
  stern_force.direction(binding.steady(request, track.crossings), supply) returns _
    and if stern_force.direction(binding.steady(request, track.crossings), supply) is some(wanted) {
      starting_point(wanted, request, track, supply) returns _
        and is_proposal_from(
          targets,
          wanted,
          starting_point(wanted, request, track, supply),
          request,
          supply,
        )
    } else {
      targets == both_stop(track)
    }
}

spec fn is_proposal_from(
  targets: Pods<Angle>,
  wanted: Angle,
  from: Pods<Angle>,
  request: Effort,
  supply: Supply,
) -> Bool {
  at_rest = Limits.at_rest(request, supply)
  point_for_turn(wanted, request.turn, from, at_rest) returns _
    and targets == point_for_turn(wanted, request.turn, from, at_rest)
}

// The pods are aimed for `request`, which may leave out the sideways force that was `sent`.
proof fn swiveling_keeps_the_targets(
  sent: Effort,
  request: Effort,
  track: Track,
  next: Track,
  supply: Supply,
) {
  require propose_targets(request, track, supply) returns _,
    propose_targets(request, next, supply) returns _
  require sent.forward == request.forward
  require next == track.step(sent, propose_targets(request, track, supply))
  claim propose_targets(request, next, supply) == propose_targets(request, track, supply)

  track.stepping_keeps_the_aim(sent, request, propose_targets(request, track, supply))

  // Both proposals come from the same steps, and differ only in where they start.
  prove is_proposal(propose_targets(request, track, supply), request, track, supply)
  prove is_proposal(propose_targets(request, next, supply), request, next, supply)

  if stern_force.direction(binding.steady(request, track.crossings), supply) is some(wanted) {
    at_rest = Limits.at_rest(request, supply)
    from = starting_point(wanted, request, track, supply)
    next_from = starting_point(wanted, request, next, supply)
    prove is_proposal_from(propose_targets(request, track, supply), wanted, from, request, supply)
    prove is_proposal_from(
      propose_targets(request, next, supply),
      wanted,
      next_from,
      request,
      supply,
    )
    targets = point_for_turn(wanted, request.turn, from, at_rest)
    sides.swiveling_changes_side_at_most_once(wanted, wanted, sent, track, targets)
    sides.swiveling_changes_side_at_most_once(wanted, sides.dead_ahead, sent, track, targets)
    sides.swiveling_keeps_the_pointing(wanted, request.turn, from, next_from, at_rest)
  } else {
    sides.swiveling_keeps_the_stop(sent, track)
  }
}

// The sideways force that bound a pod only says when it's freed, and not where it goes.
proof fn twins_propose_alike(request: Effort, track: Track, twin: Track, supply: Supply) {
  require propose_targets(request, track, supply) returns _,
    propose_targets(request, twin, supply) returns _
  require track.without_sideways() == twin.without_sideways()
  claim propose_targets(request, track, supply) == propose_targets(request, twin, supply)

  prove binding.steady(request, track.crossings) == binding.steady(request, twin.crossings)
  prove is_proposal(propose_targets(request, track, supply), request, track, supply)
  prove is_proposal(propose_targets(request, twin, supply), request, twin, supply)

  if stern_force.direction(binding.steady(request, track.crossings), supply) is some(wanted) {
    prove starting_point(wanted, request, track, supply)
      == starting_point(wanted, request, twin, supply)
  }
}

// Until the way is clear, the pods are aimed just as a twin's that's asked for no sideways force.
pub proof fn twins_aim_alike(
  request: Effort,
  track: Track,
  plain: Effort,
  twin: Track,
  supply: Supply,
) {
  require aim(request, track, supply) returns _, aim(plain, twin, supply) returns _
  require plain == Effort { ..request, sideways: 0 }
  require track.without_sideways() == twin.without_sideways()
  claim aim(request, track, supply) == aim(plain, twin, supply)
    or has_clear_way(request, track, supply)

  if not has_clear_way(request, track, supply) { twins_propose_alike(plain, track, twin, supply) }
}

pub proof fn a_clear_way_stays_clear(request: Effort, track: Track, next: Track, supply: Supply) {
  require aim(request, track, supply) returns _, aim(request, next, supply) returns _
  require next == track.step(request, aim(request, track, supply))
  claim if has_clear_way(request, track, supply) { has_clear_way(request, next, supply) }

  if has_clear_way(request, track, supply) {
    swiveling_keeps_the_targets(request, request, track, next, supply)
    track.stepping_keeps_the_ways(request, propose_targets(request, track, supply))
  }
}

pub proof fn a_clear_way_meets_the_turn(request: Effort, track: Track, supply: Supply) {
  require aim(request, track, supply) returns _
  claim if has_clear_way(request, track, supply) {
    here = Limits.on_way(request, track.present, aim(request, track, supply), supply)
    allocation.can_meet_turn(request.turn, track.present, here) returns _
      and allocation.can_meet_turn(request.turn, track.present, here)
  }

  if has_clear_way(request, track, supply) {
    targets = aim(request, track, supply)
    prove targets == propose_targets(request, track, supply)
    prove is_way_clear(request, track.present, track.ways(targets), targets, supply)
    prove is_clear_at(
      request.turn,
      track.present,
      Limits.on_way(request, track.present, targets, supply),
    )
  }
}

// While a request stands, the pods are sent elsewhere only as the way becomes clear. It then stays
// clear, so that happens at most once.
pub proof fn targets_change_only_as_the_way_clears(
  request: Effort,
  track: Track,
  next: Track,
  supply: Supply,
) {
  require aim(request, track, supply) returns _, aim(request, next, supply) returns _
  require next == track.step(request, aim(request, track, supply))
  claim aim(request, next, supply) == aim(request, track, supply)
    or (not has_clear_way(request, track, supply) and has_clear_way(request, next, supply))

  if has_clear_way(request, track, supply) {
    // The way stays clear, so the pods are still aimed for the whole request.
    a_clear_way_stays_clear(request, track, next, supply)
    swiveling_keeps_the_targets(request, request, track, next, supply)
  } else if not has_clear_way(request, next, supply) {
    swiveling_keeps_the_targets(request, Effort { ..request, sideways: 0 }, track, next, supply)
  }
}
