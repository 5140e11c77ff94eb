// Shows that swinging for the turn keeps each pod on its side of its sector.
part of pointing

// The pod whose sector is toward `wanted` is on the same side of that sector in both.
pub spec fn on_same_side(wanted: Angle, a: Pods<Angle>, b: Pods<Angle>) -> Bool {
  hardest_turning(wanted, a) == hardest_turning(wanted, b)
}

// That pod is within a right angle of its sector's middle, so its way there isn't around the back.
pub spec fn is_on_beam(wanted: Angle, directions: Pods<Angle>) -> Bool {
  if wanted < 1800 { directions.starboard <= 1800 } else { directions.port >= 1800 }
}

pub proof fn only_the_side_matters(wanted: Angle, a: Pods<Angle>, b: Pods<Angle>) {
  claim if on_same_side(wanted, a, b) { point_along(wanted, a) == point_along(wanted, b) }
}

pub proof fn pointing_again_changes_nothing(wanted: Angle, present: Pods<Angle>) {
  claim point_along(wanted, point_along(wanted, present)) == point_along(wanted, present)
  claim on_same_side(wanted, hardest_turning(wanted, present), present)
}

// One pod is at an edge of its sector, and the other is at its best angle on that beam.
spec fn is_held(hardest: Pods<Angle>) -> Bool {
  (hardest.port == 940 and (hardest.starboard == 700 or hardest.starboard == 1100))
    or (hardest.starboard == 2660 and (hardest.port == 2500 or hardest.port == 2900))
}

// The pod that's held is still at that edge, and the other is within 20 degrees of abeam.
pub spec fn is_leaning_from(hardest: Pods<Angle>, leaning: Pods<Angle>) -> Bool {
  if hardest.port == 940 {
    leaning.starboard == hardest.starboard and 700 <= leaning.port <= 1100
  } else {
    leaning.port == hardest.port and 2500 <= leaning.starboard <= 2900
  }
}

proof fn swinging_crosses_no_sector(
  wanted: Angle,
  along: Pods<Angle>,
  to: Pods<Angle>,
  swing: Angle,
) {
  require along == point_along(wanted, along), is_leaning_from(hardest_turning(wanted, along), to)
  claim {
    swung = move_toward(along, to, swing)
    are_allowed(swung) and is_on_beam(wanted, swung) and on_same_side(wanted, swung, along)
  }
}
