// What to give up when a request can't be met. A search tries out pushes at the stern, and this
// module completes each with the bow thrusters and says how good the whole is.
import ./thrusters { Effort, Supply, bow_thrusters_ahead, max_bow_thrust }

// Kept back so that rounding thrusts to whole newtons can't overdraw the power.
const rounding_reserve_watts = 50.0

// Rounding costs less at a small thrust, and to keep back more than this share of the power could
// leave a turn short of 95% of the hardest.
const most_share_in_reserve = 0.025

// Beside a quay, a push that nobody asked for is worse than one that's missing.
const unasked_penalty = 2.0

// Small enough to matter only between settings that meet the request equally well.
const newtons_per_watt = 0.0001

// In newtons at the bow. With every bow thruster tripped, nothing makes up the last of a turn, and
// a search would give up any force to chase its own rounding. So a turn this close counts as met.
const slack_without_bow = 1.0

// What both pods do together.
pub data Stern { forward: F64, sideways: F64, turn: F64, power: F64 }

// Costs are compared field by field, so this order is the priority: nothing makes up for going over
// a limit, and no gain in force makes up for any loss of turn. Each field is convex in the stern's
// thrusts, which the search relies on.
pub data Cost { overload: F64, turn_missed: F64, force_missed: F64 }
pub Cost is Ordered

// This is `thrusters.pod_power` without its rounding, whose steps would mislead a search.
pub fn pod_power(thrust: F64) -> F64 { thrust * thrust.sqrt() / F64(thrusters.pod_efficiency) }

// The power that a proposal may plan to draw.
pub fn usable_power(supply: Supply) -> F64 {
  power = F64(supply.power)
  power - min(rounding_reserve_watts, most_share_in_reserve * power)
}

fn Stern.spare_power(self, supply: Supply) -> F64 { usable_power(supply) - @power }

fn Stern.bow_force_needed(self, request: Effort) -> F64 {
  (F64(request.turn) - @turn) / F64(bow_thrusters_ahead)
}

// The total force at the bow that comes closest to the requested turn, on the power that's left.
pub fn Stern.bow_force(self, request: Effort, supply: Supply) -> F64 {
  working = supply.working_bow_thrusters()
  if working == 0 { return 0.0 }
  watts_each = max(@spare_power(supply), 0.0) / F64(working)
  affordable = (watts_each * F64(thrusters.bow_efficiency)).cbrt().powi(2)
  limit = F64(working) * min(affordable, F64(max_bow_thrust))
  @bow_force_needed(request).clamp(-limit, limit)
}

fn force_missed(asked: F64, given: F64) -> F64 {
  unasked = given - given.clamp(min(asked, 0.0), max(asked, 0.0))
  (asked - given).abs() + unasked_penalty * unasked.abs()
}

pub fn Stern.cost(self, request: Effort, supply: Supply) -> Cost {
  bow = @bow_force(request, supply)
  slack = if supply.working_bow_thrusters() == 0 { slack_without_bow } else { 0.0 }
  Cost {
    overload: max(-@spare_power(supply), 0.0),
    // As a force at the bow, so that it's exactly zero whenever the turn is met.
    turn_missed: max((@bow_force_needed(request) - bow).abs() - slack, 0.0),
    force_missed: force_missed(F64(request.forward), @forward)
      + force_missed(F64(request.sideways), @sideways + bow)
      + newtons_per_watt * @power,
  }
}
