// Finds which way the stern should push for a request, by a rough model in which both pods act as
// one force.
import ./angle { Angle }
import ./priorities { Cost, Stern }
import ./search { Span }
import ./thrusters { Effort, Supply, max_pod_thrust, sector_half_width }

// In newtons. The direction of a smaller force is mostly the search's rounding.
const least_force_to_aim = 100.0

// In newtons, for a turn that only the pods can give. One that needs less is within the tolerance.
const least_force_to_turn = 2.0

fn cost_of(forward: F64, sideways: F64, request: Effort, supply: Supply) -> Cost {
  // Near abeam the pods are spread, at worst to the sector's edges, and so have to push harder.
  spread = angle.to_radians(sector_half_width).cos()
  each_pod = max((forward * forward + sideways * sideways).sqrt(), sideways.abs() / spread) / 2.0
  turn = F64(thrusters.pods_ahead) * sideways
  stern = Stern { forward, sideways, turn, power: 2.0 * priorities.pod_power(each_pod) }
  cost = stern.cost(request, supply)
  Cost { ..cost, overload: cost.overload + max(each_pod - F64(max_pod_thrust), 0.0) }
}

// Returns none if the stern has nothing to do.
pub fn direction(request: Effort, supply: Supply) -> Angle? {
  forces = Span { low: F64(-2 * max_pod_thrust), high: F64(2 * max_pod_thrust) }
  best = search.lowest(forces, forces, (sideways, forward) => {
    cost_of(forward, sideways, request, supply)
  })

  (sideways, forward) = best
  force = forward.hypot(sideways)
  needs_pods = request.turn != 0 and supply.working_bow_thrusters() == 0
  least_force = if needs_pods { least_force_to_turn } else { least_force_to_aim }
  if force < least_force { return none }

  // Near ahead and astern, this rounds to the side that helps the turn. If the bow were flat out,
  // a pod would have to give up much of its thrust to make up for rounding the other way.
  half_a_tenth = force * angle.to_radians(1) / 2.0
  angle.of_force(forward, sideways - F64(request.turn.sign()) * half_a_tenth)
}
