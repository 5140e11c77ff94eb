// Divides a request among the thrusters, with the pods pointing wherever they do at the moment.
//
// A formula proposes thrusts for the turn, and a numerical search adds the forces. A small check in
// whole numbers decides whether to use each proposal, and the claims rest on that check alone.
import ./angle { Angle }
import ./limits { Limits }
import ./priorities { Cost, Stern }
import ./search { Span }
import ./thrusters { BowThrust, Effort, Pod, PodThrust, Pods, Thrusts, newtons }
import ./turning

// In newton meters. It covers rounding thrusts to whole newtons, and is about 4 N at the bow.
pub const turn_tolerance = 500

// What a newton of a pod's thrust does to the hull, and how many it may give.
data Reach { forward: F64, sideways: F64, turn: F64, thrusts: Span }

fn reach(pod: Pod, direction: Angle) -> Reach {
  forward = angle.to_radians(direction).cos()
  sideways = angle.to_radians(direction).sin()
  high = if pod.forbids(direction) { 0.0 } else { F64(thrusters.max_pod_thrust) }
  turn = pod.turn_per_newton(direction)
  Reach { forward, sideways, turn, thrusts: Span { low: 0.0, high } }
}

fn stern(pods: Pods<Reach>, port: F64, starboard: F64) -> Stern {
  Stern {
    forward: port * pods.port.forward + starboard * pods.starboard.forward,
    sideways: port * pods.port.sideways + starboard * pods.starboard.sideways,
    turn: port * pods.port.turn + starboard * pods.starboard.turn,
    power: priorities.pod_power(port) + priorities.pod_power(starboard),
  }
}

fn search_for_thrusts(request: Effort, directions: Pods<Angle>, limits: Limits) -> Thrusts {
  claim limits.supply.is_shared(result.bow)

  pods = Pods {
    port: reach(:port, directions.port),
    starboard: reach(:starboard, directions.starboard),
  }

  best = search.lowest(pods.port.thrusts, pods.starboard.thrusts, (port, starboard) => {
    tried = stern(pods, port, starboard)
    cost = tried.cost(request, limits.supply)
    Cost { ..cost, overload: cost.overload + limits.excess_forward(tried.forward) }
  })

  bow_force = stern(pods, best.0, best.1).bow_force(request, limits.supply)
  working = limits.supply.working_bow_thrusters()
  Thrusts {
    bow: limits.supply.run_bow_thrusters(
      if working == 0 { 0 } else { newtons(bow_force / F64(working)) }
    ),
    pods: Pods { port: newtons(best.0), starboard: newtons(best.1) },
  }
}

pub fn is_safe(thrusts: Thrusts, directions: Pods<Angle>, limits: Limits) -> Bool {
  thrusts.power() <= limits.supply.power
    and limits.allows_forward(thrusts.effort(directions).forward)
    and (thrusts.pods.port == 0 or not Pod.port.forbids(directions.port))
    and (thrusts.pods.starboard == 0 or not Pod.starboard.forbids(directions.starboard))
}

pub fn turn_missed(thrusts: Thrusts, turn: Int, directions: Pods<Angle>) -> Int {
  (turn - thrusts.effort(directions).turn).abs()
}

// Takes a proposal if it's safe, and either meets the turn or comes as close as `fallback` does.
fn choose(
  proposed: Thrusts,
  fallback: Thrusts,
  turn: Int,
  directions: Pods<Angle>,
  limits: Limits,
) -> Thrusts {
  claim result == fallback or is_safe(result, directions, limits)
  claim turn_missed(result, turn, directions)
    <= max(turn_missed(fallback, turn, directions), turn_tolerance)

  may_miss = max(turn_missed(fallback, turn, directions), turn_tolerance)
  keeps_turn = turn_missed(proposed, turn, directions) <= may_miss
  if keeps_turn and is_safe(proposed, directions, limits) { proposed } else { fallback }
}

fn turn_alone(turn: Int, directions: Pods<Angle>, limits: Limits) -> Thrusts {
  // The formula takes no account of the forward force, so a search steps in if that's too much.
  by_formula = turning.thrusts_for_turn(turn, directions, limits.supply)
  proposed = if limits.allows_forward(by_formula.effort(directions).forward) {
    by_formula
  } else {
    search_for_thrusts(Effort { turn }, directions, limits)
  }

  choose(proposed, thrusters.stopped, turn, directions, limits)
}

// How much of this turn the thrusters can't give, beyond the tolerance.
pub fn turn_shortfall(turn: Int, directions: Pods<Angle>, limits: Limits) -> Int {
  max(turn_missed(turn_alone(turn, directions, limits), turn, directions) - turn_tolerance, 0)
}

pub fn can_meet_turn(turn: Int, directions: Pods<Angle>, limits: Limits) -> Bool {
  turn_shortfall(turn, directions, limits) == 0
}

fn without_sideways(forward: Int, turn: Int, directions: Pods<Angle>, limits: Limits) -> Thrusts {
  // A search could leave two pods that face each other pushing a little.
  if forward == 0 and turn == 0 { return thrusters.stopped }
  proposed = search_for_thrusts(Effort { forward, turn }, directions, limits)
  choose(proposed, turn_alone(turn, directions, limits), turn, directions, limits)
}

pub fn allocate(request: Effort, directions: Pods<Angle>, limits: Limits) -> Thrusts {
  claim is_safe(result, directions, limits)
  claim limits.supply.is_shared(result.bow)

  // On any power, the turn is met as well as if no sideways force had been asked for.
  claim {
    plain = without_sideways(request.forward, request.turn, directions, limits)
    if request.sideways == 0 {
      result == plain
    } else {
      turn_missed(result, request.turn, directions)
        <= max(turn_missed(plain, request.turn, directions), 500)
    }
  }

  // No force that's asked for spoils a turn that could be met.
  claim if can_meet_turn(request.turn, directions, limits) {
    turn_missed(result, request.turn, directions) <= 500
  }

  // A ship that isn't asked to turn isn't turned, and none is turned the wrong way.
  claim if request.turn >= 0 { result.effort(directions).turn >= -500 }
  claim if request.turn <= 0 { result.effort(directions).turn <= 500 }

  heading_first = without_sideways(request.forward, request.turn, directions, limits)
  if request.sideways == 0 { return heading_first }
  proposed = search_for_thrusts(request, directions, limits)
  choose(proposed, heading_first, request.turn, directions, limits)
}
