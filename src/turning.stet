// Works out thrusts for a turn, whatever force comes with it. It takes a formula and no search, so
// it's quick enough to try at every step of a swivel before the pods set out.
import ./angle { Angle }
import ./priorities
import ./thrusters { Pod, Pods, Supply, Thrusts }

// A pod, or the bow thrusters together, as a means of turning the ship one way.
data Lever { turn_per_newton: F64, efficiency: F64, max_thrust: F64 }

fn bow_lever(working: Int) -> Lever {
  efficiency = F64(thrusters.bow_efficiency)
  Lever {
    turn_per_newton: F64(working * thrusters.bow_thrusters_ahead),
    efficiency: if working == 0 { efficiency } else { efficiency / F64(working) },
    max_thrust: F64(thrusters.max_bow_thrust),
  }
}

// A pod is no use in its forbidden sector, or where it would turn the ship the other way.
fn pod_lever(pod: Pod, direction: Angle, turn: Int) -> Lever {
  arm = F64(turn.sign()) * pod.turn_per_newton(direction)
  Lever {
    turn_per_newton: if pod.forbids(direction) { 0.0 } else { max(arm, 0.0) },
    efficiency: F64(thrusters.pod_efficiency),
    max_thrust: F64(thrusters.max_pod_thrust),
  }
}

// Power goes as thrust to the 1.5, so it buys the most turn when it's shared in these proportions.
fn Lever.shares(self) -> F64 { @turn_per_newton.powi(3) * @efficiency.powi(2) }

fn Lever.max_watts(self) -> F64 { @max_thrust * @max_thrust.sqrt() / @efficiency }

fn Lever.thrust(self, watts_per_share: F64) -> F64 {
  min((watts_per_share * @shares() * @efficiency).cbrt().powi(2), @max_thrust)
}

// Each pass hands the power that a lever at its limit can't use to the others.
fn share_power(levers: [Lever], watts: F64) -> F64 {
  var watts_per_share = 0.0
  for _ in levers {
    var spare = watts, shares = 0.0
    for lever in levers {
      if watts_per_share * lever.shares() >= lever.max_watts() {
        spare -= lever.max_watts()
      } else {
        shares += lever.shares()
      }
    }

    if shares == 0.0 { break }
    watts_per_share = spare / shares
  }

  watts_per_share
}

// The most that the thrusters could give toward this turn, with no power kept back.
pub fn hardest_turn(turn: Int, directions: Pods<Angle>, supply: Supply) -> F64 {
  levers = [
    bow_lever(supply.working_bow_thrusters()),
    pod_lever(:port, directions.port, turn),
    pod_lever(:starboard, directions.starboard, turn),
  ]

  watts_per_share = share_power(levers, F64(supply.power))
  levers.sum(lever => lever.thrust(watts_per_share) * lever.turn_per_newton)
}

// The setting that turns the ship hardest, scaled down if that's more than was asked for.
pub fn thrusts_for_turn(turn: Int, directions: Pods<Angle>, supply: Supply) -> Thrusts {
  claim supply.is_shared(result.bow)

  watts = priorities.usable_power(supply)
  if turn == 0 or watts <= 0.0 { return thrusters.stopped }

  bow = bow_lever(supply.working_bow_thrusters())
  port = pod_lever(:port, directions.port, turn)
  starboard = pod_lever(:starboard, directions.starboard, turn)
  watts_per_share = share_power([bow, port, starboard], watts)
  bow_thrust = bow.thrust(watts_per_share)
  port_thrust = port.thrust(watts_per_share)
  starboard_thrust = starboard.thrust(watts_per_share)
  hardest = bow_thrust * bow.turn_per_newton
    + port_thrust * port.turn_per_newton
    + starboard_thrust * starboard.turn_per_newton
  scale = min(F64(turn).abs() / hardest, 1.0)
  Thrusts {
    bow: supply.run_bow_thrusters(turn.sign() * thrusters.newtons(scale * bow_thrust)),
    pods: Pods {
      port: thrusters.newtons(scale * port_thrust),
      starboard: thrusters.newtons(scale * starboard_thrust),
    },
  }
}
