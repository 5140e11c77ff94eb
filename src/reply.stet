// Writes the reply to a datagram. Every reply has the ship's whole state, so a console that misses
// one loses nothing.
import json { Json }
import ./angle { Angle }
import ./console { Sender }
import ./control { Control, Station }
import ./docking { Docking, Verdict }
import ./hull { Hull, Velocity }
import ./propulsion { Propulsion }
import ./quay { Berth }
import ./refusal { Refusal }
import ./session { Session }
import ./thrusters { BowThrust, BowThruster, Effort, Pod, PodThrust }
import ./weather { Current, Wind }

pub type Outcome = ok | refused(Refusal) | malformed(detail: Text)

data Reply is Json {
  result: Text,
  detail: Text?,
  last_seq: Int,
  time_ms: Int,
  control: ControlReport,
  position: PositionReport,
  motion: MotionReport,
  effort: EffortReport,
  power: PowerReport,
  thrusters: List<ThrusterReport>,
  wind: Wind,
  current: Current,
  docking: DockingReport?,
}

data ControlReport { holder: Station, offer: OfferReport? }
data OfferReport { id: Int, to: Station, expires_in_ms: Int }
data PositionReport { north_m: F64, east_m: F64, heading_deg: F64 }
data MotionReport { forward_knots: F64, sideways_knots: F64, turn_deg_per_min: F64 }
data Axes { forward_kn: Int, sideways_kn: Int, turn_knm: Int }
data EffortReport { requested: Axes, delivered: Axes, unmet: Axes }
data PowerReport { used_kw: Int, available_kw: Int }

type ThrusterState = idle | pushing | swiveling | in_forbidden_sector | tripped

data ThrusterReport {
  name: Text,
  state: ThrusterState,
  thrust_kn: Int,
  power_kw: Int,
  angle_deg: F64,
  target_deg: F64?,
}

data DockingReport {
  berth: Berth,
  fore_gap_m: F64,
  aft_gap_m: F64,
  fore_closing_cm_s: F64,
  aft_closing_cm_s: F64,
  ahead_m: F64,
  hardest_touch_cm_s: F64,
  verdict: Verdict,
  elapsed_ms: Int,
}

// Adding zero turns -0 into 0.
fn two_places(number: F64) -> F64 { (number * 100.0).round() / 100.0 + 0.0 }

fn report_position(body: Hull) -> PositionReport {
  PositionReport {
    north_m: two_places(body.north),
    east_m: two_places(body.east),
    heading_deg: two_places(body.heading.to_degrees()) % 360.0,
  }
}

fn report_motion(body: Hull) -> MotionReport {
  over_ground = body.motion_through(Velocity {})
  MotionReport {
    forward_knots: two_places(over_ground.forward / hull.knot),
    sideways_knots: two_places(over_ground.sideways / hull.knot),
    turn_deg_per_min: two_places(body.turn_rate.to_degrees() * 60.0),
  }
}

// To a tenth.
fn centimeters_a_second(speed: F64) -> F64 { (speed * 1000.0).round() / 10.0 + 0.0 }

fn report_docking(attempt: Docking, body: Hull) -> DockingReport {
  berth = attempt.berth
  fore = berth.approach(body, berth.fore_shoulder())
  aft = berth.approach(body, berth.aft_shoulder())
  DockingReport {
    berth,
    fore_gap_m: two_places(fore.gap),
    aft_gap_m: two_places(aft.gap),
    fore_closing_cm_s: centimeters_a_second(fore.closing),
    aft_closing_cm_s: centimeters_a_second(aft.closing),
    ahead_m: two_places(berth.ahead(body)),
    hardest_touch_cm_s: (attempt.hardest_touch * 1000.0).ceil() / 10.0,
    verdict: attempt.verdict,
    elapsed_ms: attempt.elapsed.ms(),
  }
}

// Rounds to the nearest.
fn thousands(amount: Int) -> Int {
  claim (result * 1000 - amount).abs() <= 500

  (amount + 500).floor_div(1000)
}

fn axes(effort: Effort) -> Axes {
  Axes {
    forward_kn: thousands(effort.forward),
    sideways_kn: thousands(effort.sideways),
    turn_knm: thousands(effort.turn),
  }
}

fn report_effort(request: Effort, given: Effort) -> EffortReport {
  // Subtracting after rounding makes the figures in a reply add up.
  requested = axes(request)
  delivered = axes(given)
  unmet = Axes {
    forward_kn: requested.forward_kn - delivered.forward_kn,
    sideways_kn: requested.sideways_kn - delivered.sideways_kn,
    turn_knm: requested.turn_knm - delivered.turn_knm,
  }

  EffortReport { requested, delivered, unmet }
}

fn report_bow_thruster(
  thruster: BowThruster,
  thrust: BowThrust,
  is_tripped: Bool,
) -> ThrusterReport {
  ThrusterReport {
    name: thruster.name,
    state: if is_tripped { :tripped } else if thousands(thrust) == 0 { :idle } else { :pushing },
    thrust_kn: thousands(thrust),
    power_kw: thousands(thrusters.bow_thruster_power(thrust)),
    angle_deg: 90.0,
    target_deg: none,
  }
}

fn report_pod(pod: Pod, thrust: PodThrust, direction: Angle, target: Angle) -> ThrusterReport {
  ThrusterReport {
    name: "{pod.name}_pod",
    state: if pod.forbids(direction) {
      :in_forbidden_sector
    } else if direction != target {
      :swiveling
    } else if thousands(thrust) == 0 {
      :idle
    } else {
      :pushing
    },
    thrust_kn: thousands(thrust),
    power_kw: thousands(thrusters.pod_power(thrust)),
    angle_deg: angle.to_degrees(direction),
    target_deg: angle.to_degrees(target),
  }
}

fn report_thrusters(propulsion: Propulsion) -> List<ThrusterReport> {
  Propulsion { thrusts, targets, supply, .. } = propulsion
  directions = propulsion.directions()
  bow = List.filled_by(
    thrusters.bow_thruster_count,
    i => report_bow_thruster(BowThruster.all[i], thrusts.bow[i], supply.tripped[i]),
  )
  bow + [
    report_pod(:port, thrusts.pods.port, directions.port, targets.port),
    report_pod(:starboard, thrusts.pods.starboard, directions.starboard, targets.starboard),
  ]
}

fn report_control(control: Control) -> ControlReport {
  ControlReport {
    holder: control.holder,
    offer: control.offer.map(offer => {
      OfferReport { id: offer.id, to: offer.to, expires_in_ms: offer.time_left.ms() }
    }),
  }
}

spec fn shows(figure: Int, amount: Int) -> Bool { (figure * 1000 - amount).abs() <= 500 }

spec fn Axes.show(self, effort: Effort) -> Bool {
  shows(@forward_kn, effort.forward)
    and shows(@sideways_kn, effort.sideways)
    and shows(@turn_knm, effort.turn)
}

spec fn ThrusterReport.shows_pod(
  self,
  pod: Pod,
  thrust: PodThrust,
  direction: Angle,
  target: Angle,
) -> Bool {
  shows(@thrust_kn, thrust)
    and shows(@power_kw, thrusters.pod_power(thrust))
    and identical(@angle_deg, F64(direction) / 10.0)
    and @target_deg is some(degrees)
    and identical(degrees, F64(target) / 10.0)
    and (@state == :in_forbidden_sector) == pod.forbids(direction)
    and (@state == :swiveling) == (direction != target and not pod.forbids(direction))
}

fn report(session: Session, recipient: Sender, outcome: Outcome) -> Reply {
  // It shows the standing request, what the thrusters give now, and the exact difference.
  claim {
    Propulsion { request, thrusts, .. } = session.ship.propulsion
    directions = session.ship.propulsion.directions()
    EffortReport { requested, delivered, unmet } = result.effort
    requested.show(request)
      and delivered.show(thrusts.effort(directions))
      and unmet.forward_kn + delivered.forward_kn == requested.forward_kn
      and unmet.sideways_kn + delivered.sideways_kn == requested.sideways_kn
      and unmet.turn_knm + delivered.turn_knm == requested.turn_knm
  }

  // Each thruster's figures are its own.
  claim {
    Propulsion { thrusts, targets, .. } = session.ship.propulsion
    directions = session.ship.propulsion.directions()
    shown = result.thrusters
    shown.size == 5
      and every i in 0..3 { shows(shown[i].thrust_kn, thrusts.bow[i]) }
      and shown[3].shows_pod(:port, thrusts.pods.port, directions.port, targets.port)
      and shown[4].shows_pod(
        :starboard, thrusts.pods.starboard, directions.starboard, targets.starboard,
      )
  }

  // A bow thruster is shown as tripped just when it is, and then with no thrust and no power.
  claim every i in 0..3 {
    shown = result.thrusters[i]
    (shown.state == :tripped) == session.ship.propulsion.supply.tripped[i]
      and (shown.state != :tripped or (shown.thrust_kn == 0 and shown.power_kw == 0))
  }

  claim shows(result.power.used_kw, session.ship.propulsion.thrusts.power())
  claim shows(result.power.available_kw, session.ship.propulsion.supply.power)
  claim result.power.used_kw <= result.power.available_kw
  claim result.control.holder == session.ship.control.holder
  claim result.last_seq == session.last_seq(recipient)

  // It has `docking` just when there's a berth, with that docking's own verdict and time.
  claim if session.ship.docking is some(attempt) {
    result.docking is some(shown)
      and shown.berth == attempt.berth
      and shown.verdict == attempt.verdict
      and shown.elapsed_ms == attempt.elapsed.ms()
  } else {
    result.docking is none
  }

  ship = session.ship
  Reply {
    result: match outcome {
      :ok => "ok"
      :refused(refusal) => refusal.name
      :malformed(_) => "malformed"
    },
    detail: if outcome is :malformed(detail) { detail } else { none },
    last_seq: session.last_seq(recipient),
    time_ms: ship.elapsed.ms(),
    control: report_control(ship.control),
    position: report_position(ship.hull),
    motion: report_motion(ship.hull),
    effort: report_effort(ship.propulsion.request, ship.propulsion.delivered()),
    power: PowerReport {
      used_kw: thousands(ship.propulsion.thrusts.power()),
      available_kw: thousands(ship.propulsion.supply.power),
    },
    thrusters: report_thrusters(ship.propulsion),
    wind: ship.wind,
    current: ship.current,
    docking: ship.docking.map(attempt => report_docking(attempt, ship.hull)),
  }
}

pub fn write(session: Session, recipient: Sender, outcome: Outcome) -> Text {
  claim json.means(result, report(session, recipient, outcome))

  json.encode(report(session, recipient, outcome)) + "\n"
}

test "a heading just short of north is shown as 0, and not as 360" {
  expect report_position(Hull { heading: F64(359.999).to_radians() }).heading_deg == 0.0
}

test "a touch is rounded up, so it's shown as over 15 just when it did damage" {
  (touch, shown, verdict) = each(
    (0.00001, 0.1, Verdict.under_way),
    (0.15, 15.0, Verdict.under_way),
    (F64.from_bits(F64(0.15).bits() + 1), 15.1, Verdict.damaged),
  )

  var attempt = Docking(Berth { north_m: 0, east_m: 0, heading_deg: 0, side: :port }, Hull {})
  attempt.judge(100ms, Hull {}, touch)
  figures = report_docking(attempt, Hull {})
  expect figures.hardest_touch_cm_s == shown and figures.verdict == verdict
}
