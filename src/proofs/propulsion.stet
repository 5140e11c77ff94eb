// Follows two ships through time, of which only one is asked for sideways force.
part of propulsion

// Asking to move sideways never costs the heading. Nothing calls this: it's proved for any state,
// request and power. However long after the request, the turn is met, or is as close as on a twin
// that was asked for no sideways force.
pub fn sideways_force_costs_no_turn(
  start: Propulsion,
  request: Effort,
  supply: Supply,
  steps: Size,
) -> Bool {
  claim result

  var ship = start, twin = start
  ship.set(request, supply)
  twin.set(Effort { ..request, sideways: 0 }, supply)
  for _ in 0..steps {
    // The two start as twins, and each step keeps them so.
    invariant ship.request == request and are_twins(ship, twin)

    advance_twins(edit ship, edit twin)
  }

  turns_as_well(ship, twin)
}

// The twin has the same request but for the sideways force. The ship's pods are where the twin's
// are, unless they've left on a way where the turn can always be met.
spec fn are_twins(ship: Propulsion, twin: Propulsion) -> Bool {
  twin.request == Effort { ..ship.request, sideways: 0 }
    and identical(twin.supply, ship.supply)
    and (ship.track.without_sideways() == twin.track.without_sideways()
      or aiming.has_clear_way(ship.request, ship.track, ship.supply))
}

proof fn twins_share_targets(ship: Propulsion, twin: Propulsion) {
  claim if are_twins(ship, twin) {
    ship.targets == twin.targets or aiming.has_clear_way(ship.request, ship.track, ship.supply)
  }

  if are_twins(ship, twin) and not aiming.has_clear_way(ship.request, ship.track, ship.supply) {
    aiming.twins_aim_alike(ship.request, ship.track, twin.request, twin.track, ship.supply)
  }
}

fn advance_twins(edit ship: Propulsion, edit twin: Propulsion) {
  proved require are_twins(ship, twin)
  claim are_twins(ship, twin) and ship.request == old ship.request

  spec track = ship.track
  proof twins_share_targets(ship, twin)
  proof track.stepping_keeps_twins(twin.track, ship.request, ship.targets)
  ship.advance()
  proof aiming.a_clear_way_stays_clear(ship.request, track, ship.track, ship.supply)
  twin.advance()
}

fn turns_as_well(ship: Propulsion, twin: Propulsion) -> Bool {
  claim if are_twins(ship, twin) { result }

  proof twins_share_targets(ship, twin)
  proof aiming.a_clear_way_meets_the_turn(ship.request, ship.track, ship.supply)
  prove allocate(ship.request, ship.track.present, ship.targets, ship.supply) returns _
  missed = (ship.request.turn - ship.delivered().turn).abs()
  prove if aiming.has_clear_way(ship.request, ship.track, ship.supply) { missed <= 500 }
  prove if are_twins(ship, twin)
      and not aiming.has_clear_way(ship.request, ship.track, ship.supply) {
    ship.targets == twin.targets
      and Limits.on_way(ship.request, ship.track.present, ship.targets, ship.supply)
        == Limits.on_way(twin.request, twin.track.present, twin.targets, twin.supply)
  }

  missed <= 500 or missed <= (ship.request.turn - twin.delivered().turn).abs()
}

// A trembling hand never keeps a pod in its sector. Nothing calls this: it's proved from any state
// of rest, on any power and with any trips. Each event is a request, or else a step of 100 ms.
// Returns how many steps each pod spent in its sector.
pub fn a_tremble_keeps_no_pod_in_its_sector(
  start: Propulsion,
  least: Effort,
  events: [Effort?],
) -> Pods<Int> {
  proved require start.track.present == start.targets
  proved require every event in events {
    if event is some(request) { is_in_band(request, least) }
  }

  claim result.port <= 100 and result.starboard <= 100

  var ship = start, steps = Pods { port: 0, starboard: 0 }
  for event in events {
    // Each pod crosses once at most, and is on course to be through in time.
    invariant is_trembling(ship, steps, least)

    if event is some(request) {
      tremble(edit ship, request, steps, least)
    } else {
      advance_and_count(edit ship, edit steps, least)
    }
  }

  steps
}

// Nothing moves until the first request in the band, and no later one leaves it.
spec fn is_trembling(ship: Propulsion, steps: Pods<Int>, least: Effort) -> Bool {
  ship.track.is_in_time(steps, least)
    and (is_in_band(ship.request, least)
      or (ship.track.present == ship.targets and steps.port == 0 and steps.starboard == 0))
}

fn tremble(edit ship: Propulsion, request: Effort, steps: Pods<Int>, least: Effort) {
  proved require is_trembling(ship, steps, least), is_in_band(request, least)
  claim is_trembling(ship, steps, least)

  ship.set(request, ship.supply)
}

fn advance_and_count(edit ship: Propulsion, edit steps: Pods<Int>, least: Effort) {
  proved require is_trembling(ship, steps, least)
  claim is_trembling(ship, steps, least)

  spec before = ship
  spec earlier = steps
  ship.advance()
  if 2500 < ship.track.present.port < 2900 { steps.port += 1 }
  if 700 < ship.track.present.starboard < 1100 { steps.starboard += 1 }
  proof before.track.stepping_stays_in_time(before.request, before.targets, earlier, steps, least)
}
