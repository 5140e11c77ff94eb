// The way that the pods take to their targets, and what keeps a trembling hand from holding one in
// its forbidden sector.
//
// A pod takes the shorter way. But once it has set out across its sector, it carries on through and
// then keeps out, until the hand moves by more than a tremble.
part proofs/track

import ./angle { Angle, degree }
import ./thrusters { Effort, Pod, Pods, sector_half_width }

// In tenths of a degree for each step of 100 ms, so half a turn takes 30 seconds.
const swivel_per_step = 6

// A hand may wander by this much without meaning to.
pub const tremble = Effort { forward: 20_000, sideways: 20_000, turn: 1_000_000 }

// Which way a pod set out across its sector, and the request that sent it.
pub data Crossing { is_clockwise: Bool, request: Effort }

pub const no_crossings = Pods<Crossing?> { port: none, starboard: none }

// Where the pods point, where they did before their last step, and the crossings that still bind.
pub data Track { previous: Pods<Angle>, present: Pods<Angle>, crossings: Pods<Crossing?> }

pub fn Track.new(
  previous: Pods<Angle>,
  present: Pods<Angle>,
  crossings: Pods<Crossing?> = no_crossings,
) -> Track {
  Track { previous, present, crossings }
}

// The edge of the sector where the crossing ends.
pub fn Crossing.exit(self, pod: Pod) -> Angle {
  pod.sector_middle + if @is_clockwise { sector_half_width } else { -sector_half_width }
}

fn is_a_tremble_from(earlier: Effort, request: Effort, counts_sideways: Bool) -> Bool {
  (request.forward - earlier.forward).abs() <= tremble.forward
    and (request.turn - earlier.turn).abs() <= tremble.turn
    and (not counts_sideways or (request.sideways - earlier.sideways).abs() <= tremble.sideways)
}

fn if_it_binds(crossing: Crossing?, request: Effort, counts_sideways: Bool) -> Crossing? {
  made = try crossing
  if is_a_tremble_from(made.request, request, counts_sideways) { crossing } else { none }
}

// A crossing stops binding once the hand jumps or creeps by more than a tremble.
pub fn Track.still_binding(
  self,
  standing: Effort,
  request: Effort,
  counts_sideways: Bool,
) -> Pods<Crossing?> {
  if not is_a_tremble_from(standing, request, counts_sideways) { return no_crossings }
  Pods {
    port: if_it_binds(@crossings.port, request, counts_sideways),
    starboard: if_it_binds(@crossings.starboard, request, counts_sideways),
  }
}

// The force points back across the sector, which it didn't when the pod set out.
fn calls_back(pod: Pod, crossing: Crossing?, forward: Int) -> Bool {
  made = crossing else return false
  ends_ahead = made.is_clockwise == (pod == :port)
  ends_ahead == (forward < 0) and forward.sign() != made.request.forward.sign()
}

// What to aim for. A forward force that would call a pod back is only a tremble, and is left out.
pub fn Track.steady(self, request: Effort) -> Effort {
  if calls_back(:port, @crossings.port, request.forward)
      or calls_back(:starboard, @crossings.starboard, request.forward) {
    Effort { ..request, forward: 0 }
  } else {
    request
  }
}

// How far a pod has to swivel, which is positive if it's clockwise.
fn way(pod: Pod, present: Angle, crossing: Crossing?, target: Angle) -> Int {
  made = crossing else return angle.offset(present, target)

  // Both are measured clockwise from the sector's clockwise edge, so the sector itself comes last.
  edge = pod.sector_middle + sector_half_width
  way_around = angle.wrap(target - edge) - angle.wrap(present - edge)
  if pod.forbids(present) and made.is_clockwise { way_around + 360 * degree } else { way_around }
}

pub fn Track.ways(self, targets: Pods<Angle>) -> Pods<Int> {
  claim leads_to(@present, result, targets)

  Pods {
    port: way(:port, @present.port, @crossings.port, targets.port),
    starboard: way(:starboard, @present.starboard, @crossings.starboard, targets.starboard),
  }
}

fn stride(way: Int) -> Int { way.clamp(-swivel_per_step, swivel_per_step) }

// Where the pods point one step along these ways.
pub fn swivel(from: Pods<Angle>, ways: Pods<Int>) -> Pods<Angle> {
  Pods {
    port: angle.wrap(from.port + stride(ways.port)),
    starboard: angle.wrap(from.starboard + stride(ways.starboard)),
  }
}

// What's left of these ways after that step.
pub fn shorten(ways: Pods<Int>) -> Pods<Int> {
  Pods { port: ways.port - stride(ways.port), starboard: ways.starboard - stride(ways.starboard) }
}

// A pod sets out across its sector when it enters it, or turns back inside it.
fn new_crossing(
  pod: Pod,
  previous: Angle,
  present: Angle,
  next: Angle,
  request: Effort,
) -> Crossing? {
  is_clockwise = angle.offset(present, next) > 0
  is_carrying_on = pod.forbids(present) and is_clockwise == (angle.offset(previous, present) > 0)
  if is_carrying_on or not pod.forbids(next) { return none }
  Crossing { is_clockwise, request }
}

// The track one step later.
pub fn Track.step(self, request: Effort, targets: Pods<Angle>) -> Track {
  claim if @is_bound_by(request) { result.is_bound_by(request) }

  if @present == targets { return self }
  next = swivel(@present, @ways(targets))
  port = new_crossing(:port, @previous.port, @present.port, next.port, request)
  starboard =
    new_crossing(:starboard, @previous.starboard, @present.starboard, next.starboard, request)
  crossings = Pods {
    port: @crossings.port else port,
    starboard: @crossings.starboard else starboard,
  }

  Track(@present, next, crossings)
}
