// Shows that a step leaves the pods' course alone, and that a tremble lets each cross only once.
part of track

// Each crossing was made within a tremble of this request's forward force and turn.
pub spec fn Track.is_bound_by(self, request: Effort) -> Bool {
  is_near(@crossings.port, request) and is_near(@crossings.starboard, request)
}

spec fn is_near(crossing: Crossing?, request: Effort) -> Bool {
  made = crossing else return true
  (request.forward - made.request.forward).abs() <= 20_000
    and (request.turn - made.request.turn).abs() <= 1_000_000
}

// Each crossing was made over 20 kN sideways from this request.
pub spec fn Track.is_left_behind_by(self, request: Effort) -> Bool {
  is_left_behind(@crossings.port, request) and is_left_behind(@crossings.starboard, request)
}

spec fn is_left_behind(crossing: Crossing?, request: Effort) -> Bool {
  made = crossing else return true
  (request.sideways - made.request.sideways).abs() > 20_000
}

// The same track, but with no record of the sideways force that sent each pod.
pub spec fn Track.without_sideways(self) -> Track {
  crossings = Pods {
    port: without_sideways(@crossings.port),
    starboard: without_sideways(@crossings.starboard),
  }

  Track { ..self, crossings }
}

spec fn without_sideways(crossing: Crossing?) -> Crossing? {
  made = crossing else return none
  Crossing { ..made, request: Effort { ..made.request, sideways: 0 } }
}

pub spec fn leads_to(from: Pods<Angle>, ways: Pods<Int>, to: Pods<Angle>) -> Bool {
  (from.port + ways.port).floor_mod(3600) == to.port
    and (from.starboard + ways.starboard).floor_mod(3600) == to.starboard
}

// A step changes nothing that the pods are aimed for.
pub proof fn Track.stepping_keeps_the_aim(
  self,
  sent: Effort,
  request: Effort,
  targets: Pods<Angle>,
) {
  require sent.forward == request.forward
  claim binding.steady(request, @step(sent, targets).crossings)
    == binding.steady(request, @crossings)
}

// Nor does it change the way that they take, even as one enters its sector.
pub proof fn Track.stepping_keeps_the_ways(self, request: Effort, targets: Pods<Angle>) {
  require not Pod.port.forbids(targets.port), not Pod.starboard.forbids(targets.starboard)
  claim @step(request, targets).ways(targets) == shorten(@ways(targets))
  claim @step(request, targets).present == swivel(@present, @ways(targets))
}

// Twins that go to the same targets stay twins, though only one is asked for sideways force.
pub proof fn Track.stepping_keeps_twins(self, twin: Track, request: Effort, targets: Pods<Angle>) {
  claim if @without_sideways() == twin.without_sideways() {
    @step(request, targets).without_sideways()
      == twin.step(Effort { ..request, sideways: 0 }, targets).without_sideways()
  }
}

// The hand may wander by 20 kN in either force and 1,000 kN·m in the turn, upward from `least`.
pub spec fn is_in_band(request: Effort, least: Effort) -> Bool {
  0 <= request.forward - least.forward <= 20_000
    and 0 <= request.sideways - least.sideways <= 20_000
    and 0 <= request.turn - least.turn <= 1_000_000
}

// Either a pod has kept out of its sector so far, or it's bound by a crossing that was made in the
// band. Then the steps that it has spent there, and those that it still needs, come to 67 at most.
spec fn is_in_time(
  pod: Pod,
  steps: Int,
  present: Angle,
  crossing: Crossing?,
  least: Effort,
) -> Bool {
  if steps == 0 { return not pod.forbids(present) }
  made = crossing else return false
  left = if pod.forbids(present) { angle.distance(present, made.exit(pod)) } else { 0 }
  is_in_band(made.request, least) and 0 < 6 * steps <= 405 - left
}

pub spec fn Track.is_in_time(self, steps: Pods<Int>, least: Effort) -> Bool {
  is_in_time(:port, steps.port, @present.port, @crossings.port, least)
    and is_in_time(:starboard, steps.starboard, @present.starboard, @crossings.starboard, least)
}

pub proof fn Track.stepping_stays_in_time(
  self,
  request: Effort,
  targets: Pods<Angle>,
  steps: Pods<Int>,
  counted: Pods<Int>,
  least: Effort,
) {
  require not Pod.port.forbids(targets.port), not Pod.starboard.forbids(targets.starboard)
  require @is_in_time(steps, least), @present == targets or is_in_band(request, least)
  require counted.port
    == steps.port + if Pod.port.forbids(@step(request, targets).present.port) { 1 } else { 0 }
  require counted.starboard
    == steps.starboard
      + if Pod.starboard.forbids(@step(request, targets).present.starboard) { 1 } else { 0 }
  claim @step(request, targets).is_in_time(counted, least)
}
