// The way that the pods take to their targets, a step at a time. A free pod takes the shorter way,
// and binding.stet has the rules for one that's bound.
part proofs/track

import ./angle { Angle }
import ./binding { Crossing, no_crossings }
import ./thrusters { Effort, Pod, Pods }

// In tenths of a degree for each step of 100 ms, so half a turn takes 30 seconds.
const swivel_per_step = 6

// Where the pods point, where they did before their last step, and the crossings that still bind.
pub data Track { previous: Pods<Angle>, present: Pods<Angle>, crossings: Pods<Crossing?> }

pub fn Track.new(
  previous: Pods<Angle>,
  present: Pods<Angle>,
  crossings: Pods<Crossing?> = no_crossings,
) -> Track {
  Track { previous, present, crossings }
}

// How far a pod has to swivel, which is positive if it's clockwise.
fn way(pod: Pod, present: Angle, crossing: Crossing?, target: Angle) -> Int {
  crossing?.way(pod, present, target) else angle.offset(present, target)
}

pub fn Track.ways(self, targets: Pods<Angle>) -> Pods<Int> {
  claim leads_to(@present, result, targets)

  Pods {
    port: way(:port, @present.port, @crossings.port, targets.port),
    starboard: way(:starboard, @present.starboard, @crossings.starboard, targets.starboard),
  }
}

fn stride(way: Int) -> Int { way.clamp(-swivel_per_step, swivel_per_step) }

// Where the pods point one step along these ways.
pub fn swivel(from: Pods<Angle>, ways: Pods<Int>) -> Pods<Angle> {
  Pods {
    port: angle.wrap(from.port + stride(ways.port)),
    starboard: angle.wrap(from.starboard + stride(ways.starboard)),
  }
}

// What's left of these ways after that step.
pub fn shorten(ways: Pods<Int>) -> Pods<Int> {
  Pods { port: ways.port - stride(ways.port), starboard: ways.starboard - stride(ways.starboard) }
}

// The track one step later.
pub fn Track.step(self, request: Effort, targets: Pods<Angle>) -> Track {
  claim if @is_bound_by(request) { result.is_bound_by(request) }

  if @present == targets { return self }
  next = swivel(@present, @ways(targets))
  Track(@present, next, binding.after_step(self, next, request))
}
