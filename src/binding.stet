// When a pod is bound to a crossing of its forbidden sector, what it does then, and what frees it.
//
// A pod gives no thrust in its sector, and a trembling hand could send it in and call it back for
// ever. So one that sets out across is bound until the hand really moves. These rules are in the
// order that a pod meets them.
//
// Two of them carry a pod on through its sector. A bound pod always goes on, by its `Crossing`. One
// that's freed partway across has no `Crossing`, and `carry_free_pods_on` decides for it.
import ./aiming
import ./angle { Angle, degree }
import ./thrusters { Effort, Pod, Pods, Supply, sector_half_width }
import ./track { Track }

// A hand may wander by this much without meaning to.
pub const tremble = Effort { forward: 20_000, sideways: 20_000, turn: 1_000_000 }

// Which way a pod set out across its sector, and the request that sent it. A free pod has none.
pub data Crossing { is_clockwise: Bool, request: Effort }

pub const no_crossings = Pods<Crossing?> { port: none, starboard: none }

// What binds a pod

// A pod sets out across its sector when it enters it, or turns back inside it. One that was freed
// in there and only keeps going hasn't set out again, and so stays free.
fn new_crossing(
  pod: Pod,
  previous: Angle,
  present: Angle,
  next: Angle,
  request: Effort,
) -> Crossing? {
  is_clockwise = angle.offset(present, next) > 0
  is_carrying_on = pod.forbids(present) and is_clockwise == (angle.offset(previous, present) > 0)
  if is_carrying_on or not pod.forbids(next) { return none }
  Crossing { is_clockwise, request }
}

// The crossings once the pods have swiveled one step on, to `next`. A step never frees a pod, since
// a slow tremble would then send it back and forth.
pub fn after_step(track: Track, next: Pods<Angle>, request: Effort) -> Pods<Crossing?> {
  Track { previous, present, crossings } = track
  port = new_crossing(:port, previous.port, present.port, next.port, request)
  starboard =
    new_crossing(:starboard, previous.starboard, present.starboard, next.starboard, request)
  Pods { port: crossings.port else port, starboard: crossings.starboard else starboard }
}

// What a bound pod does

// The edge of the sector where the crossing ends.
pub fn Crossing.exit(self, pod: Pod) -> Angle {
  pod.sector_middle + if @is_clockwise { sector_half_width } else { -sector_half_width }
}

// How far it has to swivel, which is positive if it's clockwise. It carries on through its sector
// and then keeps out, going the long way around if it must, so that it's only in there once.
pub fn Crossing.way(self, pod: Pod, present: Angle, target: Angle) -> Int {
  // Both are measured clockwise from the sector's clockwise edge, so the sector itself comes last.
  edge = pod.sector_middle + sector_half_width
  way_around = angle.wrap(target - edge) - angle.wrap(present - edge)
  if pod.forbids(present) and @is_clockwise { way_around + 360 * degree } else { way_around }
}

// It's aimed as if it were already through, since that's the side of its sector that it will be on.
// A free pod keeps its place in `directions`.
pub fn carry_bound_pods_on(directions: Pods<Angle>, crossings: Pods<Crossing?>) -> Pods<Angle> {
  Pods {
    port: crossings.port?.exit(:port) else directions.port,
    starboard: crossings.starboard?.exit(:starboard) else directions.starboard,
  }
}

// The force points back across the sector, which it didn't when the pod set out.
fn calls_back(pod: Pod, crossing: Crossing?, forward: Int) -> Bool {
  made = crossing else return false
  ends_ahead = made.is_clockwise == (pod == :port)
  ends_ahead == (forward < 0) and forward.sign() != made.request.forward.sign()
}

// What to aim for. A forward force that would call a pod back is only a tremble, and isn't worth
// the long way around, so it's left out.
pub fn steady(request: Effort, crossings: Pods<Crossing?>) -> Effort {
  if calls_back(:port, crossings.port, request.forward)
      or calls_back(:starboard, crossings.starboard, request.forward) {
    Effort { ..request, forward: 0 }
  } else {
    request
  }
}

// What frees a pod

// The crossings once `request` and `supply` have replaced the standing ones.
pub fn after_change(
  track: Track,
  standing: Effort,
  standing_supply: Supply,
  request: Effort,
  supply: Supply,
) -> Pods<Crossing?> {
  claim {
    bound = freed_by_forward_or_turn(track.crossings, standing, request)
    freed = freed_by_sideways(bound, standing, request)
    is_clear = aiming.has_clear_way(request, Track { ..track, crossings: freed }, supply)
    if supply != standing_supply {
      result == no_crossings
    } else if request != standing and request.sideways != 0 and is_clear {
      result == freed
    } else {
      result == bound
    }
  }

  // A trip, a restore or a change in the power is no tremble.
  if supply != standing_supply { return no_crossings }

  // Nor is a larger move in the forward force or the turn, which has to be answered at once.
  bound = freed_by_forward_or_turn(track.crossings, standing, request)

  // A repeated request is no move. A needless trip or restore repeats it, and must change nothing.
  if request == standing { return bound }

  // A sideways move frees a pod too, but it must cost no turn beside the same request with no
  // sideways force. Unless the turn can be met all the way, the pods have to do just what they
  // would for that plainer request. So they stay bound then, and so do the plainer request's.
  if request.sideways == 0 { return bound }
  freed = freed_by_sideways(bound, standing, request)
  if freed != bound and aiming.can_set_out(request, Track { ..track, crossings: freed }, supply) {
    freed
  } else {
    bound
  }
}

fn freed_by_forward_or_turn(
  crossings: Pods<Crossing?>,
  standing: Effort,
  request: Effort,
) -> Pods<Crossing?> {
  free_where(crossings, made => {
    moved = made.hand_moved(standing, request)
    moved.forward > tremble.forward or moved.turn > tremble.turn
  })
}

fn freed_by_sideways(
  crossings: Pods<Crossing?>,
  standing: Effort,
  request: Effort,
) -> Pods<Crossing?> {
  free_where(crossings, made => made.hand_moved(standing, request).sideways > tremble.sideways)
}

// How far each figure has moved, whether it jumped from the standing request or crept from the one
// that bound the pod.
fn Crossing.hand_moved(self, standing: Effort, request: Effort) -> Effort {
  Effort {
    forward: further(request.forward, standing.forward, @request.forward),
    sideways: further(request.sideways, standing.sideways, @request.sideways),
    turn: further(request.turn, standing.turn, @request.turn),
  }
}

fn further(figure: Int, a: Int, b: Int) -> Int { max((figure - a).abs(), (figure - b).abs()) }

fn free_where(crossings: Pods<Crossing?>, is_freed: fn(Crossing) -> Bool) -> Pods<Crossing?> {
  Pods { port, starboard } = crossings
  Pods {
    port: if port is some(made) and is_freed(made) { none } else { port },
    starboard: if starboard is some(made) and is_freed(made) { none } else { starboard },
  }
}

// What a pod does if it's freed inside its sector

// To turn back would throw away the time that it has spent in there. So it's aimed as if it were
// already through, so long as `lean` is on the side of the sector that it's moving toward.
pub fn carry_free_pods_on(lean: Angle, track: Track) -> Pods<Angle> {
  claim never panics

  Pods {
    port: carry_free_pod_on(:port, lean, track.previous.port, track.present.port),
    starboard: carry_free_pod_on(
      :starboard, lean, track.previous.starboard, track.present.starboard,
    ),
  }
}

fn carry_free_pod_on(pod: Pod, lean: Angle, previous: Angle, present: Angle) -> Angle {
  middle = pod.sector_middle
  way = angle.offset(previous, present).sign()
  if pod.forbids(present) and way != 0 and way == angle.offset(middle, lean).sign() {
    middle + way * sector_half_width
  } else {
    present
  }
}
