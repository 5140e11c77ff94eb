// The thrusters as they run: the standing request, where the pods have got to, and what each gives.
part proofs/propulsion

import ./aiming
import ./allocation
import ./angle { Angle }
import ./binding
import ./limits { Limits }
import ./pointing
import ./thrusters { Effort, Pods, Supply, Thrusts, ahead }
import ./track { Track, is_in_band }

pub type Propulsion {
  pub readonly request: Effort,
  pub readonly supply: Supply,
  track: Track,
  pub readonly targets: Pods<Angle>,
  pub readonly thrusts: Thrusts,
}
  // No pod pushes while it points into its forbidden sector, or is left pointing there.
  claim if 2500 < @track.present.port < 2900 { @thrusts.pods.port == 0 }
  claim if 700 < @track.present.starboard < 1100 { @thrusts.pods.starboard == 0 }
  claim pointing.are_allowed(@targets)
  // A tripped thruster gives no push and draws no power, and the others share the bow's load.
  claim every i in 0..3 {
    if @supply.tripped[i] {
      @thrusts.bow[i] == 0 and thrusters.bow_thruster_power(@thrusts.bow[i]) == 0
    }
  }
  claim @supply.is_shared(@thrusts.bow)
  // The thrusters never draw more power than there is.
  claim @thrusts.power() <= @supply.power
  // At rest, they push ahead or astern by at most 20 kN more than was asked for in that direction.
  claim if @track.present == @targets {
    min(@request.forward, 0) - 20_000
      <= @thrusts.effort(@track.present).forward
      <= max(@request.forward, 0) + 20_000
  }
  // With all three tripped, there's a limit even while they swivel: those 20 kN, or 1 kN for each
  // 100 kN·m of the turn that was asked for.
  claim if @supply.tripped == [true, true, true] {
    unasked = max(20_000, @request.turn.abs() / 100)
    min(@request.forward, 0) - unasked
      <= @thrusts.effort(@track.present).forward
      <= max(@request.forward, 0) + unasked
  }
  // The thrusts are never out of date, so what `allocate` claims about the heading always holds.
  claim @thrusts == allocate(@request, @track.present, @targets, @supply)
  // Nor are the targets, so a console that repeats its request changes nothing.
  claim @targets == aiming.aim(@request, @track, @supply)
  // Both of those calls were really made, so proofs can use their claims.
  claim allocate(@request, @track.present, @targets, @supply) returns _
  claim aiming.aim(@request, @track, @supply) returns _
  // Each crossing that binds a pod was made within a tremble of the forward force and the turn.
  claim @track.is_bound_by(@request)
  // A pod never jumps.
  claim every method {
    angle.distance(old @track.present.port, @track.present.port) <= 6
      and angle.distance(old @track.present.starboard, @track.present.starboard) <= 6
  }

fn allocate(
  request: Effort,
  directions: Pods<Angle>,
  targets: Pods<Angle>,
  supply: Supply,
) -> Thrusts {
  allocation.allocate(request, directions, Limits.on_way(request, directions, targets, supply))
}

// The targets and the thrusts follow from these three, and are only worked out here.
fn answering(request: Effort, track: Track, supply: Supply) -> Propulsion {
  proved require track.is_bound_by(request)
  claim result.request == request and result.track == track and identical(result.supply, supply)

  targets = aiming.aim(request, track, supply)
  thrusts = allocate(request, track.present, targets, supply)
  prove allocation.is_safe(
    thrusts,
    track.present,
    Limits.on_way(request, track.present, targets, supply),
  )
  prove supply.is_shared(thrusts.bow)
  Propulsion { request, supply, track, targets, thrusts }
}

pub fn Propulsion.new() -> Propulsion {
  claim result.supply.tripped == [false, false, false]

  answering(Effort {}, Track(ahead, ahead), Supply(thrusters.full_power))
}

// The thrusts change at once, and the pods follow as time passes.
pub fn Propulsion.set(edit self, request: Effort, supply: Supply) {
  claim @request == request and identical(@supply, supply)
  claim @track.present == old @track.present and @track.previous == old @track.previous
  claim @track.crossings
    == binding.after_change(old @track, old @request, old @supply, request, supply)

  // However small its steps were, a move of over 20 kN sideways is answered as by free pods, unless
  // it's to zero or they would have to wait for the turn.
  claim if request != old @request and (old @track).is_left_behind_by(request) {
    free = Track(@track.previous, @track.present)
    @track == free or request.sideways == 0 or not aiming.has_clear_way(request, free, supply)
  }

  crossings = binding.after_change(@track, @request, @supply, request, supply)
  self = answering(request, Track { ..@track, crossings }, supply)
}

pub fn Propulsion.advance(edit self) {
  claim @request == old @request and identical(@supply, old @supply)
  claim @track == (old @track).step(@request, old @targets)

  if @is_at_rest() { return }
  self = answering(@request, @track.step(@request, @targets), @supply)
}

// Where the pods point now.
pub fn Propulsion.directions(self) -> Pods<Angle> { @track.present }

fn Propulsion.is_at_rest(self) -> Bool { @directions() == @targets }

pub fn Propulsion.delivered(self) -> Effort { @thrusts.effort(@directions()) }
