// The thrusters as they run: the standing request, where the pods have got to, and what each gives.
part proofs/propulsion

import ./aiming
import ./allocation
import ./angle { Angle }
import ./limits { Limits }
import ./thrusters { Effort, Pods, Supply, Thrusts }
import ./track { Crossing, Track, is_in_band, no_crossings }

pub type Propulsion {
  pub readonly request: Effort,
  pub readonly supply: Supply,
  pub readonly targets: Pods<Angle>,
  pub readonly directions: Pods<Angle>,
  previous: Pods<Angle>,  // the directions before the last swivel
  crossings: Pods<Crossing?>,
  pub readonly thrusts: Thrusts,
}
  // No pod pushes while it points into its forbidden sector, or is left pointing there.
  claim if 2500 < @directions.port < 2900 { @thrusts.pods.port == 0 }
  claim if 700 < @directions.starboard < 1100 { @thrusts.pods.starboard == 0 }
  claim aiming.are_allowed(@targets)
  // A tripped thruster gives no push and draws no power, and the others share the bow's load.
  claim every i in 0..3 {
    if @supply.tripped[i] {
      @thrusts.bow[i] == 0 and thrusters.bow_thruster_power(@thrusts.bow[i]) == 0
    }
  }
  claim @supply.is_shared(@thrusts.bow)
  // The thrusters never draw more power than there is.
  claim @thrusts.power() <= @supply.power
  // At rest, they push ahead or astern by at most 20 kN more than was asked for in that direction.
  claim if @directions == @targets {
    min(@request.forward, 0) - 20_000
      <= @thrusts.effort(@directions).forward
      <= max(@request.forward, 0) + 20_000
  }
  // With all three tripped, there's a limit even while they swivel: those 20 kN, or 1 kN for each
  // 100 kN·m of the turn that was asked for.
  claim if @supply.tripped == [true, true, true] {
    unasked = max(20_000, @request.turn.abs() / 100)
    min(@request.forward, 0) - unasked
      <= @thrusts.effort(@directions).forward
      <= max(@request.forward, 0) + unasked
  }
  // The thrusts are never out of date, so what `allocate` claims about the heading always holds.
  claim @thrusts == allocate(@request, @directions, @targets, @supply)
  // Nor are the targets, so a console that repeats its request changes nothing.
  claim @targets == aiming.aim(@request, Track(@previous, @directions, @crossings), @supply)
  // Both of those calls were really made, so proofs can use their claims.
  claim allocate(@request, @directions, @targets, @supply) returns _
  claim aiming.aim(@request, Track(@previous, @directions, @crossings), @supply) returns _
  // Each crossing that binds a pod was made within a tremble of the forward force and the turn.
  claim Track(@previous, @directions, @crossings).is_bound_by(@request)
  // A pod never jumps.
  claim every method {
    angle.distance(old @directions.port, @directions.port) <= 6
      and angle.distance(old @directions.starboard, @directions.starboard) <= 6
  }

fn allocate(
  request: Effort,
  directions: Pods<Angle>,
  targets: Pods<Angle>,
  supply: Supply,
) -> Thrusts {
  allocation.allocate(request, directions, Limits.on_way(request, directions, targets, supply))
}

pub fn Propulsion.new() -> Propulsion {
  claim result.supply.tripped == [false, false, false]

  request = Effort {}
  supply = Supply(thrusters.full_power)
  directions = Pods<Angle> { port: 0, starboard: 0 }
  targets = aiming.aim(request, Track(directions, directions), supply)
  thrusts = allocate(request, directions, targets, supply)
  Propulsion {
    request,
    supply,
    targets,
    directions,
    previous: directions,
    crossings: no_crossings,
    thrusts,
  }
}

fn Propulsion.track(self) -> Track { Track(@previous, @directions, @crossings) }

// The thrusts change at once, and the pods follow as time passes.
pub fn Propulsion.set(edit self, request: Effort, supply: Supply) {
  claim @request == request and identical(@supply, supply) and @directions == old @directions
  claim @previous == old @previous
  claim @crossings
    == if supply == old @supply {
      aiming.crossings_for(request, old @request, (old self).track(), supply)
    } else {
      no_crossings
    }

  claim @targets == aiming.aim(request, Track(@previous, @directions, @crossings), supply)

  // However small its steps were, a move of over 20 kN sideways is answered as by free pods, unless
  // it's to zero or they would have to wait for the turn.
  claim if request != old @request and (old self).track().is_left_behind_by(request) {
    free = Track(@previous, @directions)
    @track() == free or request.sideways == 0 or not aiming.has_clear_way(request, free, supply)
  }

  // A trip or a change in the power is no tremble.
  @crossings = if supply == @supply {
    aiming.crossings_for(request, @request, @track(), supply)
  } else {
    no_crossings
  }

  @request = request
  @supply = supply
  @targets = aiming.aim(request, Track(@previous, @directions, @crossings), supply)
  @thrusts = allocate(request, @directions, @targets, supply)
  prove allocation.is_safe(
    @thrusts,
    @directions,
    Limits.on_way(request, @directions, @targets, supply),
  )
}

pub fn Propulsion.advance(edit self) {
  claim @request == old @request and identical(@supply, old @supply)
  claim @track() == (old self).track().step(@request, old @targets)

  if @directions == @targets { return }
  next = @track().step(@request, @targets)
  (@previous, @directions, @crossings) = (next.previous, next.present, next.crossings)
  @targets = aiming.aim(@request, Track(@previous, @directions, @crossings), @supply)
  @thrusts = allocate(@request, @directions, @targets, @supply)
  prove allocation.is_safe(
    @thrusts,
    @directions,
    Limits.on_way(@request, @directions, @targets, @supply),
  )
  prove @supply.is_shared(@thrusts.bow)
}

pub fn Propulsion.delivered(self) -> Effort { @thrusts.effort(@directions) }
