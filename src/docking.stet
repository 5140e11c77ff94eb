// Judges an attempt to dock, one step at a time. Units are SI.
import json { Json }
import ./hull { Hull, knot }
import ./quay { Berth }

const max_safe_touch = 0.15

// A ship is docked once it has kept within all of these for long enough.
const max_gap_cm = 50.0
const max_ahead_cm = 500.0
const max_speed = 0.1 * knot
const time_to_dock = 30s

pub type Verdict = under_way | docked | damaged
pub Verdict is Json

pub type Docking {
  pub readonly berth: Berth,
  pub readonly hardest_touch: F64,
  pub readonly verdict: Verdict,
  pub readonly elapsed: Duration,         // until the verdict first changed
  pub readonly alongside_for: Duration?,  // without a break, and none while it's not alongside
}
  claim @hardest_touch >= 0.0
  claim (@verdict == :damaged) == (@hardest_touch > 0.15)

// Distances are judged as the consoles show them.
fn centimeters(meters: F64) -> F64 { (meters * 100.0).round() }

pub fn is_alongside(berth: Berth, body: Hull) -> Bool {
  centimeters(berth.approach(body, berth.fore_shoulder()).gap) <= max_gap_cm
    and centimeters(berth.approach(body, berth.aft_shoulder()).gap) <= max_gap_cm
    and centimeters(berth.ahead(body)).abs() <= max_ahead_cm
    and body.velocity.north.hypot(body.velocity.east) <= max_speed
}

pub fn Docking.new(berth: Berth, placing: Hull) -> Docking {
  claim result.berth == berth and result.verdict == :under_way
  claim result.hardest_touch == 0.0 and result.elapsed == 0s
  claim result.alongside_for == if is_alongside(berth, placing) { 0s } else { none }

  Docking {
    berth,
    hardest_touch: 0.0,
    verdict: :under_way,
    elapsed: 0s,
    alongside_for: if is_alongside(berth, placing) { 0s } else { none },
  }
}

// Takes the hull at the end of a step, and the hardest touch within it.
pub fn Docking.judge(edit self, step: Duration, body: Hull, touch: F64) {
  claim @berth == old @berth

  // No touch is forgotten, and none is made up.
  claim identical(
    @hardest_touch,
    if touch > old @hardest_touch { touch } else { old @hardest_touch },
  )
  claim (@verdict == :damaged) == (old @verdict == :damaged or touch > 0.15)

  // Only a step that both begins and ends alongside counts toward docking, and any other resets it.
  claim (@alongside_for is not none) == is_alongside(@berth, body)
  claim if @alongside_for is some(time) {
    time == if old @alongside_for is some(earlier) { earlier + step } else { 0s }
  }

  claim if @verdict != :damaged {
    (@verdict == :docked)
      == (old @verdict == :docked or (@alongside_for is some(time) and time >= 30s))
  }

  claim @elapsed == if old @verdict == :under_way { old @elapsed + step } else { old @elapsed }

  if @verdict == :under_way { @elapsed += step }
  if touch > @hardest_touch { @hardest_touch = touch }
  @alongside_for = match @alongside_for {
    _ if not is_alongside(@berth, body) => none
    some(time) => time + step
    none => 0s
  }

  if @hardest_touch > max_safe_touch {
    @verdict = :damaged
  } else if @alongside_for is some(time) and time >= time_to_dock {
    @verdict = :docked
  }
}
