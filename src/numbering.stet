// The numbers that one console has put on its commands. A number gets one chance: whether it's
// taken or refused, it's refused from then on.

// Without this limit, one wild number could use up all the rest. If that station had control, it
// could then neither steer nor hand over.
const max_jump = 1_000_000_000

const max_remembered = 100

pub type Numbering {
  pub readonly last: Int,
  // These were too far ahead when they came, and mustn't be taken once `last` has caught up.
  wild: List<Int>,
  // The lowest wild number that there was no room for. It stands for all those above it too.
  ceiling: Int?,
}
  claim @last >= 0 and @wild.size <= max_remembered

pub fn Numbering.new() -> Numbering { Numbering { last: 0, wild: [], ceiling: none } }

pub fn Numbering.is_spent(self, seq: Int) -> Bool {
  seq <= @last or @wild.has(seq) or (@ceiling is some(ceiling) and seq >= ceiling)
}

// Returns true if a command with this number may go on to the ship.
pub fn Numbering.spend(edit self, seq: Int) -> Bool {
  claim result == (not (old self).is_spent(seq) and seq - old @last <= 1_000_000_000)
  claim @last == if result { seq } else { old @last }
  claim @is_spent(seq)
  claim every other: Int {
    if (old self).is_spent(other) { @is_spent(other) }
  }

  // A console loses none of the numbers that it could have gone on with.
  claim every other: Int {
    if @last < other <= @last + 1_000_000_000 { @is_spent(other) == (old self).is_spent(other) }
  }

  if @is_spent(seq) { return false }
  if seq - @last > max_jump {
    if @wild.size < max_remembered { @wild.push(seq) } else { @ceiling = seq }
    return false
  }

  @last = seq
  true
}

test "a console can go on around a wild number" {
  var numbering = Numbering()
  expect not numbering.spend(1_000_000_001) and not numbering.spend(Int.max_value())
  expect numbering.spend(1_000_000_000)
  expect not numbering.spend(1_000_000_001)
  expect numbering.spend(1_000_000_002)
}

test "wild numbers stay refused when there are too many to list" {
  var numbering = Numbering()
  stride = each(1, -1)
  wild = List.filled_by(3 * max_remembered, i => 1_500_000_000 + stride * i)
  for seq in wild { expect not numbering.spend(seq) }
  expect numbering.spend(1) and numbering.spend(1_000_000_000)
  for seq in wild { expect not numbering.spend(seq) }
  expect numbering.spend(1_000_000_001)
}
