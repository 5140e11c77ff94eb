// A trembling hand doesn't keep a pod in its sector, and one that really moves is answered at once.
import json
import server/scenarios { wait }
import ./helpers {
  Axes, SeqCounts, Seqs, delivered_after, effort, instruct, is_met, is_turn_met, position, power,
  status, steer, trip_first, with_ship,
}

with scenarios, Seqs = SeqCounts {}

// Changes between two requests every half second for a minute, and returns ten replies a second.
fn tremble(first: Axes, second: Axes) -> List<json.Doc> {
  var replies = List<json.Doc>()
  for i in 0..600 {
    request = if i / 5 % 2 == 0 { first } else { second }
    shown = steer(request)
    expect effort(shown, "requested") == request
    replies.push(shown)
    wait(100ms)
  }

  replies
}

// The most replies in which one pod was in its sector.
fn count_in_sector(replies: [json.Doc]) -> Int {
  max(count_pod_in_sector(replies, 3), count_pod_in_sector(replies, 4))
}

fn count_pod_in_sector(replies: [json.Doc], index: Int) -> Int {
  replies.count(shown => {
    shown.at("thrusters").item(index).at("state").text() == "in_forbidden_sector"
  })
}

fn is_met_but_for_a_tremble(shown: json.Doc) -> Bool {
  (forward, sideways, turn) = effort(shown, "unmet")
  forward.abs() <= 20 and sideways == 0 and turn == 0
}

// Walks for 30 seconds, and then reverses the walk by `stride` kN every 100 ms. Returns ten replies
// a second, for 30 seconds from the first stride.
fn reverse_walk(walk: Axes, stride: Int) -> List<json.Doc> {
  _ = steer(walk)
  wait(30s)
  var replies = List<json.Doc>(), sideways = walk.1
  for _ in 0..300 {
    if sideways == -walk.1 {
      replies.push(status())
    } else {
      sideways -= stride * walk.1.sign()
      replies.push(steer((walk.0, sideways, walk.2)))
    }

    wait(100ms)
  }

  replies
}

test "a hand that trembles about zero sends no pod into its sector" {
  with_ship(() => {
    _ = steer((0, 1200, 0))
    wait(30s)
    replies = tremble((-10, 1200, 0), (10, 1200, 0))
    expect count_in_sector(replies) == 0
    expect replies[300..].all(shown => is_met_but_for_a_tremble(shown))
  })
}

test "a hand that trembles as it trims astern doesn't keep a pod stopped" {
  (sideways, lower, higher) = each((1200, -60, -40), (-600, -35, -15))
  with_ship(() => {
    _ = steer((0, sideways, 0))
    wait(30s)
    replies = tremble((lower, sideways, 0), (higher, sideways, 0))
    expect count_in_sector(replies) <= 100
    expect replies[300..].all(shown => is_met_but_for_a_tremble(shown))
  })
}

test "a tremble doesn't keep a pod stopped in a gentle walk" {
  trips = each(0, 2)
  with_ship(() => {
    _ = trip_first(trips)
    _ = steer((0, 300, 0))
    wait(30s)
    replies = tremble((-20, 300, 0), (0, 300, 0))
    expect count_in_sector(replies) <= 100
    expect replies[300..].all(shown => is_met_but_for_a_tremble(shown))
  })
}

test "a tremble in both forces doesn't keep a pod stopped" {
  with_ship(() => {
    _ = steer((0, 300, 0))
    wait(30s)
    expect count_in_sector(tremble((-20, 290, 0), (0, 310, 0))) <= 100
  })
}

test "a tremble doesn't keep a pod stopped in a gentle turn" {
  (trips, sideways, turn, met_from) = each((0, 0, -10_000, 0), (3, 600, -5000, 300))
  with_ship(() => {
    _ = trip_first(trips)
    _ = steer((0, sideways, turn))
    wait(30s)
    replies = tremble((-10, sideways, turn), (10, sideways, turn))
    expect count_in_sector(replies) <= 100
    expect replies[met_from..].all(shown => is_turn_met(shown))
  })
}

test "after trips, a tremble in a hard turn neither keeps a pod stopped nor loses the turn" {
  (trips, lower, higher) = each((2, 227_000, 228_000), (3, 191_000, 192_000), (3, 191_607, 191_608))
  with_ship(() => {
    _ = steer((-300, 0, 0))
    wait(31s)
    _ = trip_first(trips)
    _ = steer((0, 0, lower))
    wait(25s)
    replies = tremble((0, 0, higher), (0, 0, lower))
    expect count_in_sector(replies) <= 100
    expect replies[300..].all(shown => is_turn_met(shown))
  })
}

test "with all three tripped, a turn that trembles about the center doesn't drive the ship ahead" {
  with_ship(() => {
    _ = trip_first(3)
    replies = tremble((0, 0, 1000), (0, 0, -1000))
    expect replies.all(shown => effort(shown, "delivered").0.abs() <= 20)

    last = status()
    expect position(last, "north_m").hypot(position(last, "east_m")) <= 1.0
  })
}

test "on 1 kW, a pod that's bound astern of its sector still gives 95% of the hardest turn" {
  (trips, least_turn) = each((3, 393), (2, 410))
  with_ship(() => {
    _ = trip_first(trips)
    _ = instruct(power(1))
    _ = steer((-10, 0, 100))
    wait(40s)
    _ = steer((0, 0, 520))
    wait(40s)
    expect effort(status(), "delivered").2 >= least_turn
  })
}

test "a steady trim astern in a sideways walk is met in full" {
  request = (each(-40, -60, -300), 1200, 0)
  expect delivered_after([(0, 1200, 0), request]) == request
}

test "a walk that's eased across is checked without delay, and keeps its turn all the while" {
  (trips, walk, stride, met_from) = each(
    (0, (-5, 600, 0), 20, 180),
    (0, (-5, 300, 0), 15, 160),
    (0, (-5, -300, 0), 15, 160),
    (2, (-5, 300, 0), 15, 160),
    (2, (-5, -300, 0), 15, 160),
    (0, (-5, 300, 5000), 15, 160),
  )

  with_ship(() => {
    _ = trip_first(trips)
    replies = reverse_walk(walk, stride)
    expect replies.all(shown => effort(shown, "delivered").2 == walk.2)
    expect replies[met_from..].all(shown => is_met(shown))
  })
}

test "a walk that's reversed in one jump is met in 13 seconds" {
  with_ship(() => {
    expect reverse_walk((-5, 300, 0), 600)[130..].all(shown => is_met(shown))
  })
}
