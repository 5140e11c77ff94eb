// Finds the lowest point of a cost that has a single valley, by golden-section search.

const golden_ratio = 0.618_033_988_749_895

// The searches are over newtons, and their answers are rounded to whole ones.
const precision = 0.05

pub data Span { low: F64, high: F64 }

fn lowest_on_line<C: Ordered + Plain>(span: Span, cost: fn(F64) -> C) -> F64 {
  var low = span.low, high = span.high
  var left = high - golden_ratio * (high - low), right = low + golden_ratio * (high - low)
  var left_cost = cost(left), right_cost = cost(right)
  while high - low > precision {
    if right_cost < left_cost {
      low = left
      left = right
      left_cost = right_cost
      right = low + golden_ratio * (high - low)
      right_cost = cost(right)
    } else {
      high = right
      right = left
      right_cost = left_cost
      left = high - golden_ratio * (high - low)
      left_cost = cost(left)
    }
  }

  if right_cost < left_cost { right } else { left }
}

// Returns the x and y with the least cost.
pub fn lowest<C: Ordered + Plain>(xs: Span, ys: Span, cost: fn(F64, F64) -> C) -> (F64, F64) {
  best_x = lowest_on_line(xs, x => cost(x, lowest_on_line(ys, y => cost(x, y))))
  (best_x, lowest_on_line(ys, y => cost(best_x, y)))
}

test "finds the bottom of a slanted valley, or the edge that's nearest to it" {
  (high, expected) = each((1000.0, 300.0), (100.0, 100.0), (0.0, 0.0))
  found = lowest(Span { low: 0.0, high }, Span { low: 0.0, high: 1000.0 }, (x, y) => {
    (y - 2.0 * x).abs() + (x - 300.0).abs()
  })

  expect (found.0 - expected).abs() < 0.5 and (found.1 - 2.0 * expected).abs() < 0.5
}
