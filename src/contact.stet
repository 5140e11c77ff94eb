// Moves the hull beside a quay, which stops any corner that reaches its face. Units are SI.
import ./hull { Corner, Hull, Velocity }
import ./quay { Berth }
import ./thrusters { Effort }

// A corner that's this near the face is touching it.
const touching_gap = 0.001

// Anything slower is a rounding error, as when the ship runs along the face.
const least_closing = 1.0e-9

data Contact { corner: Corner, closing: F64 }

// The hull after a step, and the fastest that a corner was closing as it met the face, or zero.
pub data Passage { hull: Hull, touch: F64 }

// How much the closing of one corner is slowed by each newton second of push at another.
fn response(berth: Berth, body: Hull, slowed: Corner, pushed: Corner) -> F64 {
  var at_rest = Hull { heading: body.heading }
  at_rest.push(pushed, berth.inward(), -1.0)
  -berth.approach(at_rest, slowed).closing
}

// Pushes at both corners so that both stop. Returns false, and does nothing, if that needs a pull.
fn stop_both(berth: Berth, edit body: Hull, a: Contact, b: Contact) -> Bool {
  own_a = response(berth, body, a.corner, a.corner)
  own_b = response(berth, body, b.corner, b.corner)
  mutual = response(berth, body, a.corner, b.corner)
  determinant = own_a * own_b - mutual * mutual
  push_a = (a.closing * own_b - b.closing * mutual) / determinant
  push_b = (b.closing * own_a - a.closing * mutual) / determinant
  if push_a < 0.0 or push_b < 0.0 { return false }
  body.push(a.corner, berth.inward(), -push_a)
  body.push(b.corner, berth.inward(), -push_b)
  true
}

// Stops every corner that's touching from closing, and returns the fastest that one was.
fn stop_at_face(berth: Berth, edit body: Hull) -> F64 {
  // No three corners are in line, so at most two can touch.
  contacts = Corner.all.filter_map(corner => {
    quay.Approach { gap, closing } = berth.approach(body, corner)
    if gap <= touching_gap { Contact { corner, closing } } else { none }
  })

  closers = contacts.filter(contact => contact.closing > least_closing)
  fastest = closers.max_by(contact => contact.closing) else return 0.0
  if contacts is [a, b] and stop_both(berth, edit body, a, b) { return fastest.closing }

  // The corner whose stop takes the most energy bears it all, and any other one then opens.
  Contact { corner, closing } = closers.max_by(contact => {
    contact.closing.powi(2) / response(berth, body, contact.corner, contact.corner)
  }) else panic("a corner is closing")

  body.push(corner, berth.inward(), -closing / response(berth, body, corner, corner))
  fastest.closing
}

// How long the hull can coast before another corner reaches the face. A turn only curves a near
// corner's path away from the face, so this may be early, but is never late.
fn seconds_to_face(berth: Berth, body: Hull) -> F64 {
  var soonest = F64.infinity()
  for corner in Corner.all {
    quay.Approach { gap, closing } = berth.approach(body, corner)
    if gap > touching_gap and closing > 0.0 { soonest = min(soonest, gap / closing) }
  }

  soonest
}

// A placing may leave a corner a little beyond the face, and rounding could add to that.
fn put_back_on_face(berth: Berth, edit body: Hull) {
  for corner in Corner.all {
    gap = berth.approach(body, corner).gap
    if gap < 0.0 {
      body.north += gap * berth.inward().north
      body.east += gap * berth.inward().east
    }
  }
}

// Away from the face, this is just `Hull.advance`.
pub fn advance(
  berth: Berth,
  take body: Hull,
  elapsed: Duration,
  thrust: Effort,
  wind: Velocity,
  current: Velocity,
) -> Passage {
  claim berth.keeps_out(result.hull)

  // The ship may have been placed on the face, with way on.
  var touch = stop_at_face(berth, edit body)

  // A corner that's already on the face only leans on it, which isn't a touch.
  var seconds_left = elapsed.float_seconds()
  body.accelerate(seconds_left, thrust, wind, current)
  _ = stop_at_face(berth, edit body)

  // The step is cut wherever a corner arrives, since that changes how fast the others close.
  while seconds_left > 0.0 {
    seconds = min(seconds_left, seconds_to_face(berth, body))
    body.coast(seconds)
    seconds_left -= seconds
    touch = max(touch, stop_at_face(berth, edit body))
  }

  put_back_on_face(berth, edit body)
  if not berth.keeps_out(body) { panic("the hull was put back on the face") }
  Passage { hull: body, touch }
}
