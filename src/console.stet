// Who sent a datagram.
import ./control { Station }

// The instructor sets the conditions, and isn't a station, so can never have control.
pub type Sender = station(Station) | instructor

pub fn named(name: Str) -> Sender? {
  if name == "instructor" { :instructor } else { :station(try Station.from_name(name)) }
}
