// Writes the reply to a datagram. Every reply has the ship's whole state, so a console that misses
// one loses nothing.
import json { Json }
import ./control { Control, Station }
import ./refusal { Refusal }
import ./session { Session }

pub type Outcome = ok | refused(Refusal) | malformed(detail: Text)

data Reply is Json {
  result: Text,
  detail: Text?,
  last_seq: Int,
  time_ms: Int,
  control: ControlReport,
}

data ControlReport { holder: Station, offer: OfferReport? }
data OfferReport { id: Int, to: Station, expires_in_ms: Int }

fn report_control(control: Control) -> ControlReport {
  ControlReport {
    holder: control.holder,
    offer: control.offer.map(offer => {
      OfferReport { id: offer.id, to: offer.to, expires_in_ms: offer.time_left.ms() }
    }),
  }
}

pub fn write(session: Session, recipient: Station, outcome: Outcome) -> Text {
  ship = session.ship
  reply = Reply {
    result: match outcome {
      :ok => "ok"
      :refused(refusal) => refusal.name
      :malformed(_) => "malformed"
    },
    detail: if outcome is :malformed(detail) { detail } else { none },
    last_seq: session.last_seq(recipient),
    time_ms: ship.elapsed.ms(),
    control: report_control(ship.control),
  }

  json.encode(reply) + "\n"
}
