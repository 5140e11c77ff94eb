// Who has control, and how it passes from one station to another.
import json
import server/scenarios { wait }
import ./helpers {
  SeqCounts, Seqs, accept, consoles, effort, holder, instruct, issue, joystick, last_seq, numbered,
  offer, power, race, result_of, send, status, steer, with_ship, withdraw,
}

with scenarios, Seqs = SeqCounts {}

fn offer_id(shown: json.Doc) -> Int { shown.at("control").at("offer").at("id").int() }

test "every console sees that the center station starts with control" {
  with_ship(() => {
    for console in consoles { expect holder(status(console)) == "center" }
  })
}

test "a wing sees an offer, accepts it, and has control" {
  with_ship(() => {
    expect result_of(issue("center", offer("port_wing"))) == "ok"
    expect offer_id(status("port_wing")) == 1
    expect holder(status()) == "center"
    expect result_of(issue("port_wing", accept(1))) == "ok"
    expect holder(status()) == "port_wing"
    expect result_of(issue("center", offer("center"))) == "not_in_control"
  })
}

test "control goes around the bridge, each time by the newest offer's id" {
  with_ship(() => {
    stations: List<Text> = ["center", "starboard_wing", "port_wing", "center"]
    for id in 1..=3 {
      (from, to) = (stations[id - 1], stations[id])
      expect offer_id(send(from, numbered(10 * id, offer(to)))) == id

      stale = send(to, numbered(10 * id + 1, accept(id - 1)))
      expect result_of(stale) == "no_such_offer" and holder(status()) == from
      expect last_seq(stale) == 10 * id + 1

      expect result_of(send(to, numbered(10 * id + 2, accept(id)))) == "ok"
      expect holder(status()) == to
    }
  })
}

test "a station that offers control to itself only uses up its seq, and its open offer stands" {
  with_ship(() => {
    _ = send("center", numbered(1, offer("port_wing")))
    refused = send("center", numbered(2, offer("center")))
    expect result_of(refused) == "already_in_control" and last_seq(refused) == 2
    expect offer_id(refused) == 1
    expect refused.at("control").at("offer").at("to").text() == "port_wing"
  })
}

test "an offer lapses as real time passes" {
  with_ship(() => {
    _ = issue("center", offer("port_wing"))
    wait(30s)
    expect result_of(issue("port_wing", accept(1))) == "no_such_offer"
  })
}

test "when a withdrawal races two acceptances, exactly one of them wins" {
  with_ship(() => {
    _ = send("center", numbered(1, offer("port_wing")))
    results = race([
      ("center", "center", numbered(2, withdraw)),
      ("port_wing", "port_wing", numbered(1, accept(1))),
      ("starboard_wing", "starboard_wing", numbered(1, accept(1))),
    ])

    if holder(status()) == "center" {
      expect results == ["ok", "no_such_offer", "no_such_offer"]
    } else {
      expect holder(status()) == "port_wing"
      expect results == ["not_in_control", "ok", "no_such_offer"]
    }
  })
}

test "a copy of a refused acceptance can't take control once there's an offer" {
  with_ship(() => {
    acceptance = numbered(5, accept(1))
    expect result_of(send("port_wing", acceptance)) == "no_such_offer"
    _ = issue("center", offer("port_wing"))
    expect result_of(send("port_wing", acceptance)) == "out_of_order"
    expect holder(status()) == "center" and last_seq(status("port_wing")) == 5
  })
}

test "only the joystick in control counts, and its request outlasts a handover" {
  with_ship(() => {
    _ = issue("center", offer("port_wing"))
    expect result_of(steer((200, 0, 0))) == "ok"
    expect result_of(issue("port_wing", joystick((900, 0, 0)))) == "not_in_control"
    _ = issue("port_wing", accept(1))
    expect result_of(steer((900, 0, 0))) == "not_in_control"
    expect effort(status(), "delivered") == (200, 0, 0)
    expect effort(issue("port_wing", joystick((50, 0, 0))), "delivered") == (50, 0, 0)
  })
}

test "the instructor can't steer, and a station can't set the conditions" {
  with_ship(() => {
    expect result_of(instruct(joystick((100, 0, 0)))) == "not_a_station"

    // The first is malformed, so its seq is still there for the second.
    expect result_of(send("center", numbered(1, offer("instructor")))) == "malformed"
    expect result_of(send("center", numbered(1, power(0)))) == "not_the_instructor"
  })
}
