// The ship as the network sees it. Datagrams can be repeated and reordered, so each console numbers
// its commands, and only one that's newer than all of its others reaches the ship.
import ./console { Sender }
import ./refusal { Refusal }
import ./ship { Command, Ship }

// Without this limit, one wild number could use up all the rest. If that station had control, it
// could then neither steer nor hand over.
const max_jump = 1_000_000_000

pub type Session { pub readonly ship: Ship, last_seqs: Map<Sender, Int> }
  // A number that has been used stays used.
  claim every method {
    every sender: Sender { @last_seq(sender) >= (old self).last_seq(sender) }
  }

pub fn Session.new() -> Session { Session { ship: Ship(), last_seqs: Map() } }

pub fn Session.last_seq(self, sender: Sender) -> Int { @last_seqs.get(sender) else 0 }

pub fn Session.receive(edit self, sender: Sender, seq: Int, command: Command) fails Refusal {
  // A repeated or overtaken command changes nothing.
  claim if seq <= (old self).last_seq(sender) { fails and identical(self, old self) }

  // Even a refused command uses up its number, so a copy of it can't succeed later.
  claim if 0 < seq - (old self).last_seq(sender) <= max_jump { @last_seq(sender) == seq }

  last = @last_seq(sender)
  if seq <= last or seq - last > max_jump { fail :out_of_order }
  @last_seqs[sender] = seq
  @ship.obey(sender, command)
}

pub fn Session.advance(edit self) { @ship.advance() }
