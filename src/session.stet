// The ship as the network sees it. Datagrams can be repeated and reordered, so each console numbers
// its commands, and only one that's newer than all of its others reaches the ship.
import ./console { Sender }
import ./numbering { Numbering }
import ./refusal { Refusal }
import ./ship { Command, Ship }

pub type Session { pub readonly ship: Ship, numberings: Map<Sender, Numbering> }
  // A number that has been used stays used.
  claim every method {
    every sender: Sender { @last_seq(sender) >= (old self).last_seq(sender) }
  }
  claim every method {
    every sender: Sender {
      every seq: Int {
        if (old self).is_spent(sender, seq) { @is_spent(sender, seq) }
      }
    }
  }

pub fn Session.new() -> Session { Session { ship: Ship(), numberings: Map() } }

pub fn Session.last_seq(self, sender: Sender) -> Int { @numberings.get(sender)?.last else 0 }

fn Session.is_spent(self, sender: Sender, seq: Int) -> Bool {
  if @numberings.get(sender) is some(numbers) { numbers.is_spent(seq) } else { seq <= 0 }
}

spec fn Session.is_next(self, sender: Sender, seq: Int) -> Bool {
  0 < seq - @last_seq(sender) <= 1_000_000_000 and not @is_spent(sender, seq)
}

// These two are for claims, which can't call a method that edits.
fn after_command(take ship: Ship, sender: Sender, command: Command) -> Ship {
  ship.obey(sender, command) catch _ {}
  ship
}

fn after_step(take ship: Ship) -> Ship {
  ship.advance()
  ship
}

pub fn Session.receive(edit self, sender: Sender, seq: Int, command: Command) fails Refusal {
  // A repeated or overtaken command changes nothing.
  claim if seq <= (old self).last_seq(sender) or (old self).is_spent(sender, seq) {
    fails and identical(self, old self)
  }

  // Even a refused command uses up its number, so a copy of it can't succeed later.
  claim @is_spent(sender, seq)
  claim if (old self).is_next(sender, seq) { @last_seq(sender) == seq }

  // A command that's in order reaches the ship as it was sent, and no other does.
  claim succeeds == ((old self).is_next(sender, seq) and (old @ship).allows(sender, command))
  claim identical(
    @ship,
    if (old self).is_next(sender, seq) {
      after_command(old @ship, sender, command)
    } else {
      old @ship
    },
  )

  // No console can use up another's numbers.
  claim every other: Sender {
    other == sender or @numberings.get(other) == (old @numberings).get(other)
  }

  if @is_spent(sender, seq) { fail :out_of_order }
  edit numbers = @numberings.get_or_insert(sender, Numbering())
  if not numbers.spend(seq) { fail :out_of_order }
  @ship.obey(sender, command)
}

pub fn Session.advance(edit self) {
  claim identical(@ship, after_step(old @ship)) and identical(@numberings, old @numberings)

  @ship.advance()
}
