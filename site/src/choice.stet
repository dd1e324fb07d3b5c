// Which dancer the controls and the keys are for.
import ./cast { Member }
import ./roster
import ./rules/order { Id }
import ./rules/waves { Seat }

// The choice goes by id, so that it stays with its dancer however the row is rearranged.
var id: Id = roster.order.ids[0]

// When the chosen dancer leaves, the last in the row is chosen.
pub live seat: Seat = min(roster.order.seat_of(@id), roster.members.size - 1)
pub live member = roster.members[@seat]

// This goes up even when the same dancer is chosen again.
pub var times_chosen = 0

// Otherwise a dancer who has left would take the choice back on returning.
task forget_dancer_who_left {
  run while roster.order.seat_of(@id) >= roster.members.size

  @id = roster.order.ids[@seat]
}

pub fn choose(seat: Seat) {
  @id = roster.order.ids[seat]
  @times_chosen += 1
}

pub fn choose_next() { choose((@seat + 1) % roster.members.size) }

// Adds a dancer and chooses it, unless another tab has already filled the row.
pub fn add_newcomer() {
  done = roster.change_row((edit lineup) => lineup.add())
  if done.after.members.size > done.before.members.size { choose(roster.members.size - 1) }
}

pub fn change(make_change: pure fn(edit Member)) { roster.change(@seat, make_change) }
