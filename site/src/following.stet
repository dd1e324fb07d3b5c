// Keeps the stage in step with the saved row, whoever has changed that.
import ./hands
import ./roster
import ./stage

// The order that the stage has now.
var order = roster.order

// A page runs a task like this before it draws, or hears another event. So other code can count on
// the stage, unless it has itself just changed the saved row.
task follow_roster {
  restart on roster.members, roster.order

  change_places()
  while stage.row.dancers.size > roster.members.size { stage.remove_last() }
  bring_on(roster.members.size)
  for seat, member in roster.members { stage.adjust(seat, member.settings) }
}

// Only dancers who are on the stage can change places. So one who's coming back to the middle of
// the row first comes on at the end, as does any who's away and stood between it and the row.
fn change_places() {
  seats = @order.seats_to_rearrange(roster.order, stage.row.dancers.size)
  bring_on(seats)
  for seat, id in roster.order.ids[..seats] {
    from = @order.seat_of(id)
    if from == seat { continue }
    hands.let_go_of(seat)
    hands.let_go_of(from)
    stage.swap(seat, from)
    @order.swap(seat, from)
  }

  // The other seats are empty, so a newcomer who takes its id from one of them moves nobody.
  @order = roster.order
}

// Fills the stage as far as this many seats.
fn bring_on(seats: Int) {
  for seat in stage.row.dancers.size..seats {
    stage.add(roster.lineup.member(@order.ids[seat]).settings)
  }
}
