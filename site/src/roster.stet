// The person's own row, which the browser keeps, and which of its dancers the controls are for.
import storage
import widgets/toasts
import ./cast { Lineup, Member }
import ./rules/waves { Seat }

const narrow_window = 700

var first_lineup = Lineup(if Window.size().0 < narrow_window { 3 } else { 5 })
live saved = storage.slot("lineup", @first_lineup)

var last_chosen: Seat = 0

pub live members = @saved.value.members
pub live chosen_seat: Seat = min(@last_chosen, @members.size - 1)
pub live chosen = @members[@chosen_seat]

pub fn choose(seat: Seat) { @last_chosen = seat }

// A seat can be gone by now, since a finger may stay on a dancer that's been removed.
pub fn change(seat: Seat, make_change: fn(edit Member)) {
  var member = @members.get(seat) else return
  make_change(edit member)
  @saved.change(lineup => lineup.replace(seat, member))
}

pub fn change_chosen(make_change: fn(edit Member)) { change(@chosen_seat, make_change) }

pub fn add() {
  @saved.change(lineup => lineup.add())
  choose(@members.size - 1)
}

pub fn remove_last() { @saved.change(lineup => lineup.remove_last()) }

pub action start_over() {
  overlap if running

  before = @saved.value
  @saved.set(@first_lineup)
  if await toasts.show_with_button("The row is back as it began.", "Undo") { @saved.set(before) }
}
