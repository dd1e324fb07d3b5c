// The person's own row, and which of its dancers the controls are for.
import ./cast { Lineup, Member }
import ./rules/waves { Seat }

const narrow_window = 700

var lineup = Lineup(if Window.size().0 < narrow_window { 3 } else { 5 })
var last_chosen: Seat = 0

pub live members = @lineup.members
pub live chosen_seat: Seat = min(@last_chosen, @members.size - 1)
pub live chosen = @members[@chosen_seat]

pub fn choose(seat: Seat) { @last_chosen = seat }

pub fn change(seat: Seat, make_change: fn(edit Member)) {
  var member = @members.get(seat) else return
  make_change(edit member)
  @lineup.replace(seat, member)
}

pub fn change_chosen(make_change: fn(edit Member)) { change(@chosen_seat, make_change) }

pub fn add() {
  @lineup.add()
  choose(@members.size - 1)
}

pub fn remove_last() { @lineup.remove_last() }
