// The person's own row, which the browser keeps, and which of its dancers the controls are for.
import storage
import widgets/toasts
import ./cast { Lineup, Member }
import ./rules/anatomy { Side }
import ./rules/order { Id }
import ./rules/rig { Rig }
import ./rules/waves { Seat, seat_count }

const narrow_window = 700
const row_is_back = "Your row is back."

const ordinals: [Str; seat_count] = [
  "first", "second", "third", "fourth", "fifth", "sixth", "seventh",
]

const cardinals: [Str; seat_count] = ["one", "two", "three", "four", "five", "six", "seven"]

var first_lineup = Lineup(if Window.size().0 < narrow_window { 3 } else { 5 })
live saved = storage.slot("lineup", @first_lineup)
pub live order = @saved.value.order

var last_chosen: Id = @order.ids[0]

// This goes up even when the same dancer is chosen again.
pub var times_chosen = 0

// What a screen reader is told of the latest move. It's told again even if the words are the same.
pub var move_notice: Text? = none
pub var times_moved = 0

pub live members = @saved.value.members
pub live chosen_seat: Seat = min(@order.seat_of(@last_chosen), @members.size - 1)
pub live chosen = @members[@chosen_seat]
live chosen_id = @order.ids[@chosen_seat]

// When the chosen dancer leaves, the choice passes to the last in the row, and stays with that one.
task keep_choice {
  restart on @chosen_id

  @last_chosen = @chosen_id
}

pub fn member(id: Id) -> Member { @saved.value.member(id) }

pub fn choose(seat: Seat) {
  @last_chosen = @order.ids[seat]
  @times_chosen += 1
}

// This is for the dancer that's shown in the seat, even if another tab has just moved it.
pub fn change(seat: Seat, make_change: pure fn(edit Member)) {
  id = @order.ids[seat]
  @saved.change(lineup => lineup.change(id, make_change))
}

pub fn change_chosen(make_change: pure fn(edit Member)) { change(@chosen_seat, make_change) }

pub fn add() {
  // Another tab may already have filled the row.
  had_room = @saved.change(lineup => {
    size = lineup.members.size
    lineup.add()
    size < seat_count
  })

  if had_room { choose(@members.size - 1) }
}

pub fn can_move(side: Side) -> Bool { @saved.value.seat_beside(@chosen_id, side) is not none }

pub fn move_chosen(side: Side) {
  id = @chosen_id
  if can_move(side) and @saved.change(lineup => lineup.move(id, side)) { announce_move() }
}

action announce_move() {
  restart if running

  @times_moved += 1
  @move_notice = "{@chosen.title()} is {ordinals[@chosen_seat]} of {cardinals[@members.size - 1]}."
  await sleep(10s)
  @move_notice = none
}

pub action remove_last() {
  overlap if running

  (before, after) = @saved.change(lineup => {
    before = copy lineup
    lineup.remove_last()
    (before, lineup)
  })

  // Another tab may already have cut the row down to one.
  gone = before.members.get(after.members.size) else return
  if await toasts.show_with_button("{gone.title()} has left the row.", "Undo") {
    replace_row(before, row_is_back, expected: after)
  }
}

// Takes off all of the chosen dancer's clips and strings.
pub action set_free() {
  overlap if running

  (id, name) = (@chosen_id, @chosen.title())
  (before, after) = @saved.change(lineup => {
    before = copy lineup
    lineup.change(id, (edit member) => member.settings.rig = Rig {})
    (before, lineup)
  })

  if before == after {
    toasts.show("{name} is already free.")
  } else if await toasts.show_with_button("{name} has been set free.", "Undo") {
    replace_row(before, row_is_back, expected: after)
  }
}

pub fn start_over() { replace_row(@first_lineup, "The row is back as it began.") }

// Any row that a person made is offered back when it goes, even if it's an Undo that takes it away.
// An Undo that finds the `expected` row takes nothing away.
action replace_row(next: Lineup, notice: Text, expected: Lineup? = none) {
  overlap if running

  gone = @saved.change(lineup => replace(edit lineup, next))
  if gone == next or gone == expected or gone == @first_lineup {
    toasts.show(notice)
  } else if await toasts.show_with_button(notice, "Undo") {
    replace_row(gone, row_is_back)
  }
}
