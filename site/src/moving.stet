// Moves the chosen dancer along the row, and tells a screen reader where it has got to.
import ./choice
import ./roster
import ./rules/anatomy { Side }
import ./rules/waves { seat_count }

const ordinals: [Str; seat_count] = [
  "first", "second", "third", "fourth", "fifth", "sixth", "seventh",
]

const cardinals: [Str; seat_count] = ["one", "two", "three", "four", "five", "six", "seven"]

var notice: Text? = none
var times_moved = 0

pub fn can_move(side: Side) -> Bool {
  roster.lineup.seat_beside(roster.order.ids[choice.seat], side) is not none
}

pub fn move(side: Side) {
  if not can_move(side) { return }

  // Another tab may already have taken it to the end.
  id = roster.order.ids[choice.seat]
  done = roster.change_row((edit lineup) => lineup.move(id, side))
  if done.after != done.before { announce() }
}

action announce() {
  restart if running

  (place, size) = (ordinals[choice.seat], cardinals[roster.members.size - 1])
  @times_moved += 1
  @notice = "{choice.member.title()} is {place} of {size}."
  await sleep(10s)
  @notice = none
}

// The key has the notice read out again, even if its words are the same.
pub view MoveStatus() {
  <p id="move-status" class="sr-only" role="status">
    if @notice is some(notice) { <span key={@times_moved}>{notice}</span> }
  </p>
}
