// The changes that take something out of the row, and the notices that offer it back.
import widgets/toasts
import ./cast { Lineup }
import ./choice
import ./roster
import ./rules/rig { Rig }

pub fn remove_last() {
  done = roster.change_row((edit lineup) => lineup.remove_last())

  // Another tab may already have cut the row down to one.
  gone = done.before.members.get(done.after.members.size) else return
  offer("{gone.title()} has left the row.", done.before, expected: done.after)
}

// Takes off all of the chosen dancer's clips and strings.
pub fn set_free() {
  (id, name) = (roster.order.ids[choice.seat], choice.member.title())
  done = roster.change_row((edit lineup) => {
    lineup.change(id, (edit member) => member.settings.rig = Rig {})
  })

  if done.before == done.after {
    toasts.show("{name} is already free.")
  } else {
    offer("{name} has been set free.", done.before, expected: done.after)
  }
}

pub fn start_over() {
  replace_row(roster.first_lineup, "The row is back as it began.")
}

// Any row that a person made is offered back when it goes, even if it's an Undo that takes it away.
fn replace_row(next: Lineup, notice: Str, expected: Lineup? = none) {
  gone = roster.change_row((edit lineup) => lineup = next).before
  if gone == next or gone == expected or gone == roster.first_lineup {
    toasts.show(notice)
  } else {
    offer(notice, gone)
  }
}

// Shows a notice whose Undo brings back the `earlier` row. If that finds the `expected` row, it
// takes no newer work away, and so offers nothing in turn.
action offer(notice: Text, earlier: Lineup, expected: Lineup? = none) {
  overlap if running

  if await toasts.show_with_button(notice, "Undo") {
    replace_row(earlier, "Your row is back.", expected: expected)
  }
}
