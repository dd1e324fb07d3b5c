// The person's own row, which the browser keeps, and shares between its tabs.
import storage
import ./cast { Lineup, Member }
import ./rules/waves { Seat }

const narrow_window = 700

// This is the row of a first visit, and of "Start over". It doesn't follow the window.
pub var first_lineup = Lineup(if Window.size().0 < narrow_window { 3 } else { 5 })

live saved = storage.slot("lineup", @first_lineup)
pub live lineup = @saved.value
pub live members = @lineup.members
pub live order = @lineup.order

// A change is made to the row as it's saved, so `before` may be newer than the one that was shown.
pub data Edit { before: Lineup, after: Lineup }

pub fn change_row(make_change: pure fn(edit Lineup)) -> Edit {
  @saved.change(row => {
    before = copy row
    make_change(edit row)
    Edit { before, after: row }
  })
}

// This is for the dancer that's shown in the seat, even if another tab has just moved it.
pub fn change(seat: Seat, make_change: pure fn(edit Member)) {
  id = @order.ids[seat]
  @saved.change(row => row.change(id, make_change))
}
