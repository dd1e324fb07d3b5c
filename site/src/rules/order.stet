// Which dancer stands where. Names and colors can change, and two dancers can share both, so each
// also has an id, which goes with it when it's moved. That's the number of the regular that it
// would be after starting over.
import json { Json }
import ./waves { Seat, seat_count }

pub type Id = Int where 0 <= it < seat_count

// This has an id for every seat, even an empty one, and a newcomer takes one of those spare ids.
pub type Order { pub readonly ids: [Id; seat_count] }
  claim every id: Id { @ids.has(id) }
  claim every later in 0..seat_count {
    every earlier in 0..later { @ids[earlier] != @ids[later] }
  }

pub Order is Json

pub const first_order = Order { ids: [0, 1, 2, 3, 4, 5, 6] }

pub fn Order.seat_of(self, id: Id) -> Seat {
  claim @ids[result] == id

  @ids.find(id) else panic("every id has a seat")
}

pub fn Order.swap(edit self, a: Seat, b: Seat) { @ids.swap(a, b) }

// How many seats, from the left, it takes to put the first `filled` in the `next` order by swaps.
pub fn Order.seats_to_rearrange(self, next: Order, filled: Int) -> Int {
  require 0 <= filled <= seat_count
  claim filled <= result <= seat_count
  claim every seat in 0..result { @seat_of(next.ids[seat]) < result }

  var seats = filled
  while next.ids[..seats].any(id => @seat_of(id) >= seats) { seats += 1 }
  seats
}

test "empty seats are rearranged only as far as a filled one needs them to be" {
  (ids, seats): ([Id; seat_count], Int) = each(
    ([0, 1, 2, 3, 4, 5, 6], 2),
    ([1, 0, 6, 5, 4, 3, 2], 2),
    ([0, 2, 1, 3, 4, 6, 5], 3),
    ([0, 3, 4, 1, 2, 6, 5], 5),
  )
  expect first_order.seats_to_rearrange(Order { ids }, 2) == seats
}
