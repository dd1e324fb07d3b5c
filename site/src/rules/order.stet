// Which dancer stands where. Names and colors can change, and two dancers can share both, so each
// also has an id, which goes with it when it's moved. That's the number of the regular that it
// would be after starting over.
import json { Json }
import ./waves { Seat, seat_count }

pub type Id = Int where 0 <= it < seat_count

// This has an id for every seat, even an empty one, and a newcomer takes one of those spare ids.
pub type Order { pub readonly ids: [Id; seat_count] }
  claim every id: Id { @ids.has(id) }
  claim every later in 0..seat_count {
    every earlier in 0..later { @ids[earlier] != @ids[later] }
  }

pub Order is Json

pub const first_order = Order { ids: [0, 1, 2, 3, 4, 5, 6] }

pub fn Order.seat_of(self, id: Id) -> Seat {
  claim @ids[result] == id

  @ids.find(id) else panic("every id has a seat")
}

pub fn Order.swap(edit self, a: Seat, b: Seat) { @ids.swap(a, b) }
