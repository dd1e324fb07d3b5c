// Who is in the row: each dancer's name, color and settings.
import json { Json }
import ./rules/anatomy { Side }
import ./rules/order { Id, Order, first_order }
import ./rules/rig { Rig }
import ./rules/settings { Settings }
import ./rules/waves { Seat, seat_count }

pub table Color | label: Str | swatch: Literal | light: Literal | dark: Literal | trim: Literal {
  red           | "Red"      | "#f0453a"       | "#ff8a76"      | "#b5241f"     | "#ffd93b"
  yellow        | "Yellow"   | "#ffc820"       | "#ffe98a"      | "#d18f00"     | "#f0453a"
  blue          | "Blue"     | "#2f7df6"       | "#7db4ff"      | "#1a4fb4"     | "#ffffff"
  green         | "Green"    | "#2fc15a"       | "#8aeb9a"      | "#15843b"     | "#fff27a"
  pink          | "Pink"     | "#ff62ab"       | "#ffa9d2"      | "#c92f7b"     | "#7ef0ff"
  orange        | "Orange"   | "#ff8a1f"       | "#ffbf73"      | "#c75a00"     | "#3d5afe"
  purple        | "Purple"   | "#9257f0"       | "#c3a1ff"      | "#6130b5"     | "#b9ff5c"
}

pub data Member { name: Text, color: Color, settings: Settings }
pub Member is Json

// What to call a dancer, even while its name is blank.
pub fn Member.title(self) -> Text {
  if @name.is_blank() { @color.label } else { @name.trim() }
}

pub const regulars: List<Member> = [
  Member { name: "Gus", color: :red, settings: Settings { fan: 60, facing: :right } },
  Member { name: "Rita", color: :yellow, settings: Settings { fan: 70, facing: :left } },
  Member { name: "Otis", color: :blue, settings: Settings { fan: 55, facing: :left } },
  Member { name: "Mabel", color: :green, settings: Settings { fan: 75, facing: :right } },
  Member { name: "Dot", color: :pink, settings: Settings { fan: 65, facing: :left } },
  Member { name: "Lou", color: :orange, settings: Settings { fan: 60, facing: :right } },
  Member { name: "Vern", color: :purple, settings: Settings { fan: 70, facing: :left } },
]

pub type Lineup { pub readonly members: List<Member>, pub readonly order: Order = first_order }
  claim 1 <= @members.size <= seat_count
  claim every method except [add, move] { @order == old @order }

pub Lineup is Json

pub fn Lineup.new(count: Int) -> Lineup {
  var lineup = Lineup { members: [regulars[0]] }
  for _ in 1..count { lineup.add() }
  lineup
}

// Brings on the first regular whose name is free, in a color that's free, unless the row is full.
pub fn Lineup.add(edit self) {
  claim @members.size == min(old @members.size + 1, seat_count)

  // A newcomer has no clips or strings, and the others keep theirs.
  claim every seat, member in @members {
    member.settings.rig
      == (if seat < old @members.size { old @members[seat].settings.rig } else { Rig {} })
  }

  // A newcomer can't be mistaken for anyone who was already there.
  claim every seat in old @members.size..@members.size {
    every member in old @members {
      member.title() != @members[seat].title() and member.color != @members[seat].color
    }
  }

  // The others keep their ids, and a regular who has been away comes back with its own.
  claim every seat in 0..old @members.size { @order.ids[seat] == old @order.ids[seat] }
  claim every seat in old @members.size..@members.size {
    every id: Id {
      if @members[seat].name == regulars[id].name and old @order.seat_of(id) >= seat {
        @order.ids[seat] == id
      }
    }
  }

  seat = Seat.of(@members.size) else return
  namesake = @first_free_name()
  regular = regulars[namesake]
  @order.swap(seat, @order.seat_of(@free_id(namesake)))
  @members.push(Member { ..regular, color: @free_color(regular.color) })
}

// The first regular whose name nobody in the row has.
fn Lineup.first_free_name(self) -> Id {
  regulars.find_where(regular => @members.all(member => member.title() != regular.title()))
    else panic("there are as many names as seats")
}

// The `wanted` regular may still be in the row under another name. Then it's the last who isn't.
fn Lineup.free_id(self, wanted: Id) -> Id {
  spare_ids = @order.ids[@members.size..]
  if spare_ids.has(wanted) { wanted } else { spare_ids.max() else panic("a seat is free") }
}

fn Lineup.free_color(self, wanted: Color) -> Color {
  if not @is_worn(wanted) { return wanted }
  Color.all.first_where(color => not @is_worn(color))
    else panic("there are as many colors as seats")
}

fn Lineup.is_worn(self, color: Color) -> Bool { @members.any(member => member.color == color) }

// The dancer who has this id. One who's away is the regular that it began as.
pub fn Lineup.member(self, id: Id) -> Member { @members.get(@order.seat_of(id)) else regulars[id] }

// The last dancer stays, so that there's always someone to play with.
pub fn Lineup.remove_last(edit self) {
  if @members.size > 1 { _ = @members.pop() }
}

// The seat on one side of a dancer, unless that's past the end of the row or the dancer has gone.
pub fn Lineup.seat_beside(self, id: Id, side: Side) -> Seat? {
  seat = @order.seat_of(id)
  other = try Seat.of(if side == :left { seat - 1 } else { seat + 1 })
  if max(seat, other) < @members.size { other } else { none }
}

// Has a dancer change places with the one beside it. Returns false if there's nobody there.
pub fn Lineup.move(edit self, id: Id, side: Side) -> ignorable Bool {
  spec from = old @order.seat_of(id)
  spec to = if side == :left { from - 1 } else { from + 1 }
  claim result == (from < @members.size and 0 <= to < @members.size)
  claim if not result { identical(self, old self) }

  // The two change places, and nobody else does.
  claim if result {
    every seat in 0..seat_count {
      @order.ids[seat]
        == old @order.ids[if seat == from { to } else if seat == to { from } else { seat }]
    }
  }

  // Nobody is lost or doubled, and each keeps its own name, color, settings, clips and strings.
  claim is_permutation(@members, old @members)
  claim every other: Id {
    identical(@members.get(@order.seat_of(other)), old @members.get(@order.seat_of(other)))
  }

  (seat, other) = (@order.seat_of(id), @seat_beside(id, side) else return false)
  @members.swap(seat, other)
  @order.swap(seat, other)
  true
}

// A dancer can be gone by now, since a finger may stay on one that's been removed.
pub fn Lineup.change(edit self, id: Id, make_change: pure fn(edit Member)) {
  seat = @order.seat_of(id)
  if seat < @members.size { make_change(edit @members[seat]) }
}
