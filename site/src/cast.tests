fn names(lineup: Lineup) -> Text { lineup.members.map(member => member.title()).join(" ") }

test "a row has from one to seven dancers" {
  var lineup = Lineup(3)
  expect names(lineup) == "Gus Rita Otis"
  for _ in 0..10 { lineup.add() }
  expect names(lineup) == "Gus Rita Otis Mabel Dot Lou Vern"
  for _ in 0..10 { lineup.remove_last() }
  expect names(lineup) == "Gus"
}

test "a newcomer wears a color that's free, and a dancer with no name goes by its color" {
  var lineup = Lineup(1)
  lineup.change(0, (edit member) => member = Member {
    name: " ",
    color: :yellow,
    settings: Settings {},
  })

  lineup.add()
  expect names(lineup) == "Yellow Gus"
}

test "a dancer who changes color doesn't get a namesake" {
  var lineup = Lineup(5)
  lineup.change(0, (edit member) => member.color = :purple)
  lineup.add()
  expect names(lineup) == "Gus Rita Otis Mabel Dot Lou"
}

test "whatever the others are called and wear, there's a name and a color left for a newcomer" (
  others: [(u8, Color); 6],
) {
  var lineup = Lineup(6)
  for seat, (index, color) in others {
    name = regulars[index % 7].name
    lineup.change(seat, (edit member) => member = Member { name, color, settings: Settings {} })
  }

  lineup.add()
  newcomer = lineup.members[6]
  expect lineup.members.count(member => member.name == newcomer.name) == 1
  expect lineup.members.count(member => member.color == newcomer.color) == 1
}

test "a newcomer whose namesake has only been renamed stands in for the last regular who's away" {
  var lineup = Lineup(2)
  lineup.change(0, (edit member) => member.name = "Gustav")
  for _ in 0..2 { lineup.add() }
  expect names(lineup) == "Gustav Rita Gus Otis"
  expect lineup.order.ids[..4].map(id => regulars[id].name) == ["Gus", "Rita", "Vern", "Otis"]
}

test "a dancer moves a place at a time, as far as the end of the row" {
  var lineup = Lineup(3)
  expect not lineup.move(0, :left) and lineup == Lineup(3)
  expect lineup.move(0, :right) and names(lineup) == "Rita Gus Otis"
  expect lineup.move(0, :right) and names(lineup) == "Rita Otis Gus"
  expect not lineup.move(0, :right) and names(lineup) == "Rita Otis Gus"
  for _ in 0..2 { lineup.move(0, :left) }
  expect lineup == Lineup(3)
}

test "a dancer who's alone doesn't move, and nor does one who has gone" (id: Id, side: Side) {
  var lineup = Lineup(1)
  expect not lineup.move(id, side) and lineup == Lineup(1)
}

test "however they're moved, the row is a plain list's, and a change finds its own dancer" (
  moves: List<(Id, Side)>,
  renamed: Id,
) {
  var lineup = Lineup(7), expected = regulars
  for (id, side) in moves {
    lineup.move(id, side)
    from = expected.find(regulars[id]) else panic("everyone is in the list")
    mover = expected.remove(from)
    expected.insert(if side == :left { max(from - 1, 0) } else { min(from + 1, 6) }, mover)
  }

  expect lineup.members == expected
  expect json.try_decode<Lineup>(json.encode(lineup)) == lineup
  lineup.change(renamed, (edit member) => member.name = "Zed")
  for seat, member in lineup.members {
    expect (member.name == "Zed") == (expected[seat] == regulars[renamed])
  }
}

test "a row that was saved before dancers could move still opens" {
  text = `{"members":[{"name":"Al","color":"pink","settings":{}},`
    + `{"name":"Bo","color":"red","settings":{}}]}`
  var lineup = json.try_decode<Lineup>(text) else panic("it can't be read")
  expect lineup.move(0, :right) and names(lineup) == "Bo Al"
}

test "a saved order can't have one dancer twice" {
  text = json.encode(Lineup(2))
  expect json.try_decode<Lineup>(text.replace("[0,1,", "[1,0,")) is not none
  expect json.try_decode<Lineup>(text.replace("[0,1,", "[0,0,")) is none
}
