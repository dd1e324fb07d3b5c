fn names(lineup: Lineup) -> Text { lineup.members.map(member => member.title()).join(" ") }

test "a row has from one to seven dancers" {
  var lineup = Lineup(3)
  expect names(lineup) == "Gus Rita Otis"
  for _ in 0..10 { lineup.add() }
  expect names(lineup) == "Gus Rita Otis Mabel Dot Lou Vern"
  for _ in 0..10 { lineup.remove_last() }
  expect names(lineup) == "Gus"
}

test "a newcomer wears a color that's free, and a dancer with no name goes by its color" {
  var lineup = Lineup(1)
  lineup.change(0, (edit member) => member = Member {
    name: " ",
    color: :yellow,
    settings: Settings {},
  })

  lineup.add()
  expect names(lineup) == "Yellow Gus"
}

test "a dancer who changes color doesn't get a namesake" {
  var lineup = Lineup(5)
  lineup.change(0, (edit member) => member.color = :purple)
  lineup.add()
  expect names(lineup) == "Gus Rita Otis Mabel Dot Lou"
}

test "whatever the others are called and wear, there's a name and a color left for a newcomer" (
  others: [(u8, Color); 6],
) {
  var lineup = Lineup(6)
  for seat, (index, color) in others {
    name = regulars[index % 7].name
    lineup.change(seat, (edit member) => member = Member { name, color, settings: Settings {} })
  }

  lineup.add()
  newcomer = lineup.members[6]
  expect lineup.members.count(member => member.name == newcomer.name) == 1
  expect lineup.members.count(member => member.color == newcomer.color) == 1
}
