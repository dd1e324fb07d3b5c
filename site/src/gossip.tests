import ./cast { regulars }

fn words_at(gossip: Gossip, now: F64, seats: Int = 5) -> List<Text> {
  gossip.showing(now, seats).map(remark => "{regulars[remark.seat].name}: {remark.words}")
}

test "a flail gets a hello, then a puzzled answer, and counts as a mistake" {
  var gossip = Gossip()
  gossip.hear(Reply { from: 1, to: 0, cause: :flailing }, regulars, 10.0)
  expect words_at(gossip, 10.1) == ["Rita: Hi, Gus!"]
  expect words_at(gossip, 11.0) == ["Rita: Hi, Gus!", "Gus: Who, me?"]
  expect words_at(gossip, 13.0).is_empty()
  expect gossip.headline == "Rita waved back at Gus, who was only flailing."
  expect (gossip.replies, gossip.mistakes) == (1, 1)
}

test "answering a real greeting is no mistake" {
  var gossip = Gossip()
  gossip.hear(Reply { from: 1, to: 0, cause: :greeting }, regulars, 0.0)
  expect words_at(gossip, 1.0) == ["Rita: Hi, Gus!"]
  expect (gossip.replies, gossip.mistakes) == (1, 0) and gossip.headline is none
}

test "a flailer who's been greeted waves back doubtfully" {
  var gossip = Gossip()
  gossip.hear(Reply { from: 1, to: 0, cause: :flailing }, regulars, 0.0)
  gossip.hear(Reply { from: 0, to: 1, cause: :greeting }, regulars, 1.0)
  expect words_at(gossip, 1.5) == ["Rita: Hi, Gus!", "Gus: Er… hi, Rita?"]
}

test "an arm that a person holds up gets the blame" {
  var gossip = Gossip()
  gossip.hear(Reply { from: 2, to: 3, cause: :held }, regulars, 0.0)
  expect words_at(gossip, 1.0) == ["Otis: Hi, Mabel!", "Mabel: That wasn't me!"]
  expect gossip.headline == "Otis waved back at Mabel, but that was your doing."
}

test "bubbles from and to a dancer go when it does" {
  var gossip = Gossip()
  gossip.hear(Reply { from: 2, to: 3, cause: :flailing }, regulars, 0.0)
  expect words_at(gossip, 1.0, seats: 3).is_empty()
}

test "a bubble goes with its speaker, even one that's yet to show, and still answers the same wave" {
  var gossip = Gossip()
  gossip.hear(Reply { from: 1, to: 0, cause: :flailing }, regulars, 0.0)
  for (a, b, expected) in [(0, 1, (0, 1)), (2, 1, (0, 2))] {
    gossip.swap(a, b)
    [hello, excuse] = gossip.showing(1.0, 3) else panic("there aren't two bubbles")
    expect (hello.words, hello.seat, hello.to) == ("Hi, Gus!", expected.0, some(expected.1))
    expect (excuse.words, excuse.seat) == ("Who, me?", expected.1)
  }
}
