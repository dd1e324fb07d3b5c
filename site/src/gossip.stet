// What the dancers say to each other, and the count of their misunderstandings.
import ./cast { Member }
import ./motion/lot { Reply }
import ./rules/waves { Seat, after_swap }

pub const remark_seconds = 2.0

// A dancer who never meant to wave takes this long to notice that it's been answered.
const double_take_seconds = 0.7

const hellos = ["Hi", "Hey", "Oh, hello", "Yoo-hoo", "Howdy"]
const excuses = ["Who, me?", "I was stretching…", "Do I know you?", "That was the wind."]

// A speech bubble. `to` is whose wave it answers.
pub data Remark {
  seat: Seat,
  words: Text,
  starts_at: F64,
  to: Seat? = none,
  is_excuse: Bool = false,
}

pub type Gossip {
  remarks: List<Remark> = [],
  pub readonly replies: Int = 0,
  pub readonly mistakes: Int = 0,
  pub readonly headline: Text? = none,
}
  claim 0 <= @mistakes <= @replies

pub fn Gossip.new() -> Gossip { Gossip {} }

pub fn Gossip.hear(edit self, reply: Reply, members: [Member], now: F64) {
  claim @replies == old @replies + 1
  claim @mistakes == old @mistakes + (if reply.cause == :greeting { 0 } else { 1 })

  (speaker, waver) = (members[reply.from].title(), members[reply.to].title())
  hello = if @is_puzzled(reply.from, now) {
    "Er… hi, {waver}?"
  } else {
    "{hellos[@replies % hellos.size]}, {waver}!"
  }

  @say(Remark { seat: reply.from, words: hello, starts_at: now, to: reply.to })

  @replies += 1
  if reply.cause == :greeting { return }

  words = if reply.cause == :held { "That wasn't me!" } else { excuses[@mistakes % excuses.size] }
  @say(Remark { seat: reply.to, words, starts_at: now + double_take_seconds, is_excuse: true })
  @mistakes += 1
  @headline = if reply.cause == :held {
    "{speaker} waved back at {waver}, but that was your doing."
  } else {
    "{speaker} waved back at {waver}, who was only flailing."
  }
}

// Whether a dancer is still wondering why it was waved at.
fn Gossip.is_puzzled(self, seat: Seat, now: F64) -> Bool {
  @remarks.any(
    remark => remark.seat == seat and remark.is_excuse and now < remark.starts_at + remark_seconds
  )
}

// A dancer has one bubble at a time.
pub fn Gossip.say(edit self, take remark: Remark) {
  @remarks.retain(other => other.seat != remark.seat)
  @remarks.push(remark)
}

// Two dancers have changed places, and what's said by them or to them goes along.
pub fn Gossip.swap(edit self, a: Seat, b: Seat) {
  for edit remark in @remarks {
    remark.seat = after_swap(remark.seat, a, b)
    remark.to = remark.to.map(seat => after_swap(seat, a, b))
  }
}

// The bubbles to show now, leaving out any that involve a dancer who has gone.
pub fn Gossip.showing(self, now: F64, seats: Int) -> List<Remark> {
  @remarks.filter(remark => {
    0.0 <= now - remark.starts_at < remark_seconds and max(remark.seat, remark.to else 0) < seats
  })
}
