// Suggests one trick at a time, and remembers those that have been done.
import storage
import ./motion/lot { Event, Lot }
import ./tricks { Trick }

live done = storage.slot("tricks", List<Trick>())
live to_do = Trick.all.filter(trick => not @done.value.has(trick))

var just_done: Trick? = none

// One reply can be two tricks, and it won't be given again.
pub fn watch(row: Lot, events: [Event]) {
  for trick in @to_do.filter(trick => tricks.is_performed(trick, row, events)) {
    @done.change(list => list.push(trick))
    praise(trick)
  }
}

action praise(trick: Trick) {
  queue if running

  @just_done = trick
  await sleep(4s)
  @just_done = none
}

pub view Hint() {
  <div class="coach" role="status">
    if @just_done is some(trick) {
      <p class="hint lesson" key={trick}>{trick.lesson}</p>
    } else if @to_do.first() is some(trick) {
      <p class="hint">
        <b>"{Trick.all.size - @to_do.size + 1}/{Trick.all.size}"</b> " {trick.hint}"
      </p>
    }
  </div>
}
