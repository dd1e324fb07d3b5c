// The controls under the lot, which work on one dancer at a time.
import icons { Icon }
import widgets/tabs
import ./gauge { Gauge }
import ./roster
import ./rules/air { Percent }
import ./rules/anatomy { Side }
import ./rules/settings { Vent }
import ./rules/waves { seat_count }
import ./stage

pub view Deck() {
  <section class="deck" aria-label="Controls" style.accent-color={roster.chosen.color.swatch}>
    <div class="lineup">
      <tabs.Tabs
        id="dancers"
        aria-label="Dancers"
        items={List.filled_by(roster.members.size, seat => seat)}
        selected={roster.chosen_seat}
        on.select={roster.choose(value)}
      >
        view label(seat) {
          if roster.members.get(seat) is some(member) {
            <span class="dot" style.background-color={member.color.swatch}></span>
            {member.title()}
          }
        }
      </tabs.Tabs>
      <button
        class="ghost icon"
        aria-label="Add a dancer"
        data-tip="Add a dancer"
        disabled={roster.members.size == seat_count}
        on.click={roster.add()}
      >
        <Icon name={icons.plus}/>
      </button>
      <button
        class="ghost icon"
        aria-label="Remove the last dancer"
        data-tip="Remove the last dancer"
        disabled={roster.members.size == 1}
        on.click={roster.remove_last()}
      >
        <Icon name={icons.minus}/>
      </button>
      <Gauge/>
    </div>
    <tabs.Panel id="dancers" class="knobs"><Knobs/></tabs.Panel>
  </section>
}

view Knobs() {
  live settings = roster.chosen.settings

  <Dial
    label="Fan"
    amount={@settings.fan}
    reading={fan_reading(@settings.fan)}
    on.turn={roster.change_chosen((edit member) => member.settings.fan = value)}
  />
  <Dial
    label="Belt"
    amount={@settings.belt}
    reading={belt_reading(@settings.belt)}
    on.turn={roster.change_chosen((edit member) => member.settings.belt = value)}
  />
  <Choices label="Open vents">
    for vent in Vent.all {
      <button
        aria-pressed={@settings.open_vents.has(vent)}
        on.click={roster.change_chosen((edit member) => member.settings.toggle(vent))}
      >
        {vent.label}
      </button>
    }
  </Choices>
  <Choices label="Facing">
    for side in Side.all {
      <button
        aria-pressed={@settings.facing == side}
        on.click={roster.change_chosen((edit member) => member.settings.facing = side)}
      >
        if side == :left { "Left" } else { "Right" }
      </button>
    }
  </Choices>
  <button class="primary hello" disabled={@settings.fan == 0} on.click={stage.greet()}>
    <Icon name={icons.hand}/>"Wave hello"
  </button>
}

table fan_reading(fan: Percent) -> Text {
  0    => "Off"
  else => "{fan}%"
}

table belt_reading(belt: Percent) -> Text {
  0    => "Off"
  100  => "Pinched shut"
  else => "{belt}% tight"
}

view Dial(label: Str, amount: Percent, reading: Str, on.turn: Percent) {
  <label class="knob">
    <span>{label} <span class="reading">{reading}</span></span>
    <input
      type="range"
      aria-label={label}
      aria-valuetext={reading}
      min="0"
      max="100"
      value={amount}
      on.input={on.turn(value)}
    />
  </label>
}

view Choices(label: Str, children: view()) {
  <div class="knob" role="group" aria-label={label}>
    <span>{label}</span>
    <div class="segmented">children()</div>
  </div>
}
