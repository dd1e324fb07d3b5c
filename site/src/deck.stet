// The controls under the lot, which work on one dancer at a time.
import browser
import icons { Icon }
import widgets/tabs
import ./choice
import ./gauge { Gauge }
import ./moving { MoveStatus }
import ./rig_bar { RigBar }
import ./roster
import ./rules/air { Percent }
import ./rules/anatomy { Side }
import ./rules/settings { Vent }
import ./rules/waves { seat_count }
import ./stage
import ./undo
import ./wardrobe { Wardrobe }

pub view Deck() {
  var is_dressing = false

  task keep_chosen_tab_in_view {
    restart on choice.times_chosen, roster.members, roster.order

    loop {
      await next_draw()
      scroll_to_chosen_tab()
      await Window.wait_for(["resize"])
    }
  }

  // A tab belongs to its seat, so the focus would otherwise stay behind on another dancer's.
  task keep_focus_on_moved_dancer {
    restart on roster.order

    if document.query_selector(".lineup [role=tab]:focus") is none { return }
    await next_draw()
    chosen = document.query_selector(".lineup [aria-selected=true]") else return
    chosen.as<HTMLElement>()?.focus(prevent_scroll: true)
  }

  <section class="deck" aria-label="Controls">
    <div class="lineup">
      <tabs.Tabs
        id="dancers"
        aria-label="Dancers"
        items={List.filled_by(roster.members.size, seat => seat)}
        selected={choice.seat}
        on.select={choice.choose(value)}
      >
        view label(seat) {
          if roster.members.get(seat) is some(member) {
            <span class="dot" style.background-color={member.color.swatch}></span>
            {member.title()}
          }
        }
      </tabs.Tabs>
      <RowButton
        label="Add a dancer"
        is_disabled={roster.members.size == seat_count}
        on.use={choice.add_newcomer()}
      >
        <Icon name={icons.plus}/>
      </RowButton>
      <RowButton
        label="Remove the last dancer"
        is_disabled={roster.members.size == 1}
        on.use={undo.remove_last()}
      >
        <Icon name={icons.minus}/>
      </RowButton>
      <RowButton label="Name and color" on.use={@is_dressing = true}>
        <Icon name={icons.pencil}/>
      </RowButton>
      <RowButton label="Start over" on.use={undo.start_over()}>
        <Icon name={icons.rotate_ccw}/>
      </RowButton>
      for side in Side.all { <MoveButton side={side}/> }
      <Gauge/>
    </div>
    <tabs.Panel id="dancers" class="knobs"><Knobs/><RigBar/></tabs.Panel>
    <MoveStatus/>
    if @is_dressing { <Wardrobe on.close={@is_dressing = false}/> }
  </section>
}

// Only the tabs scroll. Window.scroll_into_view would move the page too, and the lot with it, under
// the finger that has just chosen a dancer.
fn scroll_to_chosen_tab() {
  strip = document.query_selector(".lineup [role=tablist]") else return
  chosen = strip.query_selector("[aria-selected=true]") else return
  (outer, inner) = (strip.get_bounding_client_rect(), chosen.get_bounding_client_rect())
  strip.scroll_left += min(max(inner.right - outer.right, 0.0), inner.left - outer.left)
}

view RowButton(label: Str, is_disabled: Bool = false, children: view(), on.use) {
  <button
    class="ghost icon"
    aria-label={label}
    data-tip={label}
    disabled={is_disabled}
    on.click={on.use()}
  >
    children()
  </button>
}

// A button that's really disabled would lose the focus as its dancer reached the end of the row.
view MoveButton(side: Side) {
  label = "Move the dancer {side.name}"

  <button
    class="icon mover mover-{side.name}"
    aria-label={label}
    data-tip={label}
    aria-disabled={not moving.can_move(side)}
    on.click={moving.move(side)}
  >
    <small>"Move"</small>
    <Icon name={if side == :left { icons.move_left } else { icons.move_right }}/>
  </button>
}

view Knobs() {
  live settings = choice.member.settings

  // On a phone, the Move buttons stand at the start of this.
  <div class="movers-and-fan">
    <Dial
      kind="fan"
      label="Fan"
      amount={@settings.fan}
      reading={fan_reading(@settings.fan)}
      on.turn={choice.change((edit member) => member.settings.fan = value)}
    />
  </div>
  <Dial
    kind="belt"
    label="Belt"
    amount={@settings.belt}
    reading={belt_reading(@settings.belt)}
    on.turn={choice.change((edit member) => member.settings.belt = value)}
  />
  <Choices kind="vents" label="Open vents">
    for vent in Vent.all {
      <button
        aria-pressed={@settings.open_vents.has(vent)}
        on.click={choice.change((edit member) => member.settings.toggle(vent))}
      >
        {vent.label}
      </button>
    }
  </Choices>
  <Choices kind="facing" label="Facing">
    for side in Side.all {
      <button
        aria-pressed={@settings.facing == side}
        on.click={choice.change((edit member) => member.settings.facing = side)}
      >
        if side == :left { "Left" } else { "Right" }
      </button>
    }
  </Choices>
  <button class="primary hello" disabled={@settings.fan == 0} on.click={stage.greet()}>
    if stage.is_hello_waiting {
      <Icon name={icons.hourglass}/>"Hello waiting"
    } else {
      <Icon name={icons.hand}/>"Wave hello"
    }
  </button>

  // The button needn't have the focus, and a screen reader may not say that its name has changed.
  <p class="sr-only" role="status">
    if stage.is_hello_waiting { "{choice.member.title()} has a hello waiting." }
  </p>
}

table fan_reading(fan: Percent) -> Text {
  0    => "Off"
  else => "{fan}%"
}

table belt_reading(belt: Percent) -> Text {
  0    => "Off"
  100  => "Pinched shut"
  else => "{belt}% tight"
}

view Dial(kind: Literal, label: Str, amount: Percent, reading: Str, on.turn: Percent) {
  <label class="knob {kind}">
    <span>{label} <span class="reading">{reading}</span></span>
    <input
      type="range"
      aria-label={label}
      aria-valuetext={reading}
      min="0"
      max="100"
      value={amount}
      on.input={on.turn(value)}
    />
  </label>
}

view Choices(kind: Literal, label: Str, children: view()) {
  <div class="knob {kind}" role="group" aria-label={label}>
    <span>{label}</span>
    <div class="segmented">children()</div>
  </div>
}
