// The controls for clips and strings.
import icons { Icon }
import ./choice
import ./keys
import ./rig_words
import ./rules/rig { Place }
import ./tools { Direction, Tool }
import ./undo

pub view RigBar() {
  <div class="rig-bar">
    <div class="segmented tools" role="group" aria-label="Tool">
      for tool in Tool.all {
        <button aria-pressed={tools.tool == tool} on.click={tools.choose(tool)}>
          <Icon name={icon_of(tool)}/>{tool.label}
        </button>
      }
    </div>
    <div class="workplace" role="group" aria-label="Clips and strings">
      if tools.place is some(place) { <PlaceControls place={place}/> }
      <p id="rig-status" role="status">
        if tools.place is some(place) {
          {rig_words.describe_place(choice.member.title(), choice.member.settings, place)}
        } else {
          {rig_words.describe_rig(choice.member.title(), choice.member.settings.rig)}
        }
      </p>
      <button class="set-free" on.click={undo.set_free()}>"Set free"</button>
    </div>
  </div>
}

table icon_of(tool: Tool) -> icons.Drawing {
  :hand   => icons.hand_grab
  :clip   => icons.paperclip
  :string => icons.spline
}

view PlaceControls(place: Place) {
  <select
    aria-label="Place"
    value={place}
    on.change={tools.choose_place(value)}
    on.keydown={press_in_list(event)}
  >
    for other in tools.places {
      <option value={other.name}>{rig_words.entry(choice.member.settings, other)}</option>
    }
  </select>
  <button id="rig-switch" aria-describedby="rig-status" on.click={tools.switch()}>
    {switch_label(tools.tool, tools.is_on)}
  </button>
  if tools.tool == :string {
    <div class="moves">
      for direction in Direction.all {
        <button
          class="ghost icon"
          aria-label={direction.label}
          data-tip={direction.label}
          disabled={not tools.is_on}
          on.click={tools.move_string(direction)}
        >
          <Icon name={arrow_of(direction)}/>
        </button>
      }
    </div>
  }
}

// A list keeps the letters, to find a place by its name. No name begins with one of these.
fn press_in_list(event: KeyEvent) {
  if event.key is "j" | "k" | "x" { keys.press(KeyEvent { ..event, in_text_field: false }) }
}

table switch_label(tool: Tool, is_on: Bool) -> Str {
  :string | false => "Tie"
  :string | true  => "Cut"
  _       | false => "Put on"
  _       | true  => "Take off"
}

table arrow_of(direction: Direction) -> icons.Drawing {
  :left  => icons.arrow_left
  :up    => icons.arrow_up
  :down  => icons.arrow_down
  :right => icons.arrow_right
}
