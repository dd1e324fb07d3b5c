// The keyboard's shortcuts.
import browser
import widgets/shortcuts { Command }
import ./choice
import ./moving
import ./rules/anatomy { Side }
import ./rules/settings { Vent }
import ./sound
import ./stage
import ./tools { Direction, Tool }
import ./undo
import ./viewing

const fan_step = 10

pub type Action =
  | next
  | move_dancer(Side)
  | wave
  | turn
  | pinch
  | fan(change: Int)
  | vent(Vent)
  | tool(Tool)
  | place(change: Int)
  | switch
  | move_string(Direction)
  | set_free
  | air
  | slow
  | pause
  | sound
  | help

pub const commands: List<Command<Action>> = [
  Command { id: :next, label: "Choose the next dancer", keys: "n" },
  Command { id: :move_dancer(:left), label: "Move the dancer left", keys: "q" },
  Command { id: :move_dancer(:right), label: "Move the dancer right", keys: "e" },
  Command { id: :wave, label: "Wave hello", keys: "w" },
  Command { id: :turn, label: "Turn round", keys: "t" },
  Command { id: :pinch, label: "Pinch or loosen the belt", keys: "b" },
  Command { id: :fan(fan_step), label: "Fan up", keys: "f" },
  Command { id: :fan(-fan_step), label: "Fan down", keys: "d" },
  Command { id: :vent(:knee), label: "Knee vent", keys: "1" },
  Command { id: :vent(:belly), label: "Belly vent", keys: "2" },
  Command { id: :vent(:chest), label: "Chest vent", keys: "3" },
  Command { id: :tool(:hand), label: "Hand", keys: "h" },
  Command { id: :tool(:clip), label: "Clip", keys: "c" },
  Command { id: :tool(:string), label: "String", keys: "r" },
  Command { id: :place(-1), label: "Previous place", keys: "j" },
  Command { id: :place(1), label: "Next place", keys: "k" },
  Command { id: :switch, label: "Clip, unclip, tie or cut", keys: "x" },
  Command { id: :move_string(:left), label: Direction.left.label, keys: "left" },
  Command { id: :move_string(:right), label: Direction.right.label, keys: "right" },
  Command { id: :move_string(:up), label: Direction.up.label, keys: "up" },
  Command { id: :move_string(:down), label: Direction.down.label, keys: "down" },
  Command { id: :set_free, label: "Set free", keys: "u" },
  Command { id: :air, label: "Show the air", keys: "a" },
  Command { id: :slow, label: "Slow motion", keys: "s" },
  Command { id: :pause, label: "Pause", keys: "p" },
  Command { id: :sound, label: "Sound", keys: "m" },
  Command { id: :help, label: "How to play", keys: "?" },
]

var listener = shortcuts.Listener()

pub fn press(event: KeyEvent) {
  // The tabs and the sliders keep their arrow keys, and so does the page unless String is chosen.
  has_arrows =
    tools.tool == :string and document.query_selector("input:focus, [role=tab]:focus") is none
  chosen = @listener.press(
    event,
    commands.filter(command => has_arrows or command.id is not :move_string(_)),
  ) else return

  // A key that's held down keeps turning the fan or moving along, but doesn't keep flipping a
  // switch.
  if event.repeat and chosen is not :fan(_) | :place(_) | :move_string(_) | :move_dancer(_) {
    return
  }

  match chosen {
    :next => choice.choose_next()
    :move_dancer(side) => moving.move(side)
    :wave => stage.greet()
    :turn => choice.change((edit member) => member.settings.turn_round())
    :pinch => choice.change((edit member) => member.settings.toggle_belt())
    :fan(change) => choice.change((edit member) => member.settings.turn_fan(change))
    :vent(vent) => choice.change((edit member) => member.settings.toggle(vent))
    :tool(tool) => tools.choose(tool)
    :place(change) => tools.step_place(change)
    :switch => tools.switch()
    :move_string(direction) => tools.move_string(direction)
    :set_free => undo.set_free()
    :air => viewing.toggle_air()
    :slow => viewing.toggle_slow()
    :pause => viewing.toggle_pause()
    :sound => sound.toggle()
    :help => viewing.toggle_help()
  }

  // This takes the focus off any slider or tab, so that the arrows that come next move the string.
  if tools.tool != :hand and chosen is :tool(_) | :place(_) | :switch { Window.focus("rig-switch") }
}
