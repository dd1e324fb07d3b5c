// The keyboard's shortcuts.
import widgets/shortcuts { Command }
import ./roster
import ./rules/settings { Vent }
import ./sound
import ./stage
import ./viewing

const fan_step = 10

pub type Action =
  | next
  | wave
  | turn
  | pinch
  | fan(change: Int)
  | vent(Vent)
  | air
  | slow
  | pause
  | sound
  | help

pub const commands: List<Command<Action>> = [
  Command { id: :next, label: "Choose the next dancer", keys: "n" },
  Command { id: :wave, label: "Wave hello", keys: "w" },
  Command { id: :turn, label: "Turn round", keys: "t" },
  Command { id: :pinch, label: "Pinch or loosen the belt", keys: "b" },
  Command { id: :fan(fan_step), label: "Fan up", keys: "f" },
  Command { id: :fan(-fan_step), label: "Fan down", keys: "d" },
  Command { id: :vent(:knee), label: "Knee vent", keys: "1" },
  Command { id: :vent(:belly), label: "Belly vent", keys: "2" },
  Command { id: :vent(:chest), label: "Chest vent", keys: "3" },
  Command { id: :air, label: "Show the air", keys: "a" },
  Command { id: :slow, label: "Slow motion", keys: "s" },
  Command { id: :pause, label: "Pause", keys: "p" },
  Command { id: :sound, label: "Sound", keys: "m" },
  Command { id: :help, label: "How to play", keys: "?" },
]

var listener = shortcuts.Listener()

pub fn press(event: KeyEvent) {
  chosen = @listener.press(event, commands) else return

  // A key that's held down keeps turning the fan, but doesn't keep flipping a switch.
  if event.repeat and chosen is not :fan(_) { return }
  match chosen {
    :next => roster.choose((roster.chosen_seat + 1) % roster.members.size)
    :wave => stage.greet()
    :turn => roster.change_chosen((edit member) => member.settings.turn_round())
    :pinch => roster.change_chosen((edit member) => member.settings.toggle_belt())
    :fan(change) => roster.change_chosen((edit member) => member.settings.turn_fan(change))
    :vent(vent) => roster.change_chosen((edit member) => member.settings.toggle(vent))
    :air => viewing.toggle_air()
    :slow => viewing.toggle_slow()
    :pause => viewing.toggle_pause()
    :sound => sound.toggle()
    :help => viewing.toggle_help()
  }
}
