// Hand, Clip and String: which of them is chosen, and the place that it works on.
import ./choice
import ./motion/tether
import ./motion/vector { Vector }
import ./roster
import ./rules/rig { End, Place, Spot }
import ./rules/waves { Seat }
import ./stage

// How far a button or a key moves a string.
const step_length = 20.0

pub table Tool | label: Str {
  hand         | "Hand"
  clip         | "Clip"
  string       | "String"
}

pub table Direction | label: Str              | x: F64 | y: F64 {
  left              | "Move the string left"  | -1.0   | 0.0
  up                | "Move the string up"    | 0.0    | -1.0
  down              | "Move the string down"  | 0.0    | 1.0
  right             | "Move the string right" | 1.0    | 0.0
}

pub var tool = Tool.hand

// Clip and String each keep their own place.
var joint = Place.waist
var end = End.head

pub live place: Place? = match @tool {
  :hand => none
  :clip => @joint
  :string => @end.place
}

pub live places: List<Place> = match @tool {
  :hand => []
  :clip => Place.all
  :string => End.all.map(other => other.place)
}

// Whether the chosen dancer has this tool's clip or string at the place.
pub live is_on = match @tool {
  :hand => false
  :clip => choice.member.settings.rig.clips.has(@joint)
  :string => choice.member.settings.rig.string(@end) is not none
}

pub fn choose(next: Tool) { @tool = next }

pub fn choose_place(next: Place) {
  if @tool == :clip { @joint = next }
  if @tool == :string and rig.end_at(next) is some(found) { @end = found }
}

// Goes along the list of places, and round from one end to the other.
pub fn step_place(change: Int) {
  index = @places.find(@place else return) else panic("the place is in its tool's list")
  choose_place(@places[(index + change).floor_mod(@places.size)])
}

pub fn set_clip(seat: Seat, at: Place, has_clip: Bool) {
  roster.change(seat, (edit member) => member.settings.rig.set_clip(at, has_clip))
}

pub fn set_string(seat: Seat, tied: End, spot: Spot?) {
  roster.change(seat, (edit member) => member.settings.rig.set_string(tied, spot))
}

// Puts a clip or a string on the place, or takes it off. A string starts where its end is.
pub fn switch() {
  seat = choice.seat
  match @tool {
    :hand => return
    :clip => set_clip(seat, @joint, not @is_on)
    :string if @is_on => set_string(seat, @end, none)
    :string => {
      at = stage.row.dancers[seat].body.root(@end.place.neck)
      set_string(seat, @end, tether.spot_near(at))
    }
  }
}

pub fn move_string(direction: Direction) {
  (tied, step) = (@end, Vector { x: direction.x, y: direction.y } * step_length)
  choice.change((edit member) => {
    spot = member.settings.rig.string(tied) else return
    member.settings.rig.set_string(tied, tether.spot_near(tether.point_of(spot) + step))
  })
}
