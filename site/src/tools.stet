// The tool that the person has chosen, and the place that they're working on.
import ./reach { Tool }
import ./roster
import ./rules/rig { End, Place, Spot }
import ./rules/waves { Seat }

pub var tool = Tool.hand

// Clip and String each keep their own place.
pub var joint = Place.waist
pub var end = End.head

pub live place: Place? = match @tool {
  :hand => none
  :clip => @joint
  :string => @end.place
}

pub fn choose(next: Tool) { @tool = next }
pub fn choose_joint(next: Place) { @joint = next }
pub fn choose_end(next: End) { @end = next }

pub fn set_clip(seat: Seat, at: Place, is_on: Bool) {
  roster.change(seat, (edit member) => member.settings.rig.set_clip(at, is_on))
}

pub fn set_string(seat: Seat, tied: End, spot: Spot?) {
  roster.change(seat, (edit member) => member.settings.rig.set_string(tied, spot))
}
