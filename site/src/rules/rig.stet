// What a person leaves on a dancer, which stays when they let go.
import json { Json }
import ./anatomy { Neck, Side }

// The joints that a hand or a clip can take. Each arm's first is inside the shoulders, so it isn't
// one. Left and right are as they look on the screen.
pub table Place   | neck: Neck | label: Str {
  ankle           | 1          | "Ankle"
  shin            | 2          | "Shin"
  thigh           | 3          | "Thigh"
  waist           | 4          | "Waist"
  lower_belly     | 5          | "Lower belly"
  upper_belly     | 6          | "Upper belly"
  ribs            | 7          | "Ribs"
  lower_chest     | 8          | "Lower chest"
  upper_chest     | 9          | "Upper chest"
  shoulders       | 10         | "Shoulders"
  chin            | 11         | "Chin"
  nose            | 12         | "Nose"
  head            | 13         | "Head"
  left_upper_arm  | 15         | "Left upper arm"
  left_elbow      | 16         | "Left elbow"
  left_wrist      | 17         | "Left wrist"
  right_upper_arm | 19         | "Right upper arm"
  right_elbow     | 20         | "Right elbow"
  right_wrist     | 21         | "Right wrist"
}

// The parts that a string can be tied to.
pub table End | place: Place {
  head        | :head
  left_wrist  | :left_wrist
  right_wrist | :right_wrist
}

pub fn end_at(place: Place) -> End? { End.all.first_where(end => end.place == place) }

pub fn wrist(side: Side) -> End {
  claim result.place.neck == side.hand

  if side == :left { :left_wrist } else { :right_wrist }
}

// How far each end can get from the mouth of the fan, and how far below that the ground is.
pub const longest_reach = 364
pub const ground = 62

type Offset = Int where -longest_reach <= it <= longest_reach

// Where a string holds its end. It's measured from the mouth of the fan, so it's the same in any
// window, and y grows downward.
pub data Spot { x: Offset, y: Offset }
  where y <= ground and x * x + y * y <= longest_reach * longest_reach

// Each end's spot, if it has a string.
pub type Strings = [Spot?; 3]

pub data Rig { clips: List<Place> = [], strings: Strings = [none; 3] }
pub Rig is Json

pub fn Rig.set_clip(edit self, place: Place, is_on: Bool) {
  claim every other: Place {
    @clips.has(other) == (if other == place { is_on } else { (old @clips).has(other) })
  }

  claim @strings == old @strings

  if not is_on {
    @clips.retain(other => other != place)
  } else if not @clips.has(place) {
    @clips.push(place)
  }
}

pub fn Rig.string(self, end: End) -> Spot? { @strings[Int(end)] }

// Ties a string or moves it, or cuts it if there's no spot.
pub fn Rig.set_string(edit self, end: End, spot: Spot?) {
  claim every other: End {
    @string(other) == (if other == end { spot } else { old @string(other) })
  }

  claim @clips == old @clips

  @strings[Int(end)] = spot
}

// Whether there's a clip or a string that `earlier` lacks. A string that has moved isn't a new one.
pub fn Rig.adds_to(self, earlier: Rig) -> Bool {
  claim result
    == ((any place: Place { @clips.has(place) and not earlier.clips.has(place) })
      or (any end: End { @string(end) is not none and earlier.string(end) is none }))

  @clips.any(place => not earlier.clips.has(place))
    or End.all.any(end => @string(end) is not none and earlier.string(end) is none)
}
