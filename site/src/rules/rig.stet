// What a person leaves on a dancer, which stays when they let go.
import json { Json }
import ./anatomy { Neck }

// The joints that a hand or a clip can take. Each arm's first is inside the shoulders, so it isn't
// one. Left and right are as they look on the screen.
pub table Place   | neck: Neck | label: Str {
  ankle           | 1          | "Ankle"
  shin            | 2          | "Shin"
  thigh           | 3          | "Thigh"
  waist           | 4          | "Waist"
  lower_belly     | 5          | "Lower belly"
  upper_belly     | 6          | "Upper belly"
  ribs            | 7          | "Ribs"
  lower_chest     | 8          | "Lower chest"
  upper_chest     | 9          | "Upper chest"
  shoulders       | 10         | "Shoulders"
  chin            | 11         | "Chin"
  nose            | 12         | "Nose"
  head            | 13         | "Head"
  left_upper_arm  | 15         | "Left upper arm"
  left_elbow      | 16         | "Left elbow"
  left_wrist      | 17         | "Left wrist"
  right_upper_arm | 19         | "Right upper arm"
  right_elbow     | 20         | "Right elbow"
  right_wrist     | 21         | "Right wrist"
}

pub data Rig { clips: List<Place> = [] }
pub Rig is Json

pub fn Rig.set_clip(edit self, place: Place, is_on: Bool) {
  claim every other: Place {
    @clips.has(other) == (if other == place { is_on } else { (old @clips).has(other) })
  }

  if not is_on {
    @clips.retain(other => other != place)
  } else if not @clips.has(place) {
    @clips.push(place)
  }
}
