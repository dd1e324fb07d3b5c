// What a person can set on one dancer.
import json { Json }
import ./air { Percent }
import ./anatomy { Cell, Side }
import ./rig { Rig }

pub table Vent | cell: Cell | label: Str {
  knee         | 2          | "Knee"
  belly        | 5          | "Belly"
  chest        | 8          | "Chest"
}

pub data Settings {
  fan: Percent = 60,
  // How tight the belt at the waist is. At 100 it's a full pinch.
  belt: Percent = 0,
  open_vents: List<Vent> = [],
  facing: Side = :right,
  rig: Rig = Rig {},
}

pub Settings is Json

pub fn Settings.turn_round(edit self) { @facing = @facing.opposite() }

pub fn Settings.turn_fan(edit self, change: Int) { @fan = (@fan + change).clamp(0, 100) }

pub fn Settings.toggle_belt(edit self) {
  @belt = if @belt == 100 { 0 } else { 100 }
}

pub fn Settings.toggle(edit self, vent: Vent) {
  if @open_vents.has(vent) {
    @open_vents.retain(other => other != vent)
  } else {
    @open_vents.push(vent)
  }
}

test "a vent opens and shuts without disturbing the others" {
  var settings = Settings { open_vents: [:knee] }
  settings.toggle(:chest)
  expect settings.open_vents == [:knee, :chest]
  settings.toggle(:knee)
  expect settings.open_vents == [:chest]
}
