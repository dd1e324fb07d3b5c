// Says in words what's on a dancer.
import ./rules/rig { Place, Rig, Spot, end_at }
import ./rules/settings { Settings }

fn string_at(rig: Rig, place: Place) -> Spot? { rig.string(try end_at(place)) }

// The string comes last, so that its spot can follow.
fn things_on(settings: Settings, place: Place) -> List<Text> {
  var things = List<Text>()
  if place == :waist and settings.belt > 0 { things.push("belt") }
  if settings.rig.clips.has(place) { things.push("clip") }
  if string_at(settings.rig, place) is not none { things.push("string") }
  things
}

// A place as it's listed.
pub fn entry(settings: Settings, place: Place) -> Text {
  things = things_on(settings, place)
  if things.is_empty() { place.label } else { "{place.label}: {things.join(" and ")}" }
}

pub fn describe_place(name: Str, settings: Settings, place: Place) -> Text {
  things = things_on(settings, place).map(thing => "a {thing}")
  what = if things.is_empty() { "nothing on it" } else { things.join(" and ") }
  spot = string_at(settings.rig, place).map(spot => ", tied {describe_spot(spot)}") else ""
  "{name}'s {place.label.lower_ascii()} has {what}{spot}."
}

// A dancer is about four meters tall, which makes the lot's unit a centimeter.
fn describe_spot(spot: Spot) -> Text {
  across = if spot.x < 0 { "left" } else { "right" }
  up = if spot.y > 0 { "below" } else { "above" }
  "{spot.x.abs()} cm {across} of the fan and {spot.y.abs()} cm {up} it"
}

pub fn describe_rig(name: Str, rig: Rig) -> Text {
  counts = [(rig.clips.size, "clip"), (rig.strings.count(spot => spot is not none), "string")]
  things = counts
    .filter(((count, _)) => count > 0)
    .map(((count, noun)) => count.with_noun(noun, "{noun}s"))
  "{name} has {if things.is_empty() { "no clips or strings" } else { things.join(" and ") }}."
}

const sample = Settings {
  belt: 40,
  rig: Rig { clips: [:waist, :left_wrist], strings: [none, Spot { x: -60, y: 20 }, none] },
}

expect [Place.waist, :left_wrist, :head].map(place => entry(sample, place))
  == ["Waist: belt and clip", "Left wrist: clip and string", "Head"]

expect describe_place("Gus", sample, :left_wrist)
  == "Gus's left wrist has a clip and a string, tied 60 cm left of the fan and 20 cm below it."

expect describe_place("Gus", sample, :right_wrist) == "Gus's right wrist has nothing on it."
expect describe_rig("Gus", sample.rig) == "Gus has 2 clips and 1 string."
expect describe_rig("Gus", Rig {}) == "Gus has no clips or strings."
