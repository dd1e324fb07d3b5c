// Reads each dancer's air in liters, and says in words what the dancer is up to.
import ./motion/body { ticks_per_second }
import ./motion/dancer { Dancer }
import ./rules/air { Air }

const air_per_liter = 200
const readings_per_second = 4

// The two flows are in liters a second.
pub data Reading { activity: Text, coming_in: Int = 0, held: Int = 0, going_out: Int = 0 }

pub type Meter {
  pub readonly reading: Reading = Reading { activity: "Folded" },
  last_air: Air = Air(),
  ticks: Int = 0,
}

pub fn Meter.new() -> Meter { Meter {} }

// Call this after each of a dancer's ticks.
pub fn Meter.watch(edit self, dancer: Dancer) {
  @ticks += 1
  if @ticks < ticks_per_second / readings_per_second { return }
  air = dancer.tube.air
  @reading = Reading {
    activity: describe(dancer),
    coming_in: liters((air.blown_in - @last_air.blown_in) * readings_per_second),
    held: liters(air.cells.sum()),
    going_out: liters((air.let_out.sum() - @last_air.let_out.sum()) * readings_per_second),
  }

  @last_air = air
  @ticks = 0
}

fn liters(air: Int) -> Int { (air + air_per_liter / 2) / air_per_liter }

fn describe(dancer: Dancer) -> Text {
  if dancer.settings.fan == 0 { return "Asleep" }
  if not dancer.kinks.is_empty() { return "Kinked" }
  if dancer.is_pinched() { return "Pinched" }
  if dancer.is_greeting() { return "Waving" }
  if dancer.tube.fold is none { "Standing" } else { "Folded" }
}
