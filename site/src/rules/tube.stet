// One dancer's insides. This turns the fan's dial, the vents, the pinches and the fold into valves
// for the air, so its claims are the page's rules about air, in a person's terms.
import ./air { Air, Percent, Pressure, Valves, past }
import ./anatomy { Cell, Neck, Side, cell_count, crown, waist }
import ./fold { Gust, Joint }
import ./settings { Settings, Vent }

const steps_per_tick = 4

const pressure_per_notch = 300
const puff_pressure = 15_000

// How far open each kind of opening is.
const crown_width = 100
const cuff_width = 6
const vent_width = 14
const grille_width = 100

pub data Pinch { neck: Neck, tightness: Percent }

// Everything that acts on a tube during one tick.
pub data Conditions {
  settings: Settings,
  pinches: List<Pinch> = [],
  is_puffing: Bool = false,
  gust: Gust? = none,
}

pub type Tube { pub readonly air: Air, pub readonly fold: Joint? }
  // A tube never stands straight on an empty cell.
  claim if @fold is none {
    every cell in 0..crown { @air.cells[cell] > 0 }
  }

pub fn Tube.new() -> Tube { Tube { air: Air(), fold: 1 } }

// The top of the head, the cuffs and the fan's grille are openings, and so is a vent that's open.
pub spec fn is_opening(cell: Cell, settings: Settings) -> Bool {
  cell == crown
    or cell == Side.left.hand
    or cell == Side.right.hand
    or cell == 0
    or (any vent in settings.open_vents { vent.cell == cell })
}

// The pressure that a fan can hold in the first cell.
pub spec fn push_of_fan(settings: Settings, is_puffing: Bool) -> Int {
  if settings.fan == 0 { return 0 }
  settings.fan * pressure_per_notch + (if is_puffing { puff_pressure } else { 0 })
}

pub fn Tube.tick(edit self, conditions: Conditions) {
  spec settings = conditions.settings

  // With the fan off, no air comes in, even for a dancer who is puffing up.
  claim if settings.fan == 0 { @air.blown_in == old @air.blown_in }
  claim every cell in 0..cell_count {
    is_opening(cell, settings) or @air.let_out[cell] == old @air.let_out[cell]
  }

  // The fan never sucks, and an opening never lets air in.
  claim @air.blown_in >= old @air.blown_in
  claim every cell in 0..cell_count { @air.let_out[cell] >= old @air.let_out[cell] }

  // A fan that's on does blow, and the grille spills nothing while the fan can hold the air in.
  spec push = push_of_fan(settings, conditions.is_puffing)
  claim if old @air.cells[0] < push { @air.blown_in > old @air.blown_in }
  claim if old @air.cells[0] <= push { @air.let_out[0] == old @air.let_out[0] }

  // Every other opening does let air out, for as long as it has any.
  claim every cell in 1..cell_count {
    if is_opening(cell, settings) and @air.cells[cell] > 0 {
      @air.let_out[cell] > old @air.let_out[cell]
    }
  }

  // No air crosses a full pinch, a belt that's fully tight, or a fold.
  claim every pinch in conditions.pinches {
    if pinch.tightness == 100 { past(@air, pinch.neck) == past(old @air, pinch.neck) }
  }

  claim if settings.belt == 100 { past(@air, waist) == past(old @air, waist) }
  claim if old @fold is some(joint) { past(@air, joint) == past(old @air, joint) }

  // The fold goes where its own rules say, by the air as it is once that has moved.
  claim @fold == fold.next(old @fold, @air.cells, conditions.gust)

  // So it never skips a joint, vanishes on the way up, or sticks while it's swollen.
  claim fold.is_fair_move(old @fold, @fold, @air.cells)

  fan = fan_pressure(conditions.settings.fan, conditions.is_puffing)
  valves = Valves {
    fan,
    necks: @neck_widths(conditions),
    holes: @hole_widths(conditions.settings, fan),
  }

  for _ in 0..steps_per_tick { @air.flow(valves) }

  @fold = fold.next(@fold, @air.cells, conditions.gust)
}

// A dancer puffs up by racing its fan, which it can't do while that's switched off.
fn fan_pressure(dial: Percent, is_puffing: Bool) -> Pressure {
  dial * pressure_per_notch + (if is_puffing and dial > 0 { puff_pressure } else { 0 })
}

// How far open each neck is. The picture uses this too, so what looks shut is shut.
pub fn Tube.neck_widths(self, conditions: Conditions) -> [Percent; cell_count] {
  claim every pinch in conditions.pinches { result[pinch.neck] <= width_under(pinch.tightness) }
  claim result[waist] <= width_under(conditions.settings.belt)
  claim if @fold is some(joint) { result[joint] == 0 }

  // Nothing else shuts a neck, so a pinch that's less than full leaves a gap.
  claim every neck in 1..cell_count {
    result[neck] > 0
      or @fold == neck
      or (neck == waist and conditions.settings.belt == 100)
      or (any pinch in conditions.pinches { pinch.neck == neck and pinch.tightness == 100 })
  }

  var necks: [Percent; cell_count] = [100; cell_count]
  necks[waist] = width_under(conditions.settings.belt)
  for pinch in conditions.pinches {
    necks[pinch.neck] = min(necks[pinch.neck], width_under(pinch.tightness))
  }

  if @fold is some(joint) { necks[joint] = 0 }
  necks
}

// Squeezing narrows a tube both ways, so the gap goes by the square.
fn width_under(tightness: Percent) -> Percent {
  claim (result == 0) == (tightness == 100)

  ((100 - tightness) * (100 - tightness)).ceil_div(100)
}

fn Tube.hole_widths(self, settings: Settings, fan: Pressure) -> [Percent; cell_count] {
  claim every cell in 0..cell_count { result[cell] == 0 or is_opening(cell, settings) }
  claim every cell in 1..cell_count { result[cell] > 0 or not is_opening(cell, settings) }
  claim (result[0] > 0) == (@air.cells[0] > fan)

  var holes: [Percent; cell_count] = [0; cell_count]
  holes[crown] = crown_width
  holes[Side.left.hand] = cuff_width
  holes[Side.right.hand] = cuff_width
  for vent in settings.open_vents { holes[vent.cell] = vent_width }

  // Air spills back out of a fan that's too weak to hold it in.
  if @air.cells[0] > fan { holes[0] = grille_width }
  holes
}
