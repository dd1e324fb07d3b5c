// What a mouse or fingers do on the canvas. Each finger acts by itself.
import ./choice
import ./motion/vector { Vector }
import ./painter
import ./reach { Target }
import ./roster
import ./rules/air { Percent }
import ./rules/waves { Seat }
import ./stage
import ./tools
import ./viewing

// A press is a tap if it's shorter than this, and strays less than this.
const tap_milliseconds = 350.0
const tap_pixels = 10.0

const pixels_per_notch = 1.5

data Press {
  target: Target,
  from: Vector,
  started_at: F64,
  fan_before: Percent,
  has_moved: Bool = false,
}

var presses = Map<Int, Press>()
var hovered: reach.Part? = none

pub live cursor: Literal = match @hovered {
  some(:fabric(_, _) | :end(_)) if @presses.size > 0 => "grabbing"
  some(:fabric(_, none) | :end(_)) => "grab"
  some(:fan) => "ns-resize"
  some(_) => "pointer"
  none => "default"
}

fn pixel_of(event: PointerEvent) -> Vector { Vector { x: event.x, y: event.y } }
fn size_of(event: PointerEvent) -> Vector { Vector { x: event.width, y: event.height } }

fn point_of(event: PointerEvent) -> Vector {
  painter.camera(size_of(event)).to_lot(pixel_of(event))
}

fn target_under(event: PointerEvent) -> Target? {
  reach.target_at(tools.tool, stage.row, painter.camera(size_of(event)), point_of(event))
}

pub fn press(event: PointerEvent) {
  if event.button != 0 { return }
  target = target_under(event) else return
  viewing.resume()
  @hovered = target.part
  choice.choose(target.seat)
  fan_before = choice.member.settings.fan
  @presses[event.id] = Press {
    target,
    from: pixel_of(event),
    started_at: event.time_stamp,
    fan_before,
  }

  match target.part {
    :fabric(neck, _) => stage.grab(event.id, target.seat, neck, point_of(event))
    :joint(place) | :clip(place) => tools.choose_place(place)
    :end(end) | :string(end) => tools.choose_place(end.place)
    :fan | :plate => return
  }
}

pub fn move(event: PointerEvent) {
  edit held = @presses.get(event.id) else {
    @hovered = target_under(event)?.part
    return
  }

  travel = pixel_of(event) - held.from
  if travel.length() > tap_pixels and not held.has_moved {
    held.has_moved = true
    if held.target.part is :end(end) | :string(end) {
      stage.lead(event.id, held.target.seat, end, point_of(event))
    }
  }

  if held.target.part == :fan {
    fan = (F64(held.fan_before) - travel.y / pixels_per_notch).round().to_int_clamped(0, 100)
    roster.change(held.target.seat, (edit member) => member.settings.fan = fan)
  } else {
    stage.drag(event.id, point_of(event))
  }
}

pub fn lift(event: PointerEvent) {
  held = @presses.get(event.id) else return
  if held.target.part is :end(end) | :string(end)
      and stage.row.led_to(event.id, held.target.seat, end) is some(spot) {
    tools.set_string(held.target.seat, end, spot)
  }

  let_go(event.id)
  if held.has_moved { return }
  match held.target.part {
    :plate => roster.change(held.target.seat, (edit member) => member.settings.turn_round())
    :fabric(_, some(vent)) if event.time_stamp - held.started_at < tap_milliseconds => {
      roster.change(held.target.seat, (edit member) => member.settings.toggle(vent))
    }
    :joint(place) => tools.set_clip(held.target.seat, place, true)
    :clip(place) => tools.set_clip(held.target.seat, place, false)
    :string(end) => tools.set_string(held.target.seat, end, none)
    else => return
  }
}

pub fn let_go(pointer: Int) {
  _ = @presses.swap_remove(pointer)
  stage.release(pointer)
}

pub fn let_go_of(seat: Seat) {
  for pointer, held in copy @presses {
    if held.target.seat == seat { let_go(pointer) }
  }
}

// A button that's let go in another window is never reported.
task let_go_on_leaving {
  loop {
    await Window.wait_for(["blur", "visibilitychange"])
    for pointer in @presses.keys() { let_go(pointer) }
  }
}
