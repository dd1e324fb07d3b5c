// Opening or closing a dialog or a notice can leave a different button under the pointer. That one
// takes no press until the pointer has moved.
import browser
import ./motion/vector { Vector }

// A pointer that presses the same spot again strays by no more than this.
const mouse_pixels = 3.0
const finger_pixels = 10.0

// A button goes by its label too, since one notice's Undo can take the place of another's.
data Press { button: Element, label: Text, spot: Vector }

var latest: Press? = none

pub fn watch() {
  document.on_click(event => judge(event), capture: true)
  document.on_pointermove(event => forget_if_moved(event))

  // Someone who has scrolled or typed since isn't just pressing again.
  document.on_wheel(_ => @latest = none)
  document.on_input(_ => @latest = none)
}

fn spot_of(event: browser.PointerEvent) -> Vector {
  Vector { x: event.client_x, y: event.client_y }
}

fn forget_if_moved(event: browser.PointerEvent) {
  leeway = if event.pointer_type == "mouse" { mouse_pixels } else { finger_pixels }
  if @latest is some(press) and press.spot.distance_to(spot_of(event)) > leeway { @latest = none }
}

fn judge(event: browser.PointerEvent) {
  // A click that comes from a key has no pointer.
  if event.detail == 0 { return }
  forget_if_moved(event)
  button = event.target?.as<Element>()?.closest("button, summary") else return
  label = button.get_attribute("aria-label") else button.text_content
  if @latest is some(press) and not press.button.is_same_node(button) and press.label != label {
    event.prevent_default()
    event.stop_propagation()
  } else {
    @latest = Press { button, label, spot: spot_of(event) }
  }
}
