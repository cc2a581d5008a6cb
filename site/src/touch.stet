// One touch presses one button at most, once, and only the button that it came down on.
import browser

import ./rules/plane { Point, distance, point }

// The halves of a double tap are no further apart than these.
const double_tap_time = 500ms
const double_tap_pixels = 40.0

data Touch { button: Element?, place: Point, time: MonotonicTime }

// Where the latest finger came down.
var latest: Touch? = none

// Not every browser says of a click that a finger made it, so this goes by the lift just before.
var did_finger_lift = false

// A button that a finger presses by touching it, and not by lifting. A second finger can press it
// too, though a browser sends no click for a finger while another is down.
pub view InstantButton(children: view(), on.press, ...button) {
  <button ... class="instant" on.pointerdown={if event.touch { on.press() }} on.click={on.press()}>
    children()
  </button>
}

// A browser clicks whatever is under a finger as it lifts, though the page may have changed since
// the finger came down. This drops each such click that the finger has no right to.
pub fn guard_buttons(root: HTMLElement) {
  root.on_pointerdown(
    event => if event.pointer_type == "touch" { note_touch(event) },
    capture: true,
  )
  root.on_pointerup(event => @did_finger_lift = event.pointer_type == "touch", capture: true)
  root.on_click(event => if is_stray(event) { drop_event(event) }, capture: true)
}

fn note_touch(event: MouseEvent) {
  place = point(event.client_x, event.client_y)
  touch = Touch { button: button_of(event), place, time: Clock.monotonic() }

  // Stet drops the rest of a double tap whose button has been replaced, but only its clicks.
  if touch.button is some(button) and is_instant(button) and follows_removed_button(touch) {
    drop_event(event)
  } else {
    @latest = touch
  }
}

fn follows_removed_button(touch: Touch) -> Bool {
  first = @latest else return false
  first.button?.is_connected == false
    and touch.time - first.time < double_tap_time
    and distance(first.place, touch.place) < double_tap_pixels
}

fn is_stray(click: MouseEvent) -> Bool {
  button = button_of(click) else return false

  // A click's detail is 0 if a key made it.
  if click.detail == 0 or not @did_finger_lift { return false }
  is_instant(button) or not button.is_same_node(@latest?.button)
}

fn button_of(event: Event) -> Element? { event.target?.as<Element>()?.closest("button") }

fn is_instant(button: Element) -> Bool { button.matches(".instant") }

fn drop_event(event: Event) {
  event.stop_propagation()
  event.prevent_default()
}
