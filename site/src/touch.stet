// A browser clicks whatever is under a finger as it lifts, though the page may have changed since
// the finger came down. This drops any such click that's on another button than the one it touched.
import browser

// The button that the latest finger may press by lifting.
var touched: Element? = none

// Not every browser says of a click that a finger made it, so this goes by the lift just before.
var did_finger_lift = false

pub fn guard_buttons(root: HTMLElement) {
  root.on_pointerdown(
    event => if event.pointer_type == "touch" { @touched = button_of(event) },
    capture: true,
  )
  root.on_pointerup(event => @did_finger_lift = event.pointer_type == "touch", capture: true)
  root.on_click(event => if is_stray(event) { drop_click(event) }, capture: true)
}

fn button_of(event: Event) -> Element? { event.target?.as<Element>()?.closest("button") }

fn is_stray(click: MouseEvent) -> Bool {
  button = button_of(click) else return false

  // A click's detail is 0 if a key made it.
  click.detail > 0 and @did_finger_lift and not button.is_same_node(@touched)
}

fn drop_click(click: Event) {
  click.stop_propagation()
  click.prevent_default()
}
