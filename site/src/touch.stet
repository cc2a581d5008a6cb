// One touch presses one button at most, once, and only the button that it came down on.
import browser

// The button that the latest finger came down on.
var touched: Element? = none

// Not every browser says of a click that a finger made it, so this goes by the lift just before.
var did_finger_lift = false

// A button that a finger presses by touching it, and not by lifting. A second finger can press it
// too, though a browser sends no click for a finger while another is down.
pub view InstantButton(children: view(), on.press, ...button) {
  <button ... class="instant" on.pointerdown={if event.touch { on.press() }} on.click={on.press()}>
    children()
  </button>
}

// A browser clicks whatever is under a finger as it lifts, though the page may have changed since
// the finger came down. This drops each such click that the finger has no right to.
pub fn guard_buttons(root: HTMLElement) {
  root.on_pointerdown(
    event => if event.pointer_type == "touch" { @touched = button_of(event) },
    capture: true,
  )
  root.on_pointerup(event => @did_finger_lift = event.pointer_type == "touch", capture: true)
  root.on_click(event => if is_stray(event) { drop_click(event) }, capture: true)
}

fn button_of(event: Event) -> Element? { event.target?.as<Element>()?.closest("button") }

fn is_stray(click: MouseEvent) -> Bool {
  button = button_of(click) else return false

  // A click's detail is 0 if a key made it.
  if click.detail == 0 or not @did_finger_lift { return false }
  button.matches(".instant") or not button.is_same_node(@touched)
}

fn drop_click(click: Event) {
  click.stop_propagation()
  click.prevent_default()
}
