// How large the stage is on the screen, and so how the map lies on it.
import browser

import ./rules/plane { Point, point }
import ./viewport { Viewport }

// A finer screen than this costs more to paint than it gains.
const finest_pixel_ratio = 2.0

// It's none until the stage has been measured.
pub var viewport: Viewport? = none

// Where on the map the pointer is, for an event that the stage has heard.
pub fn place_of(event: PointerEvent) -> Point? { @viewport?.to_map(point(event.x, event.y)) }

// Keeps `viewport` up to date with this element, for as long as it's on the page.
pub fn watch(element: HTMLElement) {
  measure(element)
  ResizeObserver(_ => measure(element)).observe(element)

  // A window that's moved to another screen can keep its size, and have a new pixel ratio.
  loop {
    _ = await window.match_media("(resolution: {window.device_pixel_ratio}dppx)").next_change()
    measure(element)
  }
}

fn measure(element: HTMLElement) {
  box = element.get_bounding_client_rect()
  pixel_ratio = min(window.device_pixel_ratio, finest_pixel_ratio)
  @viewport = Viewport { width: max(box.width, 1.0), height: max(box.height, 1.0), pixel_ratio }
}
