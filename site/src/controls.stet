// What the player is asking of the leader. The keys steer while any are held, and else the pointer.
import ./rules/leader { Steering, gentle_bank }
import ./rules/plane { Point }

type Control = left | right | tighten

// These are places on the keyboard, so neither Shift nor the layout changes them.
table control_of(code: Str) -> Control? {
  "ArrowLeft" or "KeyA"  => :left
  "ArrowRight" or "KeyD" => :right
  "ArrowDown" or "KeyS"  => :tighten
  else                   => none
}

var held_codes = Set<Text>()
var pointer: Point? = none

pub live steering = if @held_codes.is_empty() and @pointer is some(target) {
  Steering.toward(target)
} else {
  key_steering()
}

fn key_steering() -> Steering {
  if is_held(:left) == is_held(:right) { return :straight }
  bank = if is_held(:tighten) { 1.0 } else { gentle_bank }
  :bank(if is_held(:left) { -bank } else { bank })
}

fn is_held(control: Control) -> Bool { @held_codes.any(code => control_of(code) == control) }

pub fn press(event: KeyEvent) {
  if control_of(event.code) is none or event.ctrl or event.alt or event.meta { return }
  event.prevent_default()
  @held_codes.add(event.code)
  @pointer = none
}

pub fn release(event: KeyEvent) { @held_codes.swap_remove(event.code) }

pub fn point_at(place: Point?) { @pointer = place }

// The pointer is kept, since one that stays still won't be reported again.
pub fn let_go() { @held_codes = Set<Text>() }
