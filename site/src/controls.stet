// What the player is asking of the leader. The keys steer while any are held, and else the pointer.
import ./rules/leader { Steering, gentle_bank }
import ./rules/plane { Point }
import ./stage_size

type Control = left | right | tighten

// These are places on the keyboard, so neither Shift nor the layout changes them.
table control_of(code: Str) -> Control? {
  "ArrowLeft" or "KeyA"  => :left
  "ArrowRight" or "KeyD" => :right
  "ArrowDown" or "KeyS"  => :tighten
  else                   => none
}

// The mouse, or one finger.
data Pointer { id: Int, place: Point }

var held_codes = Set<Text>()

// Those that are on the map. The last is the one that moved last, and it steers.
var pointers: List<Pointer> = []

pub live steering = if @held_codes.is_empty() and @pointers.last() is some(pointer) {
  Steering.toward(pointer.place)
} else {
  key_steering()
}

fn key_steering() -> Steering {
  if is_held(:left) == is_held(:right) { return :straight }
  bank = if is_held(:tighten) { 1.0 } else { gentle_bank }
  :bank(if is_held(:left) { -bank } else { bank })
}

fn is_held(control: Control) -> Bool { @held_codes.any(code => control_of(code) == control) }

pub fn steers(event: KeyEvent) -> Bool {
  control_of(event.code) is not none and not (event.ctrl or event.alt or event.meta)
}

// A key counts even if it goes down before a race starts or resumes.
pub fn press(event: KeyEvent) {
  if not steers(event) { return }
  @held_codes.add(event.code)
  @pointers.clear()
}

pub fn release(event: KeyEvent) { @held_codes.swap_remove(event.code) }

// A pointer counts outside a race too, since it may be resting on the map when one starts.
pub fn aim(event: PointerEvent) {
  place = stage_size.place_of(event) else return
  lift(event.id)
  @pointers.push(Pointer { id: event.id, place })
}

pub fn lift(id: Int) { @pointers.retain(pointer => pointer.id != id) }

// The pointer is kept, since one that stays still won't be reported again.
pub fn let_go() { @held_codes = Set<Text>() }
