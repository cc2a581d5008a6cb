// The course that's being made, and all that can change it. Nothing else changes until it's saved.
import random

import ./game
import ./library
import ./rules/course { copy_of }
import ./rules/design { Design, Name, longest_name }
import ./rules/grip { piece_at }
import ./rules/map { map_center }
import ./rules/plan { Piece, Plan, Spot, grid_step }
import ./rules/plane { Point, point }
import ./rules/shelf { ShelfEntry }
import ./rules/surprise { surprise }
import ./rules/wording { too_near_words, went_back_words }
import ./stage_size

// How many pixels a finger may miss a piece by.
const finger_reach = 22.0

// A piece that's being dragged. `offset` is from the pointer to the piece, which is at `spot`.
data Drag { pointer: Int, piece: Piece, offset: Point, spot: Spot }

var plan: Plan = copy_of(:valley)
pub var name = ""

// The key of the course that's being edited. It's none for a new one.
var replacing: Text? = none

// The piece that the arrows move.
pub var chosen = Piece.truck

// These are about the latest move and the latest Save, in words for the player.
var why_piece_went_back: Text? = none
pub var why_not_saved: Text? = none

var drag: Drag? = none

// The layout as it's shown. A piece that's being dragged isn't in the plan until it's let go.
pub live sketch = if @drag is some(drag) {
  @plan.sketch.putting(drag.piece, drag.spot)
} else {
  @plan.sketch
}

pub live obstacle = @sketch.obstacle_to(@chosen)

// What the piece that's being dragged is too near, or else why the latest one went back.
pub live placing_warning = if @obstacle is some(obstacle) {
  some(too_near_words(@chosen, obstacle))
} else {
  @why_piece_went_back
}

// Where the falcon's circle goes when it's switched on.
var falcon_spot = Spot.nearest(map_center)

pub fn open() {
  (@plan, @name, @replacing) = (copy_of(game.race.course), "", none)
  (@chosen, @falcon_spot) = (:truck, Spot.nearest(map_center))
  settle()
  game.open_maker()
}

pub fn open_to_edit(entry: ShelfEntry) {
  open()
  (@plan, @name, @replacing) = (entry.design.plan, entry.design.name.text, entry.key)
}

pub fn cancel() { game.show(game.race.course) }

pub fn save() {
  trimmed = Name.of(@name) else {
    @why_not_saved = "Not saved: a course needs a name of 1 to {longest_name} characters."
    return
  }

  library.save(Design { name: trimmed, plan: @plan }, replacing: @replacing) catch failure {
    @why_not_saved = failure.reason
  }
}

pub fn rename(typed: Str) { (@name, @why_not_saved) = (typed, none) }

pub fn choose(piece: Piece) {
  if @drag is none { @chosen = piece }
}

pub fn turn_truck(steps: i8) {
  @plan.turn_truck(steps)
  settle()
}

pub fn switch_falcon(is_on: Bool) {
  if is_on { return move(:falcon, @falcon_spot) }
  @falcon_spot = @plan.sketch.falcon else return
  @plan.switch_falcon_off()
  if @chosen == :falcon { @chosen = :truck }
  settle()
}

pub fn deal() {
  var rng = random.new(Random.bytes(8).load_le64(0))
  @plan = surprise(@plan, edit rng)
  settle()
}

table arrow_of(key: Str) -> Point? {
  "ArrowLeft"  => point(-1.0, 0.0)
  "ArrowRight" => point(1.0, 0.0)
  "ArrowUp"    => point(0.0, -1.0)
  "ArrowDown"  => point(0.0, 1.0)
  else         => none
}

// The arrows go by the way that the map lies on the screen.
pub fn press(event: KeyEvent) {
  if event.in_text_field or event.ctrl or event.alt or event.meta { return }
  arrow = arrow_of(event.key) else return
  viewport = stage_size.viewport else return
  from = @plan.sketch.spot_of(@chosen) else panic("a falcon that's off is never chosen")
  event.prevent_default()
  move(@chosen, Spot.nearest(from.place() + viewport.turn_back(arrow) * F64(grid_step)))
}

// The stage passes on the pointer in every phase. Only this begins a drag, so only this has to ask
// whether the maker is open. The three after it do nothing without a drag.
pub fn pick_up(event: PointerEvent) {
  if game.phase != :making or event.button != 0 or @drag is not none { return }
  (some(viewport), some(place)) = (stage_size.viewport, stage_size.place_of(event)) else return
  piece = piece_at(@plan.sketch, place, finger_reach / viewport.scale()) else return
  spot = @plan.sketch.spot_of(piece) else panic("a falcon that's off is never picked up")
  settle()
  @chosen = piece
  @drag = Drag { pointer: event.id, piece, offset: spot.place() - place, spot }
}

pub fn carry(event: PointerEvent) {
  place = stage_size.place_of(event) else return
  if edit @drag is some(drag) and drag.pointer == event.id {
    drag.spot = Spot.nearest(place + drag.offset)
  }
}

pub fn put_down(event: PointerEvent) {
  if @drag is some(drag) and drag.pointer == event.id { move(drag.piece, drag.spot) }
}

pub fn put_back(event: PointerEvent) {
  if @drag?.pointer == event.id { @drag = none }
}

fn move(piece: Piece, to: Spot) {
  settle()
  if @plan.move(piece, to) is some(near) { @why_piece_went_back = went_back_words(piece, near) }
}

// A change to the layout ends any drag, and what was said of the layout no longer holds.
fn settle() {
  (@drag, @why_piece_went_back, @why_not_saved) = (none, none, none)
}
