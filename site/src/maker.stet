// The course that's being made, and all that can change it. Nothing else changes until it's saved.
import random

import ./game
import ./library
import ./rules/course { map_center }
import ./rules/design { Design, Name, longest_name }
import ./rules/plan { Piece, Plan, Spot, copy_of, grid_step }
import ./rules/plane { Point, point }
import ./rules/surprise { surprise }
import ./rules/wording { went_back }
import ./viewport { Viewport }

pub var plan: Plan = copy_of(:valley)
pub var name = ""

// The piece that the arrows move.
pub var chosen = Piece.truck

// Why the latest move was refused, and why the latest Save was.
pub var complaint: Text? = none
pub var refusal: Text? = none

// Where the falcon's circle goes when it's switched on.
var falcon_spot = Spot.nearest(map_center)

// The arrows go by the way that the map lies on the screen.
var viewport = Viewport { width: 1.0, height: 1.0 }

pub fn open() {
  (@plan, @name) = (copy_of(game.race.course), "")
  (@chosen, @falcon_spot) = (:truck, Spot.nearest(map_center))
  settle()
  game.open_maker()
}

pub fn cancel() { game.show(game.race.course) }

pub fn save() {
  trimmed = Name.of(@name) else {
    @refusal = "Not saved: a course needs a name of 1 to {longest_name} characters."
    return
  }

  library.save(Design { name: trimmed, plan: @plan }) catch failure { @refusal = failure.reason }
}

pub fn rename(typed: Str) { (@name, @refusal) = (typed, none) }

pub fn choose(piece: Piece) { @chosen = piece }

pub fn lay_on(screen: Viewport) { @viewport = screen }

pub fn turn_truck(steps: i8) {
  @plan.turn_truck(steps)
  settle()
}

pub fn switch_falcon(is_on: Bool) {
  if is_on { return move(:falcon, @falcon_spot) }
  @falcon_spot = @plan.sketch.falcon else return
  @plan.switch_falcon_off()
  if @chosen == :falcon { @chosen = :truck }
  settle()
}

pub fn deal() {
  var rng = random.new(Random.bytes(8).load_le64(0))
  @plan = surprise(@plan, edit rng)
  settle()
}

table arrow_of(key: Str) -> Point? {
  "ArrowLeft"  => point(-1.0, 0.0)
  "ArrowRight" => point(1.0, 0.0)
  "ArrowUp"    => point(0.0, -1.0)
  "ArrowDown"  => point(0.0, 1.0)
  else         => none
}

pub fn press(event: KeyEvent) {
  if event.in_text_field or event.ctrl or event.alt or event.meta { return }
  arrow = arrow_of(event.key) else return
  from = @plan.sketch.spot_of(@chosen) else panic("a falcon that's off is never chosen")
  event.prevent_default()
  move(@chosen, Spot.nearest(from.place() + @viewport.turn_back(arrow) * F64(grid_step)))
}

fn move(piece: Piece, to: Spot) {
  settle()
  if @plan.move(piece, to) is some(obstacle) { @complaint = went_back(piece, obstacle) }
}

// What was said of the layout no longer holds once it has changed.
fn settle() { (@complaint, @refusal) = (none, none) }
