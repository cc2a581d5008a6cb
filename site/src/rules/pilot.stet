// A pilot that flies a course by its marks, as a player would with the pointer.
import ./leader { Steering }
import ./plane { distance }
import ./race { Race }
import ./route { find_route }

// The pilot looks to the next mark from this far off, which rounds the corners.
const mark_range = 130.0

// A player's course has no marks, so the pilot finds a route there before it sets off.
pub type Pilot { marks_passed: Size = 0, route: List<Steering> = [] }

pub fn Pilot.new() -> Pilot { Pilot {} }

pub fn Pilot.steer(edit self, race: Race) -> Steering {
  if race.steps == 0 and race.course is :made(_) {
    @route = find_route(race.leader, race.course.layout().lofts)
  }

  if @route.get(race.steps) is some(steering) { return steering }
  mark = race.course.marks().get(@marks_passed) else return round_up(race)
  if distance(race.leader.position, mark) < mark_range { @marks_passed += 1 }
  :toward(mark)
}

// After the last mark, it takes home the birds that still follow, and then goes back for the rest.
fn round_up(race: Race) -> Steering {
  birds = race.flock.birds
  if birds.first_where(bird => bird.status == :following) is some(follower) {
    return :toward(race.course.layout().place_of(follower.home))
  }

  straggler = birds.first_where(bird => bird.status == :straggling) else return :straight
  :toward(straggler.position)
}
