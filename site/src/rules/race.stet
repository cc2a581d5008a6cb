// One race, from the truck until the last bird lands or the light goes.
import ./course { Course }
import ./falcon { Falcon }
import ./flock { Flock }
import ./leader { Leader, Steering, step_seconds, steps_a_second }
import ./logbook { Entry, steps_between_entries }
import ./plane { direction }
import ./river { Thread, river_of }
import ./scene { Scene }
import ./score { Score }
import ./tally { Tally }

pub const daylight_seconds = 90
pub const daylight_steps = daylight_seconds * steps_a_second

const head_start = 50.0

pub type Race {
  pub readonly course: Course,
  pub readonly leader: Leader,
  pub readonly flock: Flock,
  pub readonly steps: Int = 0,
  logbook: List<Entry>,
}
  claim 0 <= @steps <= daylight_steps

pub fn Race.new(course: Course) -> Race {
  layout = course.layout()
  flock = Flock(layout)
  position = layout.truck + direction(layout.heading) * head_start
  leader = Leader { position, heading: layout.heading }
  Race { course, leader, logbook: [Entry.of(leader, flock.birds)], flock }
}

pub fn Race.tally(self) -> Tally {
  claim result.flying + result.home + result.wrong_loft == 200
  claim result.home == @flock.birds.count(bird => bird.status == :landed(bird.home))

  Tally.of(@flock.birds)
}

pub fn Race.score(self) -> Score { Score { home: @tally().home, steps: @steps } }

pub fn Race.is_over(self) -> Bool { @steps == daylight_steps or @tally().flying == 0 }

pub fn Race.seconds(self) -> F64 { F64(@steps) * step_seconds }

pub fn Race.falcon(self) -> Falcon? {
  if @course == :moor { Falcon.at(@seconds()) } else { none }
}

pub fn Race.seconds_left(self) -> Int { (daylight_steps - @steps).ceil_div(steps_a_second) }

pub fn Race.step(edit self, steering: Steering) {
  // However the player steers, a bird that's home stays home.
  claim every i, bird in old @flock.birds {
    if bird.status == :landed(bird.home) { identical(@flock.birds[i], bird) }
  }

  // A result can't change, and until there is one, every step brings dusk nearer.
  claim if old @is_over() { identical(self, old self) } else { @steps == old @steps + 1 }

  if @is_over() { return }
  @leader.step(steering)
  @flock.step(Scene { layout: @course.layout(), leader: @leader, falcon: @falcon() })
  @steps += 1
  if @steps % steps_between_entries == 0 { @logbook.push(Entry.of(@leader, @flock.birds)) }
}

pub fn Race.river(self) -> List<Thread> {
  river_of(
    @flock.birds.map(bird => bird.home),
    @logbook + [Entry.of(@leader, @flock.birds)],
    @course.layout(),
  )
}
