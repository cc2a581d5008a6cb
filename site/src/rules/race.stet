// One race, from the truck until the last bird lands or the light goes.
import ./bird { Bird }
import ./course { Course }
import ./falcon { Falcon }
import ./flock { Flock }
import ./leader { Leader, Steering, step_seconds, steps_a_second }
import ./logbook { LogEntry, steps_between_entries }
import ./plane { direction, distance }
import ./promises { counts_each_bird_once, keeps_promises }
import ./record_key { are_laid_out_alike }
import ./river { Thread, river_of }
import ./scene { Scene }
import ./score { Records, Score }
import ./tally { Tally }
import ./whistle { Whistle }

pub const daylight_seconds = 90
pub const daylight_steps = daylight_seconds * steps_a_second

const head_start = 50.0

pub type Race {
  pub readonly course: Course,
  pub readonly leader: Leader,
  pub readonly flock: Flock,
  pub readonly steps: Int = 0,
  // It's none until it has been blown.
  pub readonly whistle: Whistle? = none,
  logbook: List<LogEntry>,
}
  claim 0 <= @steps <= daylight_steps
  // A bird that the logbook has ever seen at a loft is there still. This binds any method that's
  // added later too, unless it also rewrites the logbook.
  claim every entry in @logbook {
    entry.sightings.size == 200 and every i, sighting in entry.sightings {
      if sighting.status is :landed(_) { @flock.birds[i].status == sighting.status }
    }
  }
  // Only a straggler answers, only to a whistle that has been blown, and never past 4 seconds
  // after.
  claim every bird in @flock.birds {
    if bird.steps_to_answer > 0 {
      bird.status == :straggling
        and @whistle is some(whistle)
        and whistle.step <= @steps
        and @steps + bird.steps_to_answer == whistle.step + 4 * steps_a_second
    }
  }

pub fn Race.new(course: Course) -> Race {
  claim result.course == course and result.steps == 0 and result.whistle is none
  claim every bird in result.flock.birds { bird.status == :following }

  layout = course.layout()
  flock = Flock(layout)
  position = layout.truck + direction(layout.heading) * head_start
  leader = Leader { position, heading: layout.heading }
  Race { course, leader, logbook: [LogEntry.of(leader, flock.birds)], flock }
}

pub fn Race.tally(self) -> Tally {
  claim counts_each_bird_once(result, @flock.birds) and @flock.birds.size == 200

  Tally.of(@flock.birds)
}

pub fn Race.score(self) -> Score {
  claim result.home == @flock.birds.count(bird => bird.status == :landed(bird.home))
  claim result.steps == @steps

  Score { home: @tally().home, steps: @steps }
}

// Returns true if the race has beaten a record.
pub fn Race.count_toward(self, edit records: Records) -> Bool {
  // A race counts toward the record of the layout that it was flown on, and toward no other.
  claim records.best_on(@course) is some(record) and not @score().beats(record)
  claim every course: Course {
    records.best_on(course) == (old records).best_on(course)
      or (are_laid_out_alike(course, @course) and records.best_on(course) == @score())
  }

  records.enter(@course, @score())
}

pub fn Race.is_over(self) -> Bool {
  claim result
    == (@steps == 90 * steps_a_second or every bird in @flock.birds { bird.status is :landed(_) })

  @steps == daylight_steps or @tally().flying == 0
}

pub fn Race.seconds(self) -> F64 { F64(@steps) * step_seconds }

pub fn Race.falcon(self) -> Falcon? { Falcon.at(try @course.layout().falcon, @seconds()) }

pub fn Race.seconds_left(self) -> Int { (daylight_steps - @steps).ceil_div(steps_a_second) }

// Returns false if the whistle is spent, or the race is over.
pub fn Race.blow_whistle(edit self) -> Bool {
  // A race has one whistle, and it's spent whether or not a bird hears it.
  claim result == (old @whistle is none and not old @is_over())
  claim if not result { identical(self, old self) }
  claim if result {
    identical(@whistle, some(Whistle { place: @leader.position, step: @steps }))
  }

  // It's heard by every straggler within 300 units of the leader, and by no other bird.
  claim every i, bird in old @flock.birds {
    is_near = distance(bird.position, @leader.position) <= 300.0
    if result {
      (@flock.birds[i].steps_to_answer > 0) == (bird.status == :straggling and is_near)
    }
  }

  // It changes nothing else, so it can't call back a bird that's going down, or rouse a landed one.
  claim every i, bird in old @flock.birds {
    identical(@flock.birds[i], Bird { ..bird, steps_to_answer: @flock.birds[i].steps_to_answer })
  }

  claim @course == old @course and @steps == old @steps and identical(@leader, old @leader)

  if @whistle is not none or @is_over() { return false }
  @whistle = Whistle { place: @leader.position, step: @steps }
  @flock.hear_whistle(@leader.position)
  true
}

pub fn Race.step(edit self, steering: Steering) {
  // The leader moves first, so the birds go by where it is now.
  claim if not old @is_over() {
    keeps_promises(old @flock.birds, @flock.birds, @leader, @course.layout())
  }

  // No bird begins to answer after the whistle, and one that's answering goes on until it stops
  // straggling or its time is up.
  claim every i, bird in old @flock.birds {
    after = @flock.birds[i]
    if not old @is_over() {
      (after.steps_to_answer > 0) == (bird.steps_to_answer > 1 and after.status == :straggling)
    }
  }

  // A step neither blows the whistle nor gives it back, and the course stays as it is.
  claim identical(@whistle, old @whistle) and @course == old @course

  // A result can't change, and until there is one, every step brings dusk nearer.
  claim if old @is_over() { identical(self, old self) } else { @steps == old @steps + 1 }

  if @is_over() { return }
  @leader.step(steering)
  @flock.step(Scene { layout: @course.layout(), leader: @leader, falcon: @falcon() })
  @steps += 1
  if @steps % steps_between_entries == 0 { @logbook.push(LogEntry.of(@leader, @flock.birds)) }
}

pub fn Race.river(self) -> List<Thread> {
  river_of(
    @flock.birds.map(bird => bird.home),
    @logbook + [LogEntry.of(@leader, @flock.birds)],
    @course.layout(),
  )
}
