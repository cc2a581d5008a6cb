// One race, from the truck until the last bird lands or the light goes.
import ./bird { Bird }
import ./course { Course, are_laid_out_alike, sight_range }
import ./falcon { Falcon }
import ./flock { Flock }
import ./leader { Leader, Steering, step_seconds, steps_a_second }
import ./logbook { Entry, steps_between_entries }
import ./plane { direction, distance }
import ./river { Thread, river_of }
import ./scene { Scene }
import ./score { Records, Score }
import ./senses { landing_range, look_around, sense }
import ./tally { Tally }
import ./whistle { Whistle }

pub const daylight_seconds = 90
pub const daylight_steps = daylight_seconds * steps_a_second

const head_start = 50.0

pub type Race {
  pub readonly course: Course,
  pub readonly leader: Leader,
  pub readonly flock: Flock,
  pub readonly steps: Int = 0,
  // It's none until it has been blown.
  pub readonly whistle: Whistle? = none,
  logbook: List<Entry>,
}
  claim 0 <= @steps <= daylight_steps
  // A bird that the logbook has ever seen at a loft is there still. This binds any method that's
  // added later too, unless it also rewrites the logbook.
  claim every entry in @logbook {
    entry.sightings.size == 200 and every i, sighting in entry.sightings {
      if sighting.status is :landed(_) { @flock.birds[i].status == sighting.status }
    }
  }
  // Only a straggler answers, only to a whistle that has been blown, and never past 4 seconds
  // after.
  claim every bird in @flock.birds {
    if bird.steps_to_answer > 0 {
      bird.status == :straggling
        and @whistle is some(whistle)
        and whistle.step <= @steps
        and @steps + bird.steps_to_answer == whistle.step + 4 * steps_a_second
    }
  }

pub fn Race.new(course: Course) -> Race {
  claim result.course == course and result.steps == 0 and result.whistle is none
  claim every bird in result.flock.birds { bird.status == :following }

  layout = course.layout()
  flock = Flock(layout)
  position = layout.truck + direction(layout.heading) * head_start
  leader = Leader { position, heading: layout.heading }
  Race { course, leader, logbook: [Entry.of(leader, flock.birds)], flock }
}

pub fn Race.tally(self) -> Tally {
  // Every bird is counted exactly once, and under the right heading.
  claim result.flying + result.home + result.wrong_loft == 200
  claim result.flying == @flock.birds.count(bird => bird.status is not :landed(_))
  claim result.home == @flock.birds.count(bird => bird.status == :landed(bird.home))
  claim result.wrong_loft
    == @flock.birds.count(bird => bird.status is :landed(loft) and loft != bird.home)
  claim result.stragglers == @flock.birds.count(bird => bird.status == :straggling)

  Tally.of(@flock.birds)
}

pub fn Race.score(self) -> Score {
  claim result.home == @flock.birds.count(bird => bird.status == :landed(bird.home))
  claim result.steps == @steps

  Score { home: @tally().home, steps: @steps }
}

// Returns true if the race has beaten a record.
pub fn Race.count_toward(self, edit records: Records) -> Bool {
  // A race counts toward the record of the layout that it was flown on, and toward no other.
  claim records.best_on(@course) is some(record) and not @score().beats(record)
  claim every course: Course {
    records.best_on(course) == (old records).best_on(course)
      or (are_laid_out_alike(course, @course) and records.best_on(course) == @score())
  }

  records.enter(@course, @score())
}

pub fn Race.is_over(self) -> Bool {
  claim result
    == (@steps == 90 * steps_a_second or every bird in @flock.birds { bird.status is :landed(_) })

  @steps == daylight_steps or @tally().flying == 0
}

pub fn Race.seconds(self) -> F64 { F64(@steps) * step_seconds }

pub fn Race.falcon(self) -> Falcon? { Falcon.at(try @course.layout().falcon, @seconds()) }

pub fn Race.seconds_left(self) -> Int { (daylight_steps - @steps).ceil_div(steps_a_second) }

// Returns false if the whistle is spent, or the race is over.
pub fn Race.blow_whistle(edit self) -> Bool {
  // A race has one whistle, and it's spent whether or not a bird hears it.
  claim result == (old @whistle is none and not old @is_over())
  claim if not result { identical(self, old self) }
  claim if result {
    identical(@whistle, some(Whistle { place: @leader.position, step: @steps }))
  }

  // It's heard by every straggler within 300 units of the leader, and by no other bird.
  claim every i, bird in old @flock.birds {
    is_near = distance(bird.position, @leader.position) <= 300.0
    if result {
      (@flock.birds[i].steps_to_answer > 0) == (bird.status == :straggling and is_near)
    }
  }

  // It changes nothing else, so it can't call back a bird that's going down, or rouse a landed one.
  claim every i, bird in old @flock.birds {
    identical(@flock.birds[i], Bird { ..bird, steps_to_answer: @flock.birds[i].steps_to_answer })
  }

  claim @course == old @course and @steps == old @steps and identical(@leader, old @leader)

  if @whistle is not none or @is_over() { return false }
  @whistle = Whistle { place: @leader.position, step: @steps }
  @flock.hear_whistle(@leader.position)
  true
}

// This is what the page calls, so the flock's rules are claimed again here, for any steering.
pub fn Race.step(edit self, steering: Steering) {
  // A bird leaves the flock exactly when home pulls harder than its neighbors do. The leader moves
  // first, so the birds go by where it is now.
  claim every i, bird in old @flock.birds {
    senses = sense(bird, look_around(bird, old @flock.birds, @leader), @course.layout())
    if bird.status == :following and not old @is_over() {
      (@flock.birds[i].status != :following) == (senses.home_pull > senses.neighbor_pull)
    }
  }

  // A bird peels away to its loft exactly when it's in the ring, unless its pull is NaN.
  claim every i, bird in old @flock.birds {
    senses = sense(bird, look_around(bird, old @flock.birds, @leader), @course.layout())
    is_in_ring = distance(bird.position, @course.layout().place_of(bird.home)) <= sight_range
    is_free = bird.status is :following | :straggling and not senses.neighbor_pull.is_nan()
    if is_free and not old @is_over() {
      (@flock.birds[i].status == :descending(bird.home)) == is_in_ring
    }
  }

  // A bird that has landed stays just as it is, whether it's home or at the wrong loft.
  claim every i, bird in old @flock.birds {
    if bird.status is :landed(_) { identical(@flock.birds[i], bird) }
  }

  // A bird that has begun to go down to a loft keeps on, and lands once it's there.
  claim every i, bird in old @flock.birds {
    if bird.status is :descending(loft) and not old @is_over() {
      is_there = distance(bird.position, @course.layout().place_of(loft)) <= landing_range
      @flock.birds[i].status == (if is_there { :landed(loft) } else { bird.status })
    }
  }

  // No bird lands at a loft that it hasn't flown to.
  claim every i, bird in old @flock.birds {
    if @flock.birds[i].status is :landed(loft) and bird.status is not :landed(_) {
      distance(bird.position, @course.layout().place_of(loft)) <= landing_range
    }
  }

  // A bird in the flock is safe: its next step can't take it down to a strange loft.
  claim every i, bird in old @flock.birds {
    after = @flock.birds[i].status
    if bird.status == :following {
      after is :following | :straggling or after == :descending(bird.home)
    }
  }

  // A straggler leaves the air for a strange loft only by a lure that pulls harder than home.
  claim every i, bird in old @flock.birds {
    senses = sense(bird, look_around(bird, old @flock.birds, @leader), @course.layout())
    if bird.status == :straggling {
      match @flock.birds[i].status {
        :descending(loft) if loft != bird.home =>
          senses.lure is some(lure) and lure.loft == loft and lure.pull > senses.home_pull
        :landed(_) => false
        else => true
      }
    }
  }

  // No bird goes down to a strange loft unless one was already on its way down there.
  claim every i, bird in old @flock.birds {
    if @flock.birds[i].status is :descending(loft) and loft != bird.home {
      any other in old @flock.birds { other.status == :descending(loft) }
    }
  }

  // No bird starts down to a strange loft from more than 180 units away from it.
  claim every i, bird in old @flock.birds {
    after = @flock.birds[i].status
    if after is :descending(loft) and loft != bird.home and after != bird.status {
      distance(bird.position, @course.layout().place_of(loft)) <= 180.0
    }
  }

  // Outside its ring, a straggler is gathered exactly when the flock pulls clearly harder than
  // home.
  claim every i, bird in old @flock.birds {
    senses = sense(bird, look_around(bird, old @flock.birds, @leader), @course.layout())
    if bird.status == :straggling and not senses.sees_home and not old @is_over() {
      (@flock.birds[i].status == :following) == (senses.neighbor_pull > senses.home_pull + 0.2)
    }
  }

  // No bird begins to answer after the whistle, and one that's answering goes on until it stops
  // straggling or its time is up.
  claim every i, bird in old @flock.birds {
    after = @flock.birds[i]
    if not old @is_over() {
      (after.steps_to_answer > 0) == (bird.steps_to_answer > 1 and after.status == :straggling)
    }
  }

  // A step neither blows the whistle nor gives it back.
  claim identical(@whistle, old @whistle)

  // No bird changes its home, and no race its course.
  claim every i, bird in old @flock.birds { @flock.birds[i].home == bird.home }
  claim @course == old @course

  // A result can't change, and until there is one, every step brings dusk nearer.
  claim if old @is_over() { identical(self, old self) } else { @steps == old @steps + 1 }

  if @is_over() { return }
  @leader.step(steering)
  @flock.step(Scene { layout: @course.layout(), leader: @leader, falcon: @falcon() })
  @steps += 1
  if @steps % steps_between_entries == 0 { @logbook.push(Entry.of(@leader, @flock.birds)) }
}

pub fn Race.river(self) -> List<Thread> {
  river_of(
    @flock.birds.map(bird => bird.home),
    @logbook + [Entry.of(@leader, @flock.birds)],
    @course.layout(),
  )
}
