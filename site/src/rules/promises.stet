// The rules that every bird keeps, written apart from the code that flies and counts them. They're
// proved of `Race.step` and `Race.tally`, which the page calls, for any course and any steering.
// The whistle's rules are claimed in race.stet, since they need the race's clock.
import ./bird { Bird }
import ./choice { Senses }
import ./layout { Layout }
import ./leader { Leader }
import ./loft { Loft }
import ./plane { distance }
import ./senses { landing_range, look_around, sense, sight_range }
import ./tally { Tally }

// One step of one bird, with what it sensed and the flock that it saw beforehand.
spec data Move { before: Bird, after: Bird, senses: Senses, flock: [Bird], layout: Layout }

spec fn Move.gap_to(self, loft: Loft) -> F64 { distance(@before.position, @layout.place_of(loft)) }

// The three rules of SPEC.md

// A bird leaves the flock exactly when home pulls harder than its neighbors do.
spec fn Move.leaves_when_home_pulls_harder(self) -> Bool {
  if @before.status == :following {
    (@after.status != :following) == (@senses.home_pull > @senses.neighbor_pull)
  }
}

// Every bird is counted exactly once, and under the right heading.
pub spec fn counts_each_bird_once(tally: Tally, birds: [Bird]) -> Bool {
  tally.flying + tally.home + tally.wrong_loft == birds.size
    and tally.flying == birds.count(bird => bird.status is not :landed(_))
    and tally.home == birds.count(bird => bird.status == :landed(bird.home))
    and tally.wrong_loft == birds.count(bird => bird.status is :landed(loft) and loft != bird.home)
    and tally.stragglers == birds.count(bird => bird.status == :straggling)
}

// A bird that has landed, at home or at the wrong loft, never takes off again, or moves at all.
spec fn Move.stays_landed(self) -> Bool {
  if @before.status is :landed(_) { identical(@after, @before) }
}

// Going home

spec fn Move.keeps_its_home(self) -> Bool { @after.home == @before.home }

// A bird peels away to its loft exactly when it's in the ring, however tight the flock is. That no
// pull is ever NaN is only tested.
spec fn Move.peels_away_in_its_ring(self) -> Bool {
  if @before.status is :following | :straggling and not @senses.neighbor_pull.is_nan() {
    (@after.status == :descending(@before.home)) == (@gap_to(@before.home) <= sight_range)
  }
}

// A bird that has begun to go down to a loft keeps on, and lands once it's there.
spec fn Move.keeps_going_down(self) -> Bool {
  if @before.status is :descending(loft) {
    @after.status == (if @gap_to(loft) <= landing_range { :landed(loft) } else { @before.status })
  }
}

// Going astray

// A bird in the flock can't land in its next step, or start down to a strange loft.
spec fn Move.is_safe_in_the_flock(self) -> Bool {
  if @before.status == :following {
    @after.status is :following | :straggling or @after.status == :descending(@before.home)
  }
}

// A straggler can't land in its next step either. It starts down to a strange loft only by a lure
// that pulls harder than home.
spec fn Move.strays_only_for_a_lure(self) -> Bool {
  if @before.status == :straggling {
    match @after.status {
      :descending(loft) if loft != @before.home =>
        @senses.lure is some(lure) and lure.loft == loft and lure.pull > @senses.home_pull
      :landed(_) => false
      else => true
    }
  }
}

// No bird goes down to a strange loft unless one was already on its way down there.
spec fn Move.strays_only_after_another(self) -> Bool {
  if @after.status is :descending(loft) and loft != @before.home {
    any other in @flock { other.status == :descending(loft) }
  }
}

// No bird starts down to a strange loft from more than 180 units away from it.
spec fn Move.strays_only_near_a_loft(self) -> Bool {
  if @after.status is :descending(loft) and loft != @before.home {
    @after.status == @before.status or @gap_to(loft) <= 180.0
  }
}

// Coming back

// Outside its ring, a straggler is gathered exactly when the flock pulls clearly harder than home.
spec fn Move.rejoins_a_stronger_flock(self) -> Bool {
  if @before.status == :straggling and not @senses.sees_home {
    (@after.status == :following) == (@senses.neighbor_pull > @senses.home_pull + 0.2)
  }
}

// Whether one step of the flock keeps all of those. A rule is proved only if it's listed here.
pub spec fn keeps_promises(before: [Bird], after: [Bird], leader: Leader, layout: Layout) -> Bool {
  every i, bird in before {
    senses = sense(bird, look_around(bird, before, leader), layout)
    move = Move { before: bird, after: after[i], senses, flock: before, layout }
    move.leaves_when_home_pulls_harder()
      and move.stays_landed()
      and move.keeps_its_home()
      and move.peels_away_in_its_ring()
      and move.keeps_going_down()
      and move.is_safe_in_the_flock()
      and move.strays_only_for_a_lure()
      and move.strays_only_after_another()
      and move.strays_only_near_a_loft()
      and move.rejoins_a_stronger_flock()
  }
}
