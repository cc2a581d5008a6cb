import ./course { the_four }
import ./fixtures { awkward_courses, open_race_at, scatter_until }
import ./map { nearest_on_map }
import ./plane { distance, point }
import ./race { Race }

fn answering(race: Race) -> Int { race.flock.birds.count(bird => bird.is_answering()) }

test "without a whistle, a hard turn leaves 127 circling, and 100 of them 6 seconds later" {
  var race = open_race_at(8)
  expect race.tally().stragglers == 127 and answering(race) == 0
  scatter_until(edit race, 14)
  expect race.tally().stragglers == 100 and race.tally().flying == 200
}

test "a whistle just after the turn is heard by every straggler, and gathers them all" {
  var race = open_race_at(8)
  expect race.blow_whistle() and answering(race) == 127
  expect race.whistle is some(whistle) and distance(whistle.place, point(595.0, 402.0)) < 1.0
  scatter_until(edit race, 12)
  expect race.tally().stragglers == 0 and race.tally().flying == 200
}

test "a late whistle gathers those in earshot, and the rest go on circling" {
  var race = open_race_at(10)
  expect race.tally().stragglers == 101
  before = copy race
  expect race.blow_whistle() and answering(race) == 88
  scatter_until(edit race, 14)
  for i, bird in before.flock.birds {
    is_far = bird.status == :straggling and distance(bird.position, before.leader.position) > 300.0
    expect race.flock.birds[i].status == (if is_far { :straggling } else { :following })
  }

  expect race.tally().stragglers == 13
}

test "a whistle that no bird hears changes no flight, and is spent all the same" {
  var race = open_race_at(1)
  expect race.blow_whistle() and answering(race) == 0
  scatter_until(edit race, 8)
  expect not race.blow_whistle()
  scatter_until(edit race, 14)
  expect race.flock.birds == open_race_at(14).flock.birds
}

test "a race that's over can't be whistled in" {
  var race = open_race_at(0)
  while not race.is_over() { race.step(:straight) }
  expect not race.blow_whistle() and race.whistle is none
}

// These go by how the birds move, and not by what they're marked as doing.
test "a whistle by a loft or the falcon makes no bird jump, or hurry unless it heard" {
  set_time_limit(120s)
  var race = Race(each(the_four + awkward_courses()))
  for step in 0..each(150, 210) {
    race.step(if step < 90 { :straight } else { :bank(-1.0) })
  }

  start = copy race
  expect race.blow_whistle()
  for step in 0..180 {
    before = copy race.flock.birds
    race.step(:bank(0.3))
    for i, bird in race.flock.birds {
      expect distance(before[i].position, bird.position) < 14.0

      // Left to itself, a straggler slows to a wheel of 46 a second, and edges aside at 30.
      first = start.flock.birds[i]
      heard =
        first.status == :straggling and distance(first.position, start.leader.position) <= 300.0
      is_left_alone = bird.status == :straggling
        and bird.position == nearest_on_map(bird.position)
        and (race.falcon()?.scare(before[i].position).length() else 0.0) == 0.0
      if is_left_alone and not (heard and step < 120) {
        expect bird.velocity.length() < max(before[i].velocity.length(), 90.0)
      }
    }
  }
}
