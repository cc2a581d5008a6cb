import ./bird { Bird }
import ./choice { Status }
import ./course { Course, the_four }
import ./fixtures { past_poppy }
import ./leader { Leader }
import ./logbook { Sighting }
import ./pilot { Pilot }
import ./plane { point }
import ./race { Race }

// The leader flies east along y = 500. Poppy is to the south, and the other lofts are to the north.
const north = point(900.0, 300.0)

const north_and_south = Layout {
  truck: point(0.0, 500.0),
  heading: 0.0,
  lofts: [point(900.0, 700.0), north, north, north, north, north],
}

// Every bird flies 30 units south of the leader, and does what `status` says at each entry.
fn eastward(birds: Size, status: fn(Int, Int) -> Status) -> List<LogEntry> {
  List.filled_by(120, entry => LogEntry {
    leader: Leader { position: point(F64(entry) * 10.0, 500.0), heading: 0.0 },
    sightings: List.filled_by(birds, bird => Sighting {
      position: point(F64(entry) * 10.0, 530.0),
      status: status(bird, entry),
    }),
  })
}

// How far south of the leader's path each thread is at an entry.
fn offsets(threads: [Thread], entry: Int) -> List<F64> {
  threads.map(thread => (thread.points[entry + 1].y - 500.0).round_to(2))
}

test "followers run side by side, by color, on the side that their loft is on" {
  threads = river_of([:poppy, :fern, :poppy], eastward(3, (_, _) => :following), north_and_south)
  expect threads.map(thread => thread.home) == [:fern, :poppy, :poppy]
  expect offsets(threads, 60) == [-0.44, 0.0, 0.44]
}

test "a straggler leaves the river, which narrows, and comes back to it when it's gathered" {
  logbook = eastward(2, (bird, entry) => if bird == 0 and 30 <= entry < 80 {
    :straggling
  } else {
    :following
  })

  threads = river_of([:poppy, :fern], logbook, north_and_south)
  expect offsets(threads, 55) == [0.0, 30.0]
  expect offsets(threads, 105) == [-0.22, 0.22]
}

test "after a careless race, each bird's thread runs from the truck to the loft that it landed at" {
  var race = Race(:valley)
  for step in 0..400 {
    race.step(if step < 80 { :straight } else { :bank(1.0) })
  }

  (birds, valley) = (race.flock.birds, race.course.layout())
  threads = race.river()
  expect race.tally().wrong_loft > 0
  expect threads.size == 200 and threads.all(thread => thread.points[0] == valley.truck)
  for home in Loft.all {
    for loft in Loft.all {
      drawn = threads.count(
        thread => thread.home == home and thread.points.last() == valley.place_of(loft)
      )
      expect drawn == birds.count(bird => bird.home == home and bird.status == :landed(loft))
    }
  }
}

// A place that a loft's branch of the river has to pass.
data Glimpse { home: Loft, place: Point, leeway: F64 }

// A follower's lane is up to 44 units from the leader's path, and 20 more allow for smoothing.
fn glimpse_of(bird: Bird, path_so_far: [Point]) -> Glimpse {
  if bird.status != :following {
    return Glimpse { home: bird.home, place: bird.position, leeway: 20.0 }
  }

  abreast = path_so_far.min_by(place => distance(place, bird.position)) else panic("no path")
  Glimpse { home: bird.home, place: abreast, leeway: 64.0 }
}

test "on every course, each branch passes where its birds flew, and ends at their loft" {
  set_time_limit(120s)
  var race = Race(each(the_four)), pilot = Pilot()
  var glimpses = List<Glimpse>(), path = List<Point>()
  while not race.is_over() {
    race.step(pilot.steer(race))
    path.push(race.leader.position)
    glimpses.push(glimpse_of(race.flock.birds[race.steps % 200], path))
  }

  (threads, country) = (race.river(), race.course.layout())
  for loft in Loft.all {
    expect threads.count(thread => thread.home == loft) == loft.birds
  }

  for thread in threads {
    expect thread.points.first() == country.truck
    expect thread.points.last() == country.place_of(thread.home)
  }

  for glimpse in glimpses {
    expect threads.any(
      thread => thread.home == glimpse.home
        and thread.points.any(drawn => distance(drawn, glimpse.place) < glimpse.leeway)
    )
  }
}

test "a race that's ended between two entries of the logbook still shows its last landing" {
  var race = Race(:valley), landings = 0
  poppy = race.course.layout().place_of(:poppy)
  while landings < 8 {
    race.step(:toward(past_poppy))
    expect not race.is_over()
    if race.tally().home == landings { continue }
    landings = race.tally().home
    expect race.river().count(thread => thread.points.last() == poppy) == landings
  }
}
