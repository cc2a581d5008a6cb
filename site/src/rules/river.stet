// Turns a race into a river, with a thread for each bird. While a bird is in the flock, its thread
// runs in a lane along the leader's path, beside those of its own loft. So the river's width is the
// number of birds that were following. Once a bird has left, its thread goes where it really flew.
import ./layout { Layout }
import ./loft { Loft }
import ./logbook { LogEntry }
import ./plane { Point, direction, distance }

const lane_width = 0.44

// A follower is never more than this many entries of the logbook behind the leader.
const longest_lag = 36

const smoothing_passes = 14

pub data Thread { home: Loft, points: List<Point> }

// A bird is either level with where the leader was at some entry, or off by itself.
type Waypoint = abreast(entry: Int) | alone(Point)

// `parting` is the last entry that the bird came abreast of.
data Journey { home: Loft, waypoints: List<Waypoint> = [], parting: Int = 0 }

// The threads run from the river's left bank to its right.
pub fn river_of(homes: [Loft], logbook: [LogEntry], layout: Layout) -> List<Thread> {
  journeys = List.filled_by(homes.size, bird => journey_of(bird, homes[bird], logbook, layout))
  widths = count_lanes(journeys, logbook.size)
  var lanes_taken = List.filled(logbook.size, 0), threads = List<Thread>()
  for journey in from_left_to_right(journeys, logbook, layout) {
    var points: List<Point> = [layout.truck]
    for waypoint in journey.waypoints {
      match waypoint {
        :alone(place) => points.push(place)
        :abreast(entry) => {
          points.push(in_lane(logbook[entry], lanes_taken[entry], widths[entry]))
          lanes_taken[entry] += 1
        }
      }
    }

    threads.push(Thread { home: journey.home, points: smoothed(points) })
  }

  threads
}

fn journey_of(bird: Int, home: Loft, logbook: [LogEntry], layout: Layout) -> Journey {
  var journey = Journey { home }
  for now, entry in logbook {
    sighting = entry.sightings[bird]
    match sighting.status {
      :following => journey.follow(sighting.position, logbook[..now + 1])
      :landed(loft) => {
        journey.waypoints.push(:alone(layout.place_of(loft)))
        break
      }
      else => journey.waypoints.push(:alone(sighting.position))
    }
  }

  journey
}

// Takes the journey along the leader's path, as far as the point that's nearest the bird.
fn Journey.follow(edit self, place: Point, so_far: [LogEntry]) {
  var nearest = max(@parting, so_far.size - longest_lag)
  for entry in nearest + 1..so_far.size {
    gap = distance(so_far[entry].leader.position, place)
    if gap < distance(so_far[nearest].leader.position, place) { nearest = entry }
  }

  first = if @waypoints.last() is some(:abreast(_)) { @parting + 1 } else { nearest }
  for entry in first..=nearest { @waypoints.push(:abreast(entry)) }
  @parting = nearest
}

fn count_lanes(journeys: [Journey], entries: Size) -> List<Int> {
  var counts = List.filled(entries, 0)
  for journey in journeys {
    for waypoint in journey.waypoints {
      if waypoint is :abreast(entry) { counts[entry] += 1 }
    }
  }

  counts
}

// The birds that leave first are nearest the bank that they leave by, so that branches don't cross.
fn from_left_to_right(journeys: [Journey], logbook: [LogEntry], layout: Layout) -> List<Journey> {
  bands =
    Loft.all.map(loft => journeys.filter(one => one.home == loft).sorted_by(one => one.parting))
  var left = List<Journey>(), right = List<Journey>()
  for band in bands
      .filter(band => not band.is_empty())
      .sorted_by(band => band[band.size / 2].parting) {
    typical = band[band.size / 2]
    leader = logbook[typical.parting].leader
    is_left = direction(leader.heading).cross(layout.place_of(typical.home) - leader.position) < 0.0
    if is_left { left.extend(band) } else { right.extend(band) }
  }

  left + right.reversed()
}

fn in_lane(entry: LogEntry, lane: Int, lanes: Int) -> Point {
  offset = (F64(lane) - F64(lanes - 1) / 2.0) * lane_width
  entry.leader.position + direction(entry.leader.heading).perpendicular() * offset
}

// Rounds off the corners, and leaves both ends where they are.
fn smoothed(take points: List<Point>) -> List<Point> {
  for _ in 0..smoothing_passes {
    for i in 1..points.size - 1 {
      points[i] = points[i].mix(points[i - 1].mix(points[i + 1], 0.5), 0.5)
    }
  }

  points
}
