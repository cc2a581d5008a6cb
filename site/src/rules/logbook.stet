// Where everyone was during a race, which is what the final map is drawn from.
import ./bird { Bird }
import ./choice { Status }
import ./leader { Leader }
import ./plane { Point }

pub const steps_between_entries = 4

pub data Sighting { position: Point, status: Status }

// The sightings are in the order of the flock's birds.
pub data LogEntry { leader: Leader, sightings: List<Sighting> }

pub fn LogEntry.of(leader: Leader, birds: [Bird]) -> LogEntry {
  LogEntry {
    leader,
    sightings: birds.map(bird => Sighting { position: bird.position, status: bird.status }),
  }
}
