// One of the two hundred, and how it flies.
import ./choice { Status }
import ./leader { step_seconds }
import ./loft { Loft }
import ./plane { Point }

pub data Bird {
  home: Loft,
  status: Status = :following,
  position: Point,
  velocity: Point,
  // How hard home pulls when it's far away. Some birds are keener than others.
  keenness: F64 = 0.3,
  // Where the bird likes to fly, from 0 at the head of the flock to 1 at its tail.
  rank: F64 = 0.5,
  // How many more steps it will answer the whistle for, if it's still straggling.
  steps_to_answer: Size = 0,
}

// How quickly a bird's velocity comes round to the one that it wants, as a share each second.
const agility = 3.2

pub fn Bird.has_landed(self) -> Bool { @status is :landed(_) }

pub fn Bird.is_answering(self) -> Bool { @steps_to_answer > 0 }

pub fn Bird.fly(edit self, wanted_velocity: Point) {
  @velocity += (wanted_velocity - @velocity) * (agility * step_seconds)
  @position += @velocity * step_seconds
}
