// Counting the birds. Every count that the page shows comes from here.
import ./bird { Bird }
import ./loft { Loft }
import ./promises { counts_each_bird_once }

// The stragglers are some of those that are flying.
pub data Tally { flying: Int = 0, home: Int = 0, wrong_loft: Int = 0, stragglers: Int = 0 }

pub fn Tally.of(birds: [Bird]) -> Tally {
  claim counts_each_bird_once(result, birds)

  var tally = Tally {}
  for bird in birds {
    match bird.status {
      :landed(loft) if loft == bird.home => tally.home += 1
      :landed(_) => tally.wrong_loft += 1
      else => tally.flying += 1
    }

    if bird.status == :straggling { tally.stragglers += 1 }
  }

  tally
}

// Counts the birds that belong to a loft, wherever they are.
pub fn Tally.of_loft(birds: [Bird], loft: Loft) -> Tally {
  claim result.flying + result.home + result.wrong_loft == birds.count(bird => bird.home == loft)
  claim result.flying == birds.count(bird => bird.home == loft and bird.status is not :landed(_))
  claim result.home == birds.count(bird => bird.home == loft and bird.status == :landed(loft))
  claim result.wrong_loft
    == birds.count(bird => bird.home == loft and bird.status is :landed(other) and other != loft)

  Tally.of(birds.filter(bird => bird.home == loft))
}
