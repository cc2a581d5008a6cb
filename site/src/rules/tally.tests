import ./choice { Status }
import ./plane { point }

fn bird_of(home: Loft, status: Status) -> Bird {
  Bird { home, status, position: point(0.0, 0.0), velocity: point(0.0, 0.0) }
}

test "a bird on its way down is still flying, and a stray counts against its own loft" {
  birds = [
    bird_of(:fern, :straggling), bird_of(:fern, :descending(:poppy)),
    bird_of(:fern, :landed(:poppy)), bird_of(:poppy, :following), bird_of(:poppy, :landed(:poppy)),
    bird_of(:poppy, :landed(:poppy)),
  ]
  expect Tally.of(birds) == Tally { flying: 3, home: 2, wrong_loft: 1, stragglers: 1 }
  expect Tally.of_loft(birds, :fern) == Tally { flying: 2, wrong_loft: 1, stragglers: 1 }
  expect Tally.of_loft(birds, :thistle) == Tally {}
}
