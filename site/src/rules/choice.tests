fn pulled(home: F64, neighbors: F64) -> Senses {
  Senses { home_pull: home, neighbor_pull: neighbors }
}

test "a follower stays on a tie, and leaves when home pulls harder" {
  expect choose(:following, :fern, pulled(0.5, 0.5)) == :following
  expect choose(:following, :fern, pulled(0.51, 0.5)) == :straggling
}

test "a bird that leaves in sight of its loft goes down to it" {
  senses = Senses { ..pulled(0.9, 0.5), sees_home: true }
  expect choose(each(Status.following, Status.straggling), :fern, senses) == :descending(:fern)
}

test "a straggler rejoins a flock that pulls clearly harder than home" {
  expect choose(:straggling, :fern, pulled(0.3, 0.4)) == :straggling
  expect choose(:straggling, :fern, pulled(0.3, 0.6)) == :following
}

test "a straggler goes down with strangers only if they pull harder than home" {
  weak = Senses { ..pulled(0.3, 0.0), lure: Lure { loft: :poppy, pull: 0.2 } }
  strong = Senses { ..pulled(0.3, 0.0), lure: Lure { loft: :poppy, pull: 0.4 } }
  expect choose(:straggling, :fern, weak) == :straggling
  expect choose(:straggling, :fern, strong) == :descending(:poppy)
}

test "a bird on its way down can't be called back, and lands when it gets there" {
  expect choose(:descending(:poppy), :fern, pulled(0.3, 0.9)) == :descending(:poppy)
  arrived = Senses { ..pulled(0.3, 0.9), is_at_landing: true }
  expect choose(:descending(:poppy), :fern, arrived) == :landed(:poppy)
}

test "neither the sight of home nor another lure turns a bird that's on its way down" {
  tempted = Senses {
    ..pulled(1.0, 0.0),
    sees_home: each(true, false),
    lure: Lure { loft: :thistle, pull: 9.0 },
  }

  expect choose(:descending(:poppy), :fern, tempted) == :descending(:poppy)
}

test "a straggler that sees home ignores the flock and any lure, and else prefers the flock" {
  torn = Senses { ..pulled(0.3, 0.9), lure: Lure { loft: :poppy, pull: 9.0 } }
  expect choose(:straggling, :fern, Senses { ..torn, sees_home: true }) == :descending(:fern)
  expect choose(:straggling, :fern, torn) == :following
}
