// How a bird makes up its mind. Every change in what a bird is doing is decided here.
import ./loft { Loft }

// A bird that descends to a loft, or has landed at one, may have picked the wrong one.
pub type Status = following | straggling | descending(Loft) | landed(Loft)

// All that a bird notices at one moment. Its pulls are on one scale, where a flock's is under 1.
pub data Senses {
  home_pull: F64,
  neighbor_pull: F64,
  sees_home: Bool = false,
  lure: Lure? = none,
  is_at_landing: Bool = false,
}

// The pull of the birds nearby that are going down to someone else's loft.
pub data Lure { loft: Loft, pull: F64 }

// It takes more to win a bird back than to keep it, or one on the fringe would flicker in and out.
const rejoining_margin = 0.2

pub fn choose(status: Status, home: Loft, senses: Senses) -> Status {
  // A bird leaves the flock when home pulls harder than its neighbors do, and at no other time.
  claim if status == :following {
    (result != :following) == (senses.home_pull > senses.neighbor_pull)
  }

  // A bird that has landed stays where it is.
  claim if status is :landed(_) { result == status }

  // A bird that has begun to go down can't be called back, even by the sight of its own loft.
  claim if status is :descending(loft) {
    result == (if senses.is_at_landing { :landed(loft) } else { status })
  }

  // A bird lands only at the loft that it was descending to, and only once it's there.
  claim if result is :landed(loft) and result != status {
    status == :descending(loft) and senses.is_at_landing
  }

  // Only a straggler can be led astray, so a bird that's kept in the flock is safe.
  claim if result is :descending(loft) and loft != home and result != status {
    status == :straggling
  }

  // Even then, it takes a lure to that very loft, which pulls harder than a home that's out of
  // sight.
  claim if result is :descending(loft) and loft != home and result != status {
    senses.lure is some(lure)
      and lure.loft == loft
      and lure.pull > senses.home_pull
      and not senses.sees_home
  }

  // A bird that's loose, or has just come loose, goes down to its own loft as soon as it sees it.
  claim if status == :straggling or (status == :following and result != :following) {
    if senses.sees_home { result == :descending(home) }
  }

  // A straggler is never gathered while its home pulls harder than its neighbors do.
  claim if status == :straggling and result == :following {
    not (senses.home_pull > senses.neighbor_pull)
  }

  // Out of sight of home, it's always gathered by a flock that pulls clearly harder.
  claim if status == :straggling and not senses.sees_home {
    (result == :following) == (senses.neighbor_pull > senses.home_pull + 0.2)
  }

  match status {
    :following if senses.home_pull > senses.neighbor_pull => {
      if senses.sees_home { :descending(home) } else { :straggling }
    }
    :straggling => choose_alone(home, senses)
    :descending(loft) if senses.is_at_landing => :landed(loft)
    else => status
  }
}

fn choose_alone(home: Loft, senses: Senses) -> Status {
  if senses.sees_home { return :descending(home) }
  if senses.neighbor_pull > senses.home_pull + rejoining_margin { return :following }
  if senses.lure is some(lure) and lure.pull > senses.home_pull { return :descending(lure.loft) }
  :straggling
}
