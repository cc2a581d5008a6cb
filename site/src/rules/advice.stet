// The one thing that a player most needs to hear at each moment of a race.
import ./bird { Bird }
import ./loft { Loft, flock_size }
import ./tally { Tally }

pub data Advice { words: Text, is_warning: Bool = false }

// The panel keeps room for these words, whatever the advice is.
pub const longest_advice: Text = circling(flock_size, true)

pub fn advise(birds: [Bird], has_whistle: Bool) -> Advice {
  if Loft.all.first_where(
    loft => birds.any(bird => bird.home != loft and bird.status == :descending(loft))
  ) is some(loft) {
    return Advice { words: "Strangers are going down at {loft.label}!", is_warning: true }
  }

  stragglers = Tally.of(birds).stragglers
  if stragglers > 0 {
    return Advice { words: circling(stragglers, has_whistle), is_warning: true }
  }

  if birds.first_where(bird => bird.status is :descending(_)) is some(bird) {
    return Advice { words: "{bird.home.label}'s birds are peeling away. Hold your line." }
  }

  Advice { words: "Turn in open country, and fly straight through the rings." }
}

fn circling(stragglers: Int, has_whistle: Bool) -> Text {
  remedy = if has_whistle { "Whistle, or fly close" } else { "Fly close" }
  if stragglers == 1 {
    "1 straggler is circling. {remedy} to gather it."
  } else {
    "{stragglers} stragglers are circling. {remedy} to gather them."
  }
}
