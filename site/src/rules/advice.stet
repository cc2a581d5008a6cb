// The one thing that a player most needs to hear at each moment of a race.
import ./bird { Bird }
import ./loft { Loft }
import ./tally { Tally }

pub data Advice { words: Text, is_warning: Bool = false }

pub fn advise(birds: [Bird], has_whistle: Bool) -> Advice {
  if Loft.all.first_where(
    loft => birds.any(bird => bird.home != loft and bird.status == :descending(loft))
  ) is some(loft) {
    return Advice { words: "Strangers are going down at {loft.label}!", is_warning: true }
  }

  stragglers = Tally.of(birds).stragglers
  if stragglers > 0 {
    remedy = if has_whistle { "Whistle, or fly close" } else { "Fly close" }
    words = if stragglers == 1 {
      "1 straggler is circling. {remedy} to gather it."
    } else {
      "{stragglers} stragglers are circling. {remedy} to gather them."
    }

    return Advice { words, is_warning: true }
  }

  if birds.first_where(bird => bird.status is :descending(_)) is some(bird) {
    return Advice { words: "{bird.home.label}'s birds are peeling away. Hold your line." }
  }

  Advice { words: "Turn in open country, and fly straight through the rings." }
}
