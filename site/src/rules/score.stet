// How races are ranked.
import json { Json }

import ./course { Course }
import ./leader { steps_a_second }
import ./record_key { are_laid_out_alike, key_of, keys_go_by_layout }

pub table Rosette | label: Str | birds_home: Int {
  gold            | "Gold"     | 200
  silver          | "Silver"   | 185
  bronze          | "Bronze"   | 150
}

pub data Score { home: Int, steps: Int } where 0 <= home <= 200 and steps >= 0
pub Score is Json

pub fn Score.rosette(self) -> Rosette? {
  Rosette.all.first_where(rosette => @home >= rosette.birds_home)
}

pub fn Score.time(self) -> Text { "{(F64(@steps) / F64(steps_a_second)).to_fixed(1)} s" }

pub fn Score.beats(self, other: Score) -> Bool {
  // Birds home count first, and time only settles a tie.
  claim if @home == other.home {
    result == (@steps < other.steps)
  } else {
    result == (@home > other.home)
  }

  @home > other.home or (@home == other.home and @steps < other.steps)
}

// The best score on each layout, by its course's key.
pub data Records { best: Map<Text, Score> = Map() }
pub Records is Json

pub fn read_records(text: Str) -> Records? {
  records = json.try_decode<Records>(text) else return salvage(text)
  records
}

// Reads each score by itself, so that one that's damaged doesn't take the others with it.
fn salvage(text: Str) -> Records? {
  saved = json.parse(text) catch _ { return none }
  var records = Records {}
  for member in (try saved.at("best").as_object()).list() {
    score = json.try_decode<Score>(member.value.json()) else continue
    records.best[member.name] = score
  }

  records
}

pub fn Records.best_on(self, course: Course) -> Score? { @best.get(key_of(course)) }

// Returns true if the score is better than one that was there before.
pub fn Records.enter(edit self, course: Course, score: Score) -> Bool {
  // A record never gets worse, on this course or any other.
  claim every name, before in old @best {
    @best.get(name) is some(after) and after.home >= before.home and not before.beats(after)
  }

  claim @best_on(course) is some(record) and not score.beats(record)

  // The score becomes its course's record if it's the first or the best, and is never another's.
  claim result == (old @best_on(course) is some(before) and score.beats(before))
  claim if result or old @best_on(course) is none {
    @best_on(course) == score
  } else {
    identical(self, old self)
  }

  // Every course with that layout shows the same record, whatever it's called. No other's changes.
  claim every other: Course {
    if are_laid_out_alike(other, course) {
      @best_on(other) == @best_on(course)
    } else {
      @best_on(other) == (old self).best_on(other)
    }
  }

  prove every other: Course {
    (key_of(other) == key_of(course)) == are_laid_out_alike(other, course)
  } by {
    keys_go_by_layout(other, course)
  }

  had_record = @best.has(key_of(course))
  if @best_on(course) is some(record) and not score.beats(record) { return false }
  @best[key_of(course)] = score
  had_record
}
