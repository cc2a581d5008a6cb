// How races are ranked.
import json { Json }

import ./leader { steps_a_second }

pub table Rosette | label: Str | birds_home: Int {
  gold            | "Gold"     | 200
  silver          | "Silver"   | 185
  bronze          | "Bronze"   | 150
}

pub data Score { home: Int, steps: Int } where 0 <= home <= 200 and steps >= 0
pub Score is Json

pub fn Score.rosette(self) -> Rosette? {
  Rosette.all.first_where(rosette => @home >= rosette.birds_home)
}

pub fn Score.time(self) -> Text { "{(F64(@steps) / F64(steps_a_second)).to_fixed(1)} s" }

pub fn Score.beats(self, other: Score) -> Bool {
  @home > other.home or (@home == other.home and @steps < other.steps)
}

// The best score on each course, by the course's name.
pub data Records { best: Map<Text, Score> = Map() }
pub Records is Json

// Returns true if the score is better than one that was there before.
pub fn Records.enter(edit self, course: Str, score: Score) -> Bool {
  // A record never gets worse, on this course or any other.
  claim every name, before in old @best {
    @best.get(name) is some(after) and after.home >= before.home and not before.beats(after)
  }

  claim @best.get(course) is some(record) and not score.beats(record)

  had_record = @best.has(course)
  if @best.get(course) is some(record) and not score.beats(record) { return false }
  @best[course] = score
  had_record
}
