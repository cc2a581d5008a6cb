// The player's courses, as they're listed and as they're saved.
import json { Json }

import ./design { Design, Name }
import ./plan { Plan }
import ./plan_code { code_of, read_code }

// `key` is where a course is stored, and `number` its turn in the list. An edit changes neither.
pub data ShelfEntry { key: Text, number: Int, design: Design }

data Saved { number: Int, name: Text, layout: Text }
Saved is Json { is_saved = true }

pub fn ShelfEntry.saved_text(self) -> Text {
  json.encode(Saved { number: @number, name: @design.name.text, layout: code_of(@design.plan) })
}

// It's none for a course that's damaged, or that breaks a limit.
pub fn ShelfEntry.from_saved(key: Str, text: Str) -> ShelfEntry? {
  saved = try json.try_decode<Saved>(text)
  design = Design { name: try Name.of(saved.name), plan: try read_code(saved.layout) }
  ShelfEntry { key, number: saved.number, design }
}

pub type Shelf { pub readonly entries: List<ShelfEntry> }
  // The list holds a layout once.
  claim every later in 0..@entries.size {
    every earlier in 0..later { @entries[earlier].design.plan != @entries[later].design.plan }
  }

// Two tabs can save one layout at the same moment, and then just one of the two is listed.
pub fn Shelf.of(found: [ShelfEntry]) -> Shelf {
  // The oldest comes first, and no layout is left out.
  claim every i in 1..result.entries.size {
    result.entries[i - 1].number <= result.entries[i].number
  }

  claim every entry in found { result.holding(entry.design.plan) is not none }

  var entries = List<ShelfEntry>()
  for entry in found.sorted_by(entry => entry.number) {
    if not entries.any(listed => listed.design.plan == entry.design.plan) { entries.push(entry) }
  }

  Shelf { entries }
}

pub fn Shelf.at(self, key: Str) -> ShelfEntry? { @entries.first_where(entry => entry.key == key) }

pub fn Shelf.holding(self, plan: Plan) -> ShelfEntry? {
  @entries.first_where(entry => entry.design.plan == plan)
}

pub data AlreadyListed { name: Text }

// What to store under `key`. It takes the place of the course that's there, or else goes last.
pub fn Shelf.entry_for(self, key: Str, design: Design) -> ShelfEntry {
  // It's refused just when another course has that layout.
  claim fails == any other in @entries { other.key != key and other.design.plan == design.plan }
  claim if succeeds { result.key == key and result.design == design }

  if @holding(design.plan) is some(other) and other.key != key {
    fail AlreadyListed { name: other.design.name.text }
  }

  // Only storage that's been tampered with can have the largest number, which is then shared.
  last = @entries.last()?.number else 0
  ShelfEntry { key, number: @at(key)?.number else (last.checked_add(1) else last), design }
}
