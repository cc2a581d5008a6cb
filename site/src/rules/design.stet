// A course that a player has made: its name and its layout.
import unicode

import ./plan { Plan }

pub const longest_name = 24

// A character is what a reader would count as one, such as a letter with its accent, or a flag.
pub type Name { pub readonly text: Text }
  claim 1 <= unicode.grapheme_count(@text) <= 24

pub fn Name.of(typed: Str) -> Name? {
  claim if 1 <= unicode.grapheme_count(unicode.trim(typed)) <= 24 {
    result?.text == unicode.trim(typed)
  } else {
    result is none
  }

  text = unicode.trim(typed)
  if 1 <= unicode.grapheme_count(text) <= longest_name { Name { text } } else { none }
}

pub data Design { name: Name, plan: Plan }
