import ./plan_code { read_code }

pub fn design_of(name: Str, code: Str) -> Design {
  Design {
    name: Name.of(name) else panic("bad name"),
    plan: read_code(code) else panic("bad code"),
  }
}

// The Long Valley, with Marigold moved to (720, 850).
pub const pims_code = "110.800_345_480.850_720.850_1260.590_1020.150_620.360_230.200_none"

test "a name has 1 to 24 characters, once it's trimmed" {
  expect Name.of(" Mr Pim's drop? ")?.text == "Mr Pim's drop?"
  for blank in ["", "   ", "\u{a0}\u{3000}"] { expect Name.of(blank) is none }
  for character in ["a", "é", "e\u{301}", "鳩", "🇮🇪"] {
    expect Name.of(" {character.repeat(24)} ")?.text == character.repeat(24)
    expect Name.of(character.repeat(25)) is none
  }
}
