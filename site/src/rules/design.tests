import ./plan_code { read_code }

pub fn design_of(name: Str, code: Str) -> Design {
  Design {
    name: Name.of(name) else panic("bad name"),
    plan: read_code(code) else panic("bad code"),
  }
}

// The Long Valley, with Marigold moved to (720, 850).
pub const pims_code = "110.800_345_480.850_720.850_1260.590_1020.150_620.360_230.200_none"

// These are at the limits. The truck faces into a corner or an edge, and the lofts are as far out
// or as tight as they can be. The falcon's circle touches two edges, or runs over the truck.
pub const awkward_codes: List<Text> = [
  "100.100_225_340.140_1260.140_140.860_1260.860_700.860_700.140_none",
  "1300.500_0_140.140_380.140_620.140_140.380_380.380_620.380_none",
  "100.500_180_340.500_580.500_820.500_1060.500_1260.140_1260.860_350.500",
  "700.900_90_140.140_140.380_140.620_140.860_1260.140_1260.860_250.250",
]

test "a name has 1 to 24 characters, once it's trimmed" {
  expect Name.of(" Mr Pim's drop? ")?.text == "Mr Pim's drop?"
  for blank in ["", "   ", "\u{a0}\u{3000}"] { expect Name.of(blank) is none }
  for character in ["a", "é", "e\u{301}", "鳩", "🇮🇪"] {
    expect Name.of(" {character.repeat(24)} ")?.text == character.repeat(24)
    expect Name.of(character.repeat(25)) is none
  }
}
