test "a name has 1 to 24 characters, once it's trimmed" {
  expect Name.of(" Mr Pim's drop? ")?.text == "Mr Pim's drop?"
  for blank in ["", "   ", "\u{a0}\u{3000}"] { expect Name.of(blank) is none }
  for character in ["a", "é", "e\u{301}", "鳩", "🇮🇪"] {
    expect Name.of(" {character.repeat(24)} ")?.text == character.repeat(24)
    expect Name.of(character.repeat(25)) is none
  }
}
