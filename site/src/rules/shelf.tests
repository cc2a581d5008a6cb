import ./fixtures { awkward_codes, design_of, tight_valley_code }

fn names_on(shelf: Shelf) -> List<Text> { shelf.entries.map(entry => copy entry.design.name.text) }

fn entry(key: Str, number: Int, name: Str, code: Str) -> ShelfEntry {
  ShelfEntry { key, number, design: design_of(name, code) }
}

test "a saved course reads back, whatever its name" {
  saved = entry("a", 3, each("Home Run", `"}\`, "鳩 🕊"), tight_valley_code)
  expect ShelfEntry.from_saved("a", saved.saved_text()) == saved
}

test "a saved course is dropped if it's damaged, or breaks a limit" {
  text = entry("a", 3, "Home Run", tight_valley_code).saved_text()
  for end in 0..text.size { expect ShelfEntry.from_saved("a", text[..end]) is none }
  expect ShelfEntry.from_saved("a", text.replace("720.850", "710.850")) is none
  expect ShelfEntry.from_saved("a", text.replace("Home Run", each(" ", "x".repeat(25)))) is none
}

test "the oldest is first, and a layout that was saved twice is listed once" {
  shelf = Shelf.of([
    entry("a", 10, "Last", awkward_codes[0]),
    entry("b", 2, "First", tight_valley_code),
    entry("c", 2, "Twin", tight_valley_code),
  ])
  expect names_on(shelf) == ["First", "Last"]
}

test "an edit keeps its place, a new course goes last, and another's layout is refused" {
  shelf =
    Shelf.of([entry("a", 2, "First", tight_valley_code), entry("b", 7, "Second", awkward_codes[0])])
  expect shelf.entry_for("a", design_of("Renamed", tight_valley_code)).number == 2
  expect shelf.entry_for("a", design_of("Moved", awkward_codes[1])).number == 2
  expect shelf.entry_for("c", design_of("First", awkward_codes[1])).number == 8
  expect shelf.entry_for(each("b", "c"), design_of("Copy", tight_valley_code)) fails AlreadyListed {
    name: "First",
  }
}
