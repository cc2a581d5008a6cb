import ./fixtures { design_of, tight_valley_code }

test "a link gives back its course, whatever the name has in it" (typed: Text) {
  name = Name.of(typed) else return
  design = Design { ..design_of("Home Run", tight_valley_code), name }
  expect read_link(address_of(design)) == :course(design)
}

test "what an app adds to a link does no harm" {
  design = design_of("50% &layout=#1? a+b/鳩", tight_valley_code)
  expect read_link(address_of(design) + each("", "&ref=chat", "#top")) == :course(design)
  expect read_link(each("/", "/?ref=chat", "/#top")) == :plain
}

test "a link that's cut short is broken, wherever the cut falls" {
  address = address_of(design_of("Zoë's run", tight_valley_code.replace("none", "720.500")))
  for end in "/?course".size..address.size { expect read_link(address[..end]) == :broken }
}

test "a link needs a name that could be saved" {
  name = each("", "course=&", "course=+&", "course={"x".repeat(25)}&")
  expect read_link("/?{name}layout={tight_valley_code}") == :broken
}
