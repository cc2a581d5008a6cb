// A course in an address. The layout comes last, so a link that's cut short can't be read.
import url

import ./design { Design, Name }
import ./plan_code { code_of, read_code }

// What an address asks for. A link is broken if it can't be read, or if it breaks a limit.
pub type Link = plain | broken | course(Design)

pub fn address_of(design: Design) -> Text {
  var query = ""
  url.add_param(edit query, "course", design.name.text)
  url.add_param(edit query, "layout", code_of(design.plan))
  "/?{query}"
}

pub fn read_link(address: Str) -> Link {
  query = address.cut('#').0.cut('?').1 else ""
  (typed, code) = (url.find_param(query, "course"), url.find_param(query, "layout"))
  if typed is none and code is none { return :plain }
  name = Name.of(typed else return :broken) else return :broken
  plan = read_code(code else return :broken) else return :broken
  :course(Design { name, plan })
}
