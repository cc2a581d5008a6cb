// Which courses share a record, and what it's saved under.
import ./course { Course }
import ./plan_code { code_of, codes_differ }

// A player's course goes by its layout, and not its name.
pub fn key_of(course: Course) -> Text {
  if course is :made(design) { code_of(design.plan) } else { course.preset().record_key }
}

// No player's layout is one of the four's, whose trucks face between the maker's steps.
pub spec fn are_laid_out_alike(a: Course, b: Course) -> Bool {
  if a is :made(one) and b is :made(other) { one.plan == other.plan } else { a == b }
}

pub proof fn keys_go_by_layout(a: Course, b: Course) {
  claim (key_of(a) == key_of(b)) == are_laid_out_alike(a, b)

  if a is :made(one) and b is :made(other) { codes_differ(one.plan, other.plan) }
}
