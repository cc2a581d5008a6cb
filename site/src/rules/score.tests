import ./course { the_four }
import ./fixtures { design_of, tight_valley_code }

test "gold takes every bird, silver 185 and bronze 150" {
  names =
    [200, 199, 185, 184, 150, 149].map(home => Score { home, steps: 1 }.rosette()?.name else "")
  expect names == ["gold", "silver", "silver", "bronze", "bronze", ""]
}

test "birds count before time does, and each course has its own record" {
  var records = Records {}
  expect not records.enter(:valley, Score { home: 190, steps: 900 })
  expect not records.enter(:valley, Score { home: 189, steps: 500 })
  expect not records.enter(:valley, Score { home: 190, steps: 900 })
  expect records.enter(:valley, Score { home: 190, steps: 899 })
  expect records.enter(:valley, Score { home: 191, steps: 1245 })
  expect not records.enter(:village, Score { home: 200, steps: 100 })
  expect records.best.get("valley")?.time() == "41.5 s"
}

test "just the sound scores are read back, in any mix" (scores: Map<Text, (u8, i8)>) {
  var sound = Records {}, members = List<Text>()
  for name, (home, steps) in scores {
    members.push(json.quote(name) + ":" + json.fill(`{"home":?,"steps":?}`, home, steps))
    if home <= 200 and steps >= 0 { sound.best[name] = Score { home, steps } }
  }

  expect read_records(`{"best":{` + members.join(",") + "}}") == sound
}

// The slot sets a copy of such a text aside before it saves over it.
expect read_records(each("", "[]", `{"best":7}`, `{"best":{"valley"`)) is none

// A course that was renamed would lose the records that players have already saved.
expect the_four.map(course => key_of(course)) == ["valley", "village", "corners", "moor"]

test "a record follows a layout through a new name, and no change to the layout shares it" {
  var records = Records {}
  score = Score { home: 190, steps: 900 }
  _ = records.enter(:made(design_of("Mr Pim's drop?", tight_valley_code)), score)
  expect records.best_on(:made(design_of("Home Run", tight_valley_code))) == score
  expect the_four.all(course => records.best_on(course) is none)

  (was, now) = each(
    ("110.800", "110.790"),
    ("_345_", "_0_"),
    ("620.360", "630.360"),
    ("480.850_720.850", "720.850_480.850"),
    ("none", "720.500"),
  )
  expect records.best_on(:made(design_of("Mr Pim's drop?", tight_valley_code.replace(was, now))))
    is none
}

test "a course that's named after one of the four doesn't get its record" {
  var records = Records {}
  _ = records.enter(:valley, Score { home: 190, steps: 900 })
  expect records.best_on(:made(design_of(each("valley", "The Long Valley"), tight_valley_code)))
    is none
}
