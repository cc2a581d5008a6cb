import ./course { copy_of }

const moor = "110.520_15_720.500_1060.170_1090.820_370.810_340.190_1230.490_720.500"

// Records are saved under these codes, and links that have been sent carry them.
test "a layout's code never changes" {
  expect code_of(copy_of(:moor)) == moor and read_code(moor) == copy_of(:moor)
  expect code_of(copy_of(:valley))
    == "110.800_345_480.850_880.660_1260.590_1020.150_620.360_230.200_none"
}

test "a code that's cut short, wherever the cut falls, is no layout's" {
  code = code_of(copy_of(each(:moor, :valley)))
  for end in 0..code.size { expect read_code(code[..end]) is none }
}

test "a code that breaks a limit is refused, and not mended" {
  (sound, broken) = each(
    ("370.810", "860.820"),
    ("370.810", "370.870"),
    ("370.810", "372.810"),
    ("370.810", "370.-810"),
    ("370.810", "99999999999999999999990.810"),
    ("110.520", "90.520"),
    ("_15_", "_10_"),
    ("_15_", "_360_"),
    ("490_720.500", "490_240.500"),
    ("490_720.500", "490_720.500_none"),
  )
  expect read_code(moor.replace(sound, broken)) is none
}
