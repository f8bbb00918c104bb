import ./plain

fn text_of(number: Whole) -> Text {
  var text = List<u8>()
  append_signed(edit text, number)
  text.utf8_lossy()
}

// With so few values, runs of zeros and borrows are common.
table Sample | limb: Limb {
  zero       | 0
  one        | 1
  less       | -1
  largest    | 5_100
  smallest   | -5_100
}

test "the digits are the library's" (samples: List<Sample>, zeros: u8) {
  var limbs = samples.map(sample => sample.limb)
  limbs = limbs + List<Limb>.filled(Int(zeros) % 40, 0) + limbs
  carrying.trim(edit limbs)
  expect text_of(Whole { limbs }) == "{plain.value_of(limbs)}"
}

test "every group of four digits is printed" {
  var text = "1"
  for group in 0..base { text.add(group.zero_pad(4)) }
  expect text_of(Whole.parse(text)) == text
}
