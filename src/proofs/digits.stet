// Why the characters of each limb, after the borrows, are those of the number.
part of digits

// What's borrowed from limb `at`, if `first` is borrowed from the lowest.
spec fn borrow_at(limbs: [Limb], sign: Int, first: Int, at: Int) -> Int {
  claim result == 0 or result == 1 or result == first

  if at <= 0 { return first }
  if sign * Int(limbs.get(at - 1) else 0) < borrow_at(limbs, sign, first, at - 1) { 1 } else { 0 }
}

spec fn digit_at(limbs: [Limb], sign: Int, first: Int, at: Int) -> Int {
  rest = sign * Int(limbs.get(at) else 0) - borrow_at(limbs, sign, first, at)
  if rest < 0 { rest + base } else { rest }
}

// Character i of a digit's four.
spec fn character(digit: Int, i: Int) -> Int {
  Int('0') + match i {
    0 => digit / 1_000
    1 => digit / 100 % 10
    2 => digit / 10 % 10
    else => digit % 10
  }
}

spec fn spells(word: u32, digit: Int) -> Bool {
  word & 0xff == character(digit, 0)
    and (word >> 8) & 0xff == character(digit, 1)
    and (word >> 16) & 0xff == character(digit, 2)
    and word >> 24 == character(digit, 3)
}

// Whether the lowest `count` limbs are in range, and have their characters at the end of the text.
spec fn are_written(text: [u8], limbs: [Limb], sign: Int, first: Int, count: Int) -> Bool {
  0 <= count <= limbs.size
    and text.size == 4 * limbs.size
    and (every i in 0..count { carrying.is_in_range(limbs[i]) })
    and every i in text.size - 4 * count..text.size {
      text[i] == character(digit_at(limbs, sign, first, limbs.size - 1 - i / 4), i % 4)
    }
}

proof fn block_has_same_borrows(body: [Limb], block: [Limb], sign: Int, at: Int, count: Int) {
  require at >= 0, 0 <= count <= block.size, at + count <= body.size
  require every i in 0..count { block[i] == body[at + i] }
  claim borrow_at(block, sign, borrow_at(body, sign, 0, at), count)
    == borrow_at(body, sign, 0, at + count)

  if count > 0 { block_has_same_borrows(body, block, sign, at, count - 1) }
}

proof fn one_more_block(
  before: [u8],
  after: [u8],
  characters: [u8],
  body: [Limb],
  block: [Limb],
  sign: Int,
  at: Int,
  count: Int,
) {
  spec first = borrow_at(body, sign, 0, at)

  require are_written(before, body, sign, 0, at),
    are_written(characters, block, sign, first, block.size)
  require 0 <= count <= block.size, at + count <= body.size, after.size == before.size
  require every i in 0..count { block[i] == body[at + i] }
  require every i in after.size - 4 * at..after.size { after[i] == before[i] }
  require every i in after.size - 4 * (at + count)..after.size - 4 * at {
    after[i] == characters[i + characters.size + 4 * at - after.size]
  }

  claim are_written(after, body, sign, 0, at + count)
  claim borrow_at(block, sign, first, count) == borrow_at(body, sign, 0, at + count)

  block_has_same_borrows(body, block, sign, at, count)
}

// The number that the head and the limbs from `at` up stand for.
spec fn upper_part(body: [Limb], sign: Int, head: Int, at: Int) -> Int {
  decreases body.size - at

  if at >= body.size {
    head
  } else {
    upper_part(body, sign, head, at + 1) * base + digit_at(body, sign, 0, at)
  }
}

proof fn upper_part_is_written(text: [u8], body: [Limb], sign: Sign, head: Int, at: Int) {
  require 0 <= at <= body.size, head > 0, are_written(text, body, sign, 0, body.size)
  claim upper_part(body, sign, head, at) > 0
  claim decimal(upper_part(body, sign, head, at)) == decimal(head) + text[..4 * (body.size - at)]
  decreases body.size - at

  if at < body.size {
    upper_part_is_written(text, body, sign, head, at + 1)
    (from, digit) = (4 * (body.size - at - 1), digit_at(body, sign, 0, at))
    four_more_characters(upper_part(body, sign, head, at + 1), digit, text[from..from + 4])
  }
}

proof fn four_more_characters(upper: Int, digit: Int, text: [u8]) {
  require upper > 0,
    0 <= digit < base,
    text.size == 4,
    every i in 0..4 { text[i] == character(digit, i) }
  claim decimal(upper * base + digit) == decimal(upper) + text
}

proof fn upper_part_has_the_value(limbs: [Limb], size: Int, sign: Sign, head: Int, at: Int) {
  require 0 <= at <= size <= limbs.size
  require head == sign * value_of(limbs[size..]) - borrow_at(limbs[..size], sign, 0, size)
  claim upper_part(limbs[..size], sign, head, at)
    == sign * value_of(limbs[at..]) - borrow_at(limbs[..size], sign, 0, at)
  decreases size - at

  if at < size { upper_part_has_the_value(limbs, size, sign, head, at + 1) }
}

proof fn head_and_body_make_the_number(number: Whole, sign: Sign, head: Int, text: [u8]) {
  spec size = max(number.limbs.size - 2, 0)
  spec body = number.limbs[..size]

  require sign == if number.is_negative() { -1 } else { 1 }
  require every limb in number.limbs[size..] { carrying.is_in_range(limb) }
  require head == sign * value_of(number.limbs[size..]) - borrow_at(body, sign, 0, size)
  require are_written(text, body, sign, 0, size)

  claim number.is_balanced() and decimal(number.value().abs()) == signed_decimal(head) + text

  upper_part_has_the_value(number.limbs, size, sign, head, 0)
  if size > 0 { upper_part_is_written(text, body, sign, head, 0) }
}

proof fn bytes_interleave(tens: u32, units: u32) {
  require tens % (1 << 16) < 10,
    tens / (1 << 16) < 10,
    units % (1 << 16) < 10,
    units / (1 << 16) < 10

  spec word = tens | (units <<% 8) | 0x3030_3030
  claim word & 0xff == 48 + tens % (1 << 16) and (word >> 8) & 0xff == 48 + units % (1 << 16)
  claim (word >> 16) & 0xff == 48 + tens / (1 << 16) and word >> 24 == 48 + units / (1 << 16)
}
