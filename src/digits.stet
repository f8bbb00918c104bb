// Prints a whole number's digits.
part proofs/digits

import masks
import cpu/simd512
import ./carrying { Limb, base, place, value_of, value_of_joined }
import ./wholes { Whole }

const block_size = 16

type Sign = Int where it == 1 or it == -1

// Appends the digits, with no sign.
pub simd fn append(edit text: List<u8>, number: Whole) {
  claim text == old text + decimal(number.value().abs())
  claim number.is_balanced()

  simd512.enable()
  sign = if number.is_negative() { -1 } else { 1 }

  // A borrow can clear the top limb but not the next, so those two are printed together.
  body = number.limbs[..max(number.size() - 2, 0)]
  top = number.limbs[body.size..]
  if top.any(limb => not carrying.is_in_range(limb)) { panic("each limb has been carried") }
  var head = sign * (Int(top.get(0) else 0) + base * Int(top.get(1) else 0))
  if last_borrows(body, sign) { head -= 1 }
  text.extend_number(head, 10)

  spec before = text
  text.grow_by(4 * body.size, '0')
  write_body(edit text.last_items(4 * body.size), body, sign)
  proof head_and_body_make_the_number(number, sign, head, text[before.size..])
}

// Whether the top limb borrows from the one above it.
inline fn last_borrows(limbs: [Limb], sign: Sign) -> Bool {
  claim result == (borrow_at(limbs, sign, 0, limbs.size) == 1)

  for limb in reverse limbs {
    if limb != 0 { return sign * limb < 0 }
  }

  false
}

// Writes four characters for each limb, from the highest down.
inline fn write_body(edit digits: [u8], body: [Limb], sign: Sign) {
  require digits.size == 4 * body.size
  claim are_written(digits, body, sign, 0, body.size)

  var borrow = u32(0)
  blocks = body.size / block_size
  for block in 0..blocks {
    invariant borrow == borrow_at(body, sign, 0, block * block_size)

    at = block * block_size
    spec before = digits
    characters = block_characters(body[at..][..block_size], i32(sign), edit borrow)
    digits[digits.size - 4 * (at + block_size)..][..4 * block_size].copy_from(characters)
    proof one_more_block(
      before,
      digits,
      characters,
      body,
      body[at..][..block_size],
      sign,
      at,
      block_size,
    )
  }

  var last = [Limb(0); block_size]
  left = body.size - blocks * block_size
  last[..left].copy_from(body[blocks * block_size..])
  spec before = digits
  characters = block_characters(last, i32(sign), edit borrow)
  digits[..4 * left].copy_from(characters.last_items(4 * left))
  proof one_more_block(before, digits, characters, body, last, sign, blocks * block_size, left)
}

inline fn block_characters(limbs: [Limb], sign: i32, edit borrow: u32) -> [u8; 4 * block_size] {
  require limbs.size == block_size
  proved require sign.abs() == 1, borrow <= 1
  claim are_written(result, limbs, sign, old borrow, block_size)
  claim borrow == borrow_at(limbs, sign, old borrow, block_size)

  var values = [i32(0); block_size]
  for k in 0..block_size { values[k] = i32(limbs[k]) * sign }
  if masks.bitmask_x16(k => not carrying.is_in_range(values[k])) != 0 {
    panic("each limb has been carried")
  }

  borrows = borrows_of(values, borrow)
  prove every k in 0..block_size + 1 { (borrows >> k) & 1 == borrow_at(limbs, sign, borrow, k) }
  borrow = borrows >> block_size

  var words = [u32(0); block_size], characters = [u8(0); 4 * block_size]
  for k in 0..block_size {
    invariant every i in 0..k { spells(words[i], digit_at(limbs, sign, old borrow, i)) }

    value = values[k] - i32((borrows >> k) & 1)
    words[k] = four_characters(u32(if value < 0 { value + base } else { value }))
  }

  for k in 0..4 * block_size {
    invariant every i in 0..k {
      characters[i] == character(digit_at(limbs, sign, old borrow, block_size - 1 - i / 4), i % 4)
    }

    characters[k] = u8.wrap(words[block_size - 1 - k / 4] >> (8 * (k % 4)))
  }

  characters
}

// Bit k says whether limb k is borrowed from. A negative limb borrows from the next, and a zero
// passes a borrow on, just as an addition of these masks carries.
inline fn borrows_of(values: [i32; block_size], borrow: u32) -> u32 {
  claim result & 1 == borrow & 1 and result < 2 << block_size
  claim every k in 0..block_size {
    ((result >> (k + 1)) & 1 == 1) == (values[k] < 0 or (values[k] == 0 and (result >> k) & 1 == 1))
  }

  negatives = u32(masks.bitmask_x16(k => values[k] < 0))
  zeros = u32(masks.bitmask_x16(k => values[k] == 0))
  ((negatives << 1) + (borrow & 1) + zeros) ^ zeros
}

// The first character is in the lowest byte. The products divide by 100, and then both halves
// by 10.
inline fn four_characters(value: u32) -> u32 {
  claim if value < base { spells(result, value) }

  hundreds = (value *% 5_243) >> 19
  pairs = hundreds | ((value -% hundreds *% 100) <<% 16)
  tens = ((pairs *% 103) >> 10) & 0x000f_000f
  prove if value < base {
    hundreds == value / 100 and pairs == hundreds + value % 100 * (1 << 16)
  }

  prove if value < base { tens == hundreds / 10 + value % 100 / 10 * (1 << 16) }
  units = pairs -% tens *% 10
  prove if value < base { units == hundreds % 10 + value % 10 * (1 << 16) }
  proof if value < base { bytes_interleave(tens, units) }
  tens | (units <<% 8) | 0x3030_3030
}

pub fn append_signed(edit text: List<u8>, number: Whole) {
  claim text == old text + signed_decimal(number.value())

  if number.is_negative() { text.push('-') }
  append(edit text, number)
  proof wholes.top_limb_decides(number)
}
