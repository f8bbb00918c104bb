// Prints a whole number's digits.
import masks
import cpu/simd512
import ./carrying { Limb, base }
import ./wholes { Whole }

const block_size = 16

// Appends the digits, with no sign.
pub simd fn append(edit text: List<u8>, number: Whole) {
  simd512.enable()
  sign = if number.is_negative() { -1 } else { 1 }

  // A borrow can clear the top limb but not the next, so those two are printed together.
  body = number.limbs[..max(number.size() - 2, 0)]
  var head = 0
  for limb in reverse number.limbs[body.size..] { head = head * base + sign * limb }
  if body.last_where(limb => limb != 0) is some(limb) and sign * limb < 0 { head -= 1 }
  text.extend_number(head, 10)

  text.grow_by(4 * body.size, '0')
  edit digits = text.last_items(4 * body.size)
  var borrow = u32(0)
  whole_blocks = body.size.round_down(block_size)
  for at in 0..whole_blocks by block_size {
    characters = block_characters(body[at..][..block_size], i32(sign), edit borrow)
    digits[digits.size - 4 * (at + block_size)..][..4 * block_size].copy_from(characters)
  }

  var last = [Limb(0); block_size]
  left = body.size - whole_blocks
  last[..left].copy_from(body[whole_blocks..])
  digits[..4 * left].copy_from(block_characters(last, i32(sign), edit borrow).last_items(4 * left))
}

// Returns four characters for each limb, from the highest down.
inline fn block_characters(limbs: [Limb], sign: i32, edit borrow: u32) -> [u8; 4 * block_size] {
  require limbs.size == block_size

  var values = [i32(0); block_size]
  for k in 0..block_size { values[k] = i32(limbs[k]) * sign }

  // A negative limb borrows from the next, and a zero passes a borrow on, just as an addition of
  // these masks carries.
  negatives = u32(masks.bitmask_x16(k => values[k] < 0))
  zeros = u32(masks.bitmask_x16(k => values[k] == 0))
  borrows = ((negatives << 1) + (borrow & 1) + zeros) ^ zeros
  borrow = borrows >> block_size

  var words = [u32(0); block_size], characters = [u8(0); 4 * block_size]
  for k in 0..block_size {
    value = values[k] - i32((borrows >> k) & 1)
    words[k] = four_characters(u32(if value < 0 { value + base } else { value }))
  }

  for k in 0..4 * block_size {
    characters[k] = u8.wrap(words[block_size - 1 - k / 4] >> (8 * (k % 4)))
  }

  characters
}

// The first character is in the lowest byte. The products divide by 100, and then both halves
// by 10.
inline fn four_characters(value: u32) -> u32 {
  hundreds = (value *% 5_243) >> 19
  pairs = hundreds | ((value -% hundreds *% 100) <<% 16)
  tens = ((pairs *% 103) >> 10) & 0x000f_000f
  tens | ((pairs -% tens *% 10) <<% 8) | 0x3030_3030
}

pub fn text_of(number: Whole) -> Text {
  var text = List<u8>()
  if number.is_negative() { text.push('-') }
  append(edit text, number)
  text.into_text() else panic("digits are text")
}
