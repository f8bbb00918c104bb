// Whole numbers of any size, in base 10,000, so that printing one takes no conversion.
import ./carrying { Limb, base, place, value_of, value_of_joined }
import ./long_products
import ./products { both }
import ./rows { lanes }

// The lowest limb comes first. A number can be written in several ways, so `==` isn't its equality.
// But each limb outweighs all of those below it, so the top one has the sign, and 0 has no limbs.
pub data Whole { limbs: List<Limb> } where limbs.last() != 0

pub spec fn Whole.value(self) -> Int { value_of(@limbs) }

pub spec fn Whole.is_balanced(self) -> Bool {
  every limb in @limbs { carrying.is_in_range(limb) }
}

pub fn Whole.trimmed(take limbs: List<Limb>) -> Whole {
  claim result.value() == value_of(old limbs)

  carrying.trim(edit limbs)
  Whole { limbs }
}

pub fn Whole.of(number: Int) -> Whole {
  claim result.value() == number

  var limbs = List<Limb>(), rest = number
  while rest != 0 {
    invariant value_of(limbs) + place(limbs.size) * rest == number

    (carry, limb) = split(rest)
    proof value_of_joined(limbs, [limb])
    rest = carry
    limbs.push(limb)
  }

  Whole { limbs }
}

// Returns the carry and the limb.
pub inline fn split(number: Int) -> (Int, Limb) {
  (carry, rest) = (number.floor_div(base), number.floor_mod(base))
  if rest > base / 2 { (carry + 1, Limb(rest - base)) } else { (carry, Limb(rest)) }
}

// Returns the number that has these digits in base 10,000, with the lowest first.
pub fn Whole.of_digits(take digits: List<Limb>) -> Whole {
  claim result.value() == value_of(old digits)

  Whole { limbs: carrying.shifted_sum(digits, [], 0) }
}

// The text has to have only digits.
pub fn Whole.parse(text: Str) -> Whole {
  claim result.value() == value_of_digits(text, 10)

  var digits = List<Limb>(), rest = text.bytes
  while not rest.is_empty() {
    invariant value_of(digits) + place(digits.size) * value_of_digits(rest, 10)
      == value_of_digits(text, 10)

    cut = max(rest.size - 4, 0)
    digit = Limb(rest[cut..].parse_digits(10) else panic("the text has only digits"))
    prove value_of_digits(rest, 10) == value_of_digits(rest[..cut], 10) * base + digit by {
      if cut > 0 { last_digits_add(rest, 4) }
    }

    proof value_of_joined(digits, [digit])
    digits.push(digit)
    rest = rest[..cut]
  }

  Whole.of_digits(digits)
}

pub fn Whole.size(self) -> Size { @limbs.size }
pub fn Whole.is_zero(self) -> Bool { @limbs.is_empty() }
pub fn Whole.is_one_or_minus_one(self) -> Bool { @limbs is [1] | [-1] }
pub fn Whole.is_negative(self) -> Bool { @limbs.last() is some(top) and top < 0 }

pub fn Whole.negated(take self) -> Whole {
  claim result.value() == -(old self).value()

  var limbs = take @limbs
  for edit limb in limbs { limb = -limb }
  proof value_of_opposites((old self).limbs, limbs)
  Whole { limbs }
}

pub fn Whole.plus(take self, other: Whole) -> Whole {
  claim result.value() == (old self).value() + other.value()

  Whole { limbs: carrying.shifted_sum(take @limbs, other.limbs, 0) }
}

pub fn Whole.minus(take self, other: Whole) -> Whole {
  claim result.value() == (old self).value() - other.value()

  @negated().plus(other).negated()
}

pub fn Whole.times(self, other: Whole) -> Whole {
  Whole {
    limbs: products.columns(@limbs, other.limbs, 0, (@size() + other.size()).round_up(lanes)),
  }
}

// Multiplies by a number of up to 49 bits, a limb at a time. That uses no floats.
pub fn Whole.times_int(self, factor: Int) -> Whole {
  claim result.value() == @value() * factor

  var limbs = List<Limb>(), carry = 0
  for i, limb in @limbs {
    invariant limbs.size == i
      and value_of(limbs) + place(i) * carry == value_of(@limbs[..i]) * factor

    (next, low) = split(Int(limb) * factor + carry)
    proof value_of_joined(limbs, [low])
    proof value_of_joined(@limbs[..i], [limb])
    limbs.push(low)
    carry = next
  }

  top = Whole.of(carry)
  proof value_of_joined(limbs, top.limbs)
  limbs.extend(top.limbs)
  Whole.trimmed(limbs)
}

// Returns the numerator and the denominator of a/b + c/d.
pub fn fraction_sum(a: Whole, b: Whole, c: Whole, d: Whole) -> (Whole, Whole) {
  limbs = b.size() + d.size()
  ((left, right), denominator) =
    both(limbs, () => both(limbs, () => a.times(d), () => c.times(b)), () => b.times(d))

  (left.plus(right), denominator)
}

// Returns the product of the numbers, and for each one, the product of the others.
pub fn cofactors_of(numbers: [Whole]) -> (Whole, List<Whole>) {
  var after = List.filled(numbers.size, Whole.of(1))
  for i in reverse 1..numbers.size { after[i - 1] = after[i].times(numbers[i]) }

  var before = Whole.of(1)
  for i, number in numbers {
    (after[i], before) = (after[i].times(before), before.times(number))
  }

  (before, after)
}

// Returns the product divided by base^from, to within 0.6, and modulo base^(to - from). Where the
// quotient is small, that's much faster than the whole product.
pub fn Whole.part_of_product(self, other: Whole, from: Size, to: Size) -> Whole {
  require from <= to

  // A column spreads over four limbs, so the ones below these add less than a thousandth.
  first = max(from - 4, 0).round_down(lanes)
  var limbs = products.columns(@limbs, other.limbs, first, to.round_up(lanes))
  limbs.truncate(to - first)
  limbs.remove_range(0, min(from - first, limbs.size))
  Whole.trimmed(limbs)
}

// Returns this number times base^shift / divisor, to within 0.6.
pub fn Whole.scaled_quotient(self, divisor: Whole, shift: Size) -> Whole {
  require not divisor.is_zero()

  precision = max(@size() + shift - divisor.size(), 0) + 2
  from = divisor.size() + precision - shift
  inverse = divisor.reciprocal(precision)
  @part_of_product(inverse, from, max(@size() + inverse.size() + 1, from))
}

// Returns base^(size + precision) divided by this number, to within 10, by Newton's method.
fn Whole.reciprocal(self, precision: Size) -> Whole {
  require not @is_zero(), precision >= 2

  if precision == 2 {
    var leading = 0.0
    for limb in @limbs.last_items(5) { leading = (leading + F64(limb)) / F64(base) }
    return Whole.of((F64(base * base) / leading).to_int() else panic("the top limb isn't 0"))
  }

  half = precision / 2 + 1
  rough = @reciprocal(half)

  // Its product with the leading limbs is nearly a power of the base, so the low part is the
  // excess.
  used = min(@size(), precision + 2)
  skipped = max(used + half - precision - 2, 0)
  excess = Whole { limbs: copy @limbs.last_items(used) }.part_of_product(rough, skipped, used + 2)
  from = used + 2 * half - precision - skipped
  correction = rough.part_of_product(excess, from, max(rough.size() + excess.size() + 1, from))
  Whole { limbs: carrying.shifted_sum(correction.negated().limbs, rough.limbs, precision - half) }
}

// Returns this number divided by one of its factors, which should be far shorter than it is. The
// floats find the quotient, and long multiplication checks it.
pub fn Whole.exact_quotient(self, factor: Whole) -> Whole {
  require not factor.is_zero()
  claim result.value() * factor.value() == @value()

  quotient = @scaled_quotient(factor, 0)
  if not long_products.times(quotient, factor).minus(self).is_zero() {
    panic("a division that should be exact left a remainder")
  }

  quotient
}

proof fn value_of_opposites(limbs: [Int], opposites: [Int]) {
  require opposites.size == limbs.size, every i, limb in limbs { opposites[i] == -limb }
  claim value_of(opposites) == -value_of(limbs)

  if limbs.size > 0 { value_of_opposites(limbs[1..], opposites[1..]) }
}

pub proof fn top_limb_decides(number: Whole) {
  require number.is_balanced()
  claim number.is_negative() == (number.value() < 0)
  claim number.is_one_or_minus_one() == (number.value().abs() == 1)

  if number.limbs.size > 0 { top_limb_outweighs(number.limbs) }
}

proof fn top_limb_outweighs(limbs: [Int]) {
  require limbs.size > 0, limbs[limbs.size - 1] != 0, every limb in limbs { limb.abs() < base - 1 }
  claim if limbs[limbs.size - 1] > 0 {
    value_of(limbs) >= min(limbs.size, 2)
  } else {
    value_of(limbs) <= -min(limbs.size, 2)
  }

  if limbs.size > 1 { top_limb_outweighs(limbs[1..]) }
}

proof fn last_digits_add(text: [u8], count: Int) {
  require 0 <= count <= text.size

  spec cut = text.size - count
  claim value_of_digits(text, 10)
    == value_of_digits(text[..cut], 10) * Int(10).power(count) + value_of_digits(text[cut..], 10)

  if count > 0 { last_digits_add(text[..text.size - 1], count - 1) }
}
