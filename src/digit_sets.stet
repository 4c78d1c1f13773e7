// The digits that a letter or a carry might still be.
import ./sums { Digit }

pub type DigitSet { bits: u16 = 0 }

pub const empty = DigitSet {}

pub fn DigitSet.just(digit: Digit) -> DigitSet {
  claim every other: Digit { result.has(other) == (other == digit) }

  DigitSet { bits: u16(1) << digit }
}

pub fn DigitSet.below(limit: Int) -> DigitSet {
  require 0 <= limit <= 10
  claim every digit: Digit { result.has(digit) == (digit < limit) }

  DigitSet { bits: (u16(1) << limit) - 1 }
}

pub fn DigitSet.has(self, digit: Digit) -> Bool { ((@bits >> digit) & 1) == 1 }
pub fn DigitSet.count(self) -> Int { @bits.count_ones() }

pub fn DigitSet.union(self, other: DigitSet) -> DigitSet {
  claim every digit: Digit { result.has(digit) == (@has(digit) or other.has(digit)) }

  DigitSet { bits: @bits | other.bits }
}

pub fn DigitSet.within(self, other: DigitSet) -> DigitSet { DigitSet { bits: @bits & other.bits } }

pub fn DigitSet.without(self, other: DigitSet) -> DigitSet {
  claim every digit: Digit { result.has(digit) == (@has(digit) and not other.has(digit)) }

  DigitSet { bits: @bits & ~other.bits }
}

// Returns none unless exactly one digit is left.
pub fn DigitSet.only(self) -> Digit? {
  claim if result is some(only) {
    every digit: Digit { @has(digit) == (digit == only) }
  }

  if @count() == 1 { Digit(@bits.trailing_zeros()) } else { none }
}

// Returns the lowest digit and the highest, or none if the set is empty.
pub fn DigitSet.ends(self) -> (Int, Int)? {
  claim every digit: Digit {
    if @has(digit) { result is some((low, high)) and low <= digit <= high }
  }

  if @bits == 0 { none } else { (@bits.trailing_zeros(), 15 - @bits.leading_zeros()) }
}

// Gives a set's digits in rising order.
pub type Rising { rest: u16 }

pub fn DigitSet.rising(self) -> Rising { Rising { rest: @bits } }

pub spec fn Rising.will_give(self, digit: Digit) -> Bool { DigitSet { bits: @rest }.has(digit) }

pub Rising is Iterator {
  fn next(edit self) -> Digit? {
    claim every each: Digit {
      (old self).will_give(each) == (result == each or @will_give(each))
    }

    if @rest == 0 { return none }
    digit = Digit(@rest.trailing_zeros())
    @rest &= @rest - 1
    digit
  }
}

test "a set has the digits that were put in it" (digits: List<Digit>, other: Digit) {
  var set = empty
  for digit in digits { set = set.union(DigitSet.just(digit)) }
  plain = Set.of(digits).keys().sorted()
  expect set.rising().list() == plain and set.count() == plain.size
  expect set.has(other) == plain.has(other)
  expect set.ends()?.0 == plain.first() and set.ends()?.1 == plain.last()
  expect set.only() == if plain.size == 1 { plain.first() } else { none }
  expect set.without(DigitSet.just(other)).rising().list() == plain.filter(digit => digit != other)
  expect set.within(DigitSet.below(other)).rising().list() == plain.filter(digit => digit < other)
}
