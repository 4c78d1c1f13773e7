// The digits that a letter or a carry might still be.
import ./sums { Digit }

pub type DigitSet { bits: u16 = 0 }

pub const empty = DigitSet {}

pub fn DigitSet.just(digit: Digit) -> DigitSet { DigitSet { bits: u16(1) << digit } }

pub fn DigitSet.below(limit: Int) -> DigitSet {
  require 0 <= limit <= 10

  DigitSet { bits: (u16(1) << limit) - 1 }
}

pub fn DigitSet.has(self, digit: Digit) -> Bool { ((@bits >> digit) & 1) == 1 }
pub fn DigitSet.count(self) -> Int { @bits.count_ones() }
pub fn DigitSet.union(self, other: DigitSet) -> DigitSet { DigitSet { bits: @bits | other.bits } }
pub fn DigitSet.within(self, other: DigitSet) -> DigitSet { DigitSet { bits: @bits & other.bits } }

pub fn DigitSet.without(self, other: DigitSet) -> DigitSet {
  DigitSet { bits: @bits & ~other.bits }
}

// Returns none unless exactly one digit is left.
pub fn DigitSet.only(self) -> Digit? {
  if @count() == 1 { Digit(@bits.trailing_zeros()) } else { none }
}

// Gives a set's digits in rising order.
pub type Rising { rest: u16 }

pub fn DigitSet.rising(self) -> Rising { Rising { rest: @bits } }

pub Rising is Iterator {
  fn next(edit self) -> Digit? {
    if @rest == 0 { return none }
    digit = Digit(@rest.trailing_zeros())
    @rest &= @rest - 1
    digit
  }
}

test "a set has the digits that were put in it" (digits: List<Digit>, other: Digit) {
  var set = empty
  for digit in digits { set = set.union(DigitSet.just(digit)) }
  plain = Set.of(digits).keys().sorted()
  expect set.rising().list() == plain and set.count() == plain.size
  expect set.has(other) == plain.has(other)
  expect set.only() == if plain.size == 1 { plain.first() } else { none }
  expect set.without(DigitSet.just(other)).rising().list() == plain.filter(digit => digit != other)
  expect set.within(DigitSet.below(other)).rising().list() == plain.filter(digit => digit < other)
}
