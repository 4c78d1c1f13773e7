// Finds out whether a sum has no solution, one or several. The search goes through the columns from
// the left, where most sums fail at once, and keeps the carry that the next column has to supply.
import ./sums { Digit, Letter, Sum, all_differ, letter_at, value }

part proofs/solutions

pub type Solutions = impossible | one(List<Digit>) | several(List<Digit>, List<Digit>)

pub fn find(sum: Sum) -> Solutions {
  claim is_found(sum, [], result)
  claim every digits: List<Digit> {
    if sum.is_solved_by(digits) { allows(result, digits) }
  }

  var chosen = List<Digit>()
  search(sum, edit chosen, sum.total.size, 0)
}

// What was found solves the sum and begins with the chosen digits, and several really are several.
pub spec fn is_found(sum: Sum, chosen: [Digit], found: Solutions) -> Bool {
  match found {
    :impossible => true
    :one(only) => completes(sum, chosen, only)
    :several(first, second) =>
      first != second and completes(sum, chosen, first) and completes(sum, chosen, second)
  }
}

pub spec fn completes(sum: Sum, chosen: [Digit], digits: [Digit]) -> Bool {
  chosen.is_prefix_of(digits) and sum.is_solved_by(digits)
}

// Whether the verdict leaves room for this solution.
pub spec fn allows(found: Solutions, digits: [Digit]) -> Bool {
  match found {
    :impossible => false
    :one(only) => digits == only
    :several(_, _) => true
  }
}

// What's carried into a column of the solved sum.
pub spec fn carry_into(sum: Sum, digits: [Digit], place: Int) -> Digit {
  opaque
  max(0, min(owed(sum, digits, place), 9))
}

// `chosen` has the digits of the first few letters. The rightmost `unchecked` columns are still to
// be checked, and have to carry `carry_out` out.
fn search(sum: Sum, edit chosen: List<Digit>, unchecked: Size, carry_out: Digit) -> Solutions {
  proved require is_on_track(sum, chosen, unchecked, carry_out)

  // It goes one call deeper for each letter, and not for each column.
  decreases sum.letters.size - chosen.size
  claim terminates
  claim chosen == old chosen
  claim is_found(sum, chosen, result)
  claim every digits: List<Digit> {
    if completes(sum, chosen, digits) { allows(result, digits) }
  }

  // Check the columns that the chosen digits settle, up to the first that they don't.
  var width: Size = unchecked, carry: Digit = carry_out, column: Shortfall? = none
  while width > 0 {
    invariant is_on_track(sum, chosen, width, carry) and column is none

    short = shortfall(sum, chosen, width - 1) else break
    if short.per_next != 0 {
      column = short
      break
    }

    carry_in = 10 * carry + short.known
    proof next_column(sum, chosen, width - 1, carry, short.known)
    if not 0 <= carry_in < sum.addends.size { return :impossible }
    (width, carry) = (width - 1, carry_in)
  }

  if chosen.size == sum.letters.size {
    return if carry == 0 { :one(chosen) } else { :impossible }
  }

  lowest = if sum.begins_a_word(chosen.size) { 1 } else { 0 }
  var found = Solutions.impossible
  for digit in lowest..10 {
    invariant chosen == old chosen and is_found(sum, chosen, found)
    invariant if found is :one(only) { only[chosen.size] < digit }
    invariant found is not :several(_, _)
    invariant every digits: List<Digit> {
      if completes(sum, chosen, digits) and digits[chosen.size] < digit { allows(found, digits) }
    }

    if column is some(short) and not 0 <= 10 * carry + short.with_next(digit) < sum.addends.size {
      proof column_rules_out(sum, chosen, width - 1, carry, short, digit)
      continue
    }

    if chosen.has(digit) { continue }
    chosen.push(digit)
    more = search(sum, edit chosen, width, carry)
    _ = chosen.pop()
    match more {
      :impossible => {}
      :one(second) => if found is :one(first) {
        return :several(first, second)
      } else {
        found = more
      }
      :several(_, _) => return more
    }
  }

  found
}

// The total's digit in a column less the digits above it, in terms of the next letter's digit.
type Shortfall { known: Int = 0, per_next: Int = 0 }

fn Shortfall.with_next(self, digit: Digit) -> Int { @known + @per_next * digit }

// Returns none if the column has a letter that comes after the next.
fn shortfall(sum: Sum, chosen: [Digit], place: Size) -> Shortfall? {
  claim if chosen.size == sum.letters.size { result is some(short) and short.per_next == 0 }
  claim if result is some(short) {
    every digits: List<Digit> {
      if chosen.is_prefix_of(digits) {
        short.given(digits, chosen.size) == exact_shortfall(sum, digits, place)
      }
    }
  }

  var short = try share_of(sum.total, chosen, place)
  for word in sum.addends {
    share = try share_of(word, chosen, place)
    short.known -= share.known
    short.per_next -= share.per_next
  }

  short
}

fn share_of(word: [Letter], chosen: [Digit], place: Size) -> Shortfall? {
  letter = letter_at(word, place) else return Shortfall {}
  if letter == chosen.size { return Shortfall { per_next: 1 } }
  Shortfall { known: try chosen.get(letter) }
}
