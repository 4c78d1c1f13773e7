// Finds out whether a sum has no solution, one or several. The search goes through the columns from
// the left, where most sums fail at once, and keeps the carry that the next column has to supply.
import ./sums { Digit, Letter, Sum, all_differ, letter_at, value }

part proofs/solutions

pub type Solutions = impossible | one(List<Digit>) | several(List<Digit>, List<Digit>)

pub fn find(sum: Sum) -> Solutions {
  claim is_found(sum, [], result)
  claim every digits: List<Digit> {
    if sum.is_solved_by(digits) { allows(result, digits) }
  }

  var chosen = List<Digit>()
  proof nothing_is_carried_out(sum)
  search(sum, edit chosen, sum.total.size, 0)
}

// What was found solves the sum and begins with the chosen digits, and several really are several.
pub spec fn is_found(sum: Sum, chosen: [Digit], found: Solutions) -> Bool {
  match found {
    :impossible => true
    :one(only) => completes(sum, chosen, only)
    :several(first, second) =>
      first != second and completes(sum, chosen, first) and completes(sum, chosen, second)
  }
}

pub spec fn completes(sum: Sum, chosen: [Digit], digits: [Digit]) -> Bool {
  chosen.is_prefix_of(digits) and sum.is_solved_by(digits)
}

// Whether the verdict leaves room for this solution.
pub spec fn allows(found: Solutions, digits: [Digit]) -> Bool {
  match found {
    :impossible => false
    :one(only) => digits == only
    :several(_, _) => true
  }
}

// `chosen` has the digits of the first few letters. The rightmost `width` columns are still to be
// checked, and have to carry `carry` out.
fn search(sum: Sum, edit chosen: List<Digit>, width: Size, carry: Digit) -> Solutions {
  proved require is_on_track(sum, chosen, width, carry)
  claim chosen == old chosen
  claim is_found(sum, chosen, result)
  claim every digits: List<Digit> {
    if completes(sum, chosen, digits) { allows(result, digits) }
  }

  if width > 0 and shortfall(sum, chosen, width - 1) is some(short) {
    carry_in = 10 * carry + short
    proof next_column(sum, chosen, width - 1, carry, short)
    if not 0 <= carry_in < sum.addends.size { return :impossible }
    return search(sum, edit chosen, width - 1, carry_in)
  }

  if chosen.size == sum.letters.size {
    proof last_column(sum, chosen, carry)
    return if carry == 0 { :one(chosen) } else { :impossible }
  }

  lowest = if sum.begins_a_word(chosen.size) { 1 } else { 0 }
  var found = Solutions.impossible
  for digit in lowest..10 {
    invariant chosen == old chosen and is_found(sum, chosen, found)
    invariant if found is :one(only) { only[chosen.size] < digit }
    invariant found is not :several(_, _)
    invariant every digits: List<Digit> {
      if completes(sum, chosen, digits) and digits[chosen.size] < digit { allows(found, digits) }
    }

    if chosen.has(digit) { continue }
    proof next_letter(sum, chosen, width, carry, digit)
    chosen.push(digit)
    more = search(sum, edit chosen, width, carry)
    _ = chosen.pop()
    match more {
      :impossible => {}
      :one(second) => if found is :one(first) {
        return :several(first, second)
      } else {
        found = more
      }
      :several(_, _) => return more
    }
  }

  found
}

// The total's digit in a column, less the digits above it. It's none until they're all chosen.
fn shortfall(sum: Sum, chosen: [Digit], place: Size) -> Int? {
  claim if chosen.size == sum.letters.size { result is not none }
  claim if result is some(short) {
    every digits: List<Digit> {
      if chosen.is_prefix_of(digits) { short == exact_shortfall(sum, digits, place) }
    }
  }

  var short: Int = try chosen_digit(sum.total, chosen, place)
  for at, word in sum.addends {
    invariant every digits: List<Digit> {
      if chosen.is_prefix_of(digits) {
        short == digit_at(sum.total, digits, place) - column_sum(sum.addends[..at], digits, place)
      }
    }

    short -= try chosen_digit(word, chosen, place)
  }

  short
}

fn chosen_digit(word: [Letter], chosen: [Digit], place: Size) -> Digit? {
  letter = letter_at(word, place) else return 0
  chosen.get(letter)
}
