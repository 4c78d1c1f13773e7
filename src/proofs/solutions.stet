// Why checking a sum column by column is the same as checking its value.
part of solutions

spec fn digit_at(word: [Letter], digits: [Digit], place: Int) -> Int {
  claim 0 <= result <= 9

  if 0 <= place < word.size { digits.get(word[word.size - 1 - place]) else 0 } else { 0 }
}

// A word's value without its last `width` letters.
spec fn head(word: [Letter], digits: [Digit], width: Int) -> Int {
  if 0 <= width <= word.size { value(word[..word.size - width], digits) } else { 0 }
}

spec fn column_sum(words: [sums.Spelling], digits: [Digit], place: Int) -> Int {
  claim 0 <= result <= 9 * words.size

  last = words.last() else return 0
  column_sum(words[..words.size - 1], digits, place) + digit_at(last, digits, place)
}

spec fn head_sum(words: [sums.Spelling], digits: [Digit], width: Int) -> Int {
  last = words.last() else return 0
  head_sum(words[..words.size - 1], digits, width) + head(last, digits, width)
}

spec fn exact_shortfall(sum: Sum, digits: [Digit], place: Int) -> Int {
  digit_at(sum.total, digits, place) - column_sum(sum.addends, digits, place)
}

spec fn Shortfall.given(self, digits: [Digit], next: Int) -> Int {
  @known + @per_next * (digits.get(next) else 0)
}

// What the rightmost `width` columns have to carry out, for the others to add up.
spec fn owed(sum: Sum, digits: [Digit], width: Int) -> Int {
  head(sum.total, digits, width) - head_sum(sum.addends, digits, width)
}

spec fn is_on_track(sum: Sum, chosen: [Digit], width: Int, carry: Int) -> Bool {
  chosen.size <= sum.letters.size
    and all_differ(chosen)
    and chosen.get(sum.total[0]) != 0
    and (every word in sum.addends { chosen.get(word[0]) != 0 })
    and every digits: List<Digit> {
      if chosen.is_prefix_of(digits) { owed(sum, digits, width) == carry }
    }
}

proof fn head_step(word: [Letter], digits: [Digit], place: Int) {
  require place >= 0
  claim head(word, digits, place)
    == 10 * head(word, digits, place + 1) + digit_at(word, digits, place)
}

proof fn owed_step(sum: Sum, digits: [Digit], place: Int) {
  require place >= 0
  claim owed(sum, digits, place)
    == 10 * owed(sum, digits, place + 1) + exact_shortfall(sum, digits, place)

  head_step(sum.total, digits, place)
}

// In a true sum, every carry is less than the number of words that are added.
proof fn carry_is_small(sum: Sum, digits: [Digit], width: Int) {
  require width >= 0, sum.is_solved_by(digits)
  decreases width
  claim 0 <= owed(sum, digits, width) < sum.addends.size

  if width > 0 {
    carry_is_small(sum, digits, width - 1)
    owed_step(sum, digits, width - 1)
  }
}

proof fn next_column(sum: Sum, chosen: [Digit], place: Int, carry: Int, short: Int) {
  require place >= 0, is_on_track(sum, chosen, place + 1, carry)
  require every digits: List<Digit> {
    if chosen.is_prefix_of(digits) { short == exact_shortfall(sum, digits, place) }
  }

  claim is_on_track(sum, chosen, place, 10 * carry + short)
  claim every digits: List<Digit> {
    if completes(sum, chosen, digits) { 0 <= 10 * carry + short < sum.addends.size }
  }

  prove every digits: List<Digit> {
    if chosen.is_prefix_of(digits) { owed(sum, digits, place) == 10 * carry + short }
  } by {
    owed_step(sum, digits, place)
  }

  prove every digits: List<Digit> {
    if completes(sum, chosen, digits) { 0 <= 10 * carry + short < sum.addends.size }
  } by {
    carry_is_small(sum, digits, place)
  }
}

proof fn column_rules_out(
  sum: Sum,
  chosen: [Digit],
  place: Int,
  carry: Int,
  short: Shortfall,
  digit: Digit,
) {
  require place >= 0, is_on_track(sum, chosen, place + 1, carry), chosen.size < sum.letters.size
  require every digits: List<Digit> {
    if chosen.is_prefix_of(digits) {
      short.given(digits, chosen.size) == exact_shortfall(sum, digits, place)
    }
  }

  require not 0 <= 10 * carry + short.known + short.per_next * digit < sum.addends.size

  claim every digits: List<Digit> {
    if completes(sum, chosen, digits) { digits[chosen.size] != digit }
  } by {
    owed_step(sum, digits, place)
    carry_is_small(sum, digits, place)
  }
}

pub proof fn carry_is_owed(sum: Sum, digits: [Digit], place: Int) {
  require place >= 0, sum.is_solved_by(digits)
  claim carry_into(sum, digits, place) == owed(sum, digits, place) < sum.addends.size

  carry_is_small(sum, digits, place)
}

proof fn letters_in_column(words: [sums.Spelling], digits: [Digit], place: Size) {
  claim column_sum(words, digits, place)
    == words.filter_map(word => letter_at(word, place)).sum(letter => digits.get(letter) else 0)

  if words.size > 0 { letters_in_column(words[..words.size - 1], digits, place) }
}

pub proof fn column_adds_up(sum: Sum, digits: [Digit], place: Size) {
  require place < sum.total.size, sum.is_solved_by(digits)
  claim carry_into(sum, digits, 0) == 0 and carry_into(sum, digits, sum.total.size) == 0
  claim sum.addends
        .filter_map(word => letter_at(word, place))
        .sum(letter => digits.get(letter) else 0)
      + carry_into(sum, digits, place)
    == digits[sum.total[sum.total.size - 1 - place]] + 10 * carry_into(sum, digits, place + 1)

  carry_is_owed(sum, digits, 0)
  owed_step(sum, digits, place)
  letters_in_column(sum.addends, digits, place)
}
