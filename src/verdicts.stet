// Decides whether a picked line is a puzzle, and if it isn't, why not.
import ./ciphers { has_solution }
import ./looks
import ./puzzles { Puzzle }
import ./solutions
import ./sum_lines { SumLine, TypedSum }
import ./sums { Digit, Sum, appears_in }
import ./used_sums { UsedSums }
import ./word_sums { WordSum }
import ./words { Word }

// A line is blamed for the first of these that applies.
pub type Fault =
  | not_a_sum
  | not_listed(Word)
  | look_alikes
  | no_solution
  | several_solutions(Sum, List<Digit>, List<Digit>)
  | already_used

pub type Verdict = good(Puzzle) | bad(Fault)

// No fault applies to the line.
pub spec fn is_faultless(pick: SumLine, list: Set<Word>, used: UsedSums) -> Bool {
  pick.sum is some(typed)
    and is_listed(typed, list)
    and ciphers.is_puzzle(typed.addends, typed.total)
    and not used.lists_sum(typed)
}

pub spec fn is_listed(typed: WordSum, list: Set<Word>) -> Bool {
  list.has(typed.total) and every word in typed.addends { list.has(word) }
}

// The fault is true of the line, and none before it is.
pub spec fn Fault.is_first_of(self, pick: SumLine, list: Set<Word>, used: UsedSums) -> Bool {
  typed = pick.sum else return self is :not_a_sum
  is_legible = ciphers.is_legible(typed.addends, typed.total)
  match self {
    :not_a_sum => false
    :not_listed(word) => not list.has(word) and (word == typed.total or typed.addends.has(word))
    :look_alikes => is_listed(typed, list) and not is_legible
    :no_solution =>
      is_listed(typed, list) and is_legible and not has_solution(typed.addends, typed.total)
    :several_solutions(sum, first, second) => is_listed(typed, list)
      and is_legible
      and lays_out(sum, typed)
      and first != second
      and sum.is_solved_by(first)
      and sum.is_solved_by(second)
    :already_used => is_listed(typed, list)
      and ciphers.is_puzzle(typed.addends, typed.total)
      and used.lists_sum(typed)
  }
}

spec fn lays_out(sum: Sum, typed: WordSum) -> Bool {
  typed.is_made_of(sum.addend_words(), sum.total_word())
}

pub fn judge(pick: SumLine, list: Set<Word>, used: UsedSums) -> Verdict {
  claim (result is :good(_)) == is_faultless(pick, list, used)
  claim if result is :good(puzzle) { pick.sum is some(typed) and puzzle.poses(typed) }
  claim if result is :bad(fault) { fault.is_first_of(pick, list, used) }

  typed = pick.sum else return :bad(:not_a_sum)
  rows = typed.addends + [typed.total]
  if rows.first_where(word => not list.has(word)) is some(word) { return :bad(:not_listed(word)) }
  if not looks_distinct(typed) { return :bad(:look_alikes) }
  sum = laid_out(typed) else return :bad(:no_solution)
  proof ciphers.order_is_ignored(typed.addends, sum.addend_words(), typed.total)
  if Puzzle.of(sum) is some(puzzle) {
    return if used.has(puzzle) { :bad(:already_used) } else { :good(puzzle) }
  }

  match solutions.find(sum) {
    :impossible => {
      proof ciphers.no_answer(sum)
      :bad(:no_solution)
    }
    :several(first, second) => :bad(:several_solutions(sum, first, second))
    :one(_) => panic("a legible sum with one solution is a puzzle")
  }
}

fn looks_distinct(typed: WordSum) -> Bool {
  claim result == ciphers.is_legible(typed.addends, typed.total)

  letters = Set.of(typed.addends.flat_map(word => word) + typed.total).keys()
  prove every letter: Char {
    letters.has(letter) == appears_in(letter, typed.addends, typed.total)
  }

  looks.can_tell_apart(letters)
}

// Longer addends go on top, as in the search. Returns none if an addend is longer than the total,
// or there are more letters than digits.
fn laid_out(typed: TypedSum) -> Sum? {
  claim if result is some(sum) { lays_out(sum, typed) }
  claim if result is none { not has_solution(typed.addends, typed.total) }

  if typed.addends.any(word => word.size > typed.total.size) {
    prove not has_solution(typed.addends, typed.total) by {
      if has_solution(typed.addends, typed.total) {
        ciphers.no_addend_is_too_long(typed.addends, typed.total)
      }
    }

    return none
  }

  addends = typed.addends.sorted_by(word => -word.size)
  proof ciphers.too_many_letters_for(addends, typed.total)
  Sum.of(addends, typed.total)
}

// This follows "line N".
pub fn Fault.description(self) -> Text {
  match self {
    :not_a_sum => "isn't a sum"
    :not_listed(word) => "has {words.text_of(word)}, which isn't in the list"
    :look_alikes => "has letters that look the same"
    :no_solution => "has no solution"
    :several_solutions(sum, first, second) => {
      both = "{sum.in_digits(first)} or {sum.in_digits(second)}"
      "has more than one solution: {sum.in_letters()} could be {both}"
    }
    :already_used => "is already used"
  }
}
