// Decides whether a picked line is a puzzle, and if it isn't, why not.
import ./looks
import ./picks { Pick }
import ./puzzles { Puzzle, WordSum }
import ./solutions
import ./sums { Digit, Sum }
import ./words { Word }

// A line is blamed for the first of these that applies.
pub type Fault =
  | not_a_sum
  | not_listed(Word)
  | look_alikes
  | no_solution
  | several_solutions(Sum, List<Digit>, List<Digit>)

pub type Verdict = good(Puzzle) | bad(Fault)

pub fn judge(pick: Pick, list: Set<Word>) -> Verdict {
  typed = pick.sum else return :bad(:not_a_sum)
  rows = typed.addends + [typed.total]
  if rows.first_where(word => not list.has(word)) is some(word) { return :bad(:not_listed(word)) }
  if not is_legible(rows) { return :bad(:look_alikes) }
  sum = laid_out(typed) else return :bad(:no_solution)
  if Puzzle.of(sum) is some(puzzle) { return :good(puzzle) }
  match solutions.find(sum) {
    :impossible => :bad(:no_solution)
    :several(first, second) => :bad(:several_solutions(sum, first, second))
    :one(_) => panic("a legible sum with one solution is a puzzle")
  }
}

fn is_legible(rows: [Word]) -> Bool {
  looks.can_tell_apart(Set.of(rows.flat_map(word => word)).keys())
}

// Longer addends go on top, as in the search. Returns none if an addend is longer than the total,
// or there are more letters than digits.
fn laid_out(typed: WordSum) -> Sum? {
  if typed.addends.any(word => word.size > typed.total.size) { return none }
  Sum.of(typed.addends.sorted_by(word => -word.size), typed.total)
}

// This follows "line N".
pub fn Fault.description(self) -> Text {
  match self {
    :not_a_sum => "isn't a sum"
    :not_listed(word) => "has {words.text_of(word)}, which isn't in the list"
    :look_alikes => "has letters that look the same"
    :no_solution => "has no solution"
    :several_solutions(sum, first, second) => {
      both = "{sum.in_digits(first)} or {sum.in_digits(second)}"
      "has more than one solution: {sum.in_letters()} could be {both}"
    }
  }
}
