// Solves a puzzle as a person would: by deduction, and by trying cases only where that stalls.
// Every wrong case is followed to its dead end, so the count of trials owes nothing to a lucky
// guess.
import ./boards { Board, Fact, Filling, Unknown }
import ./deduction { Step, Working, use_rules_of }
import ./digit_sets { DigitSet }
import ./equations { Equation }
import ./puzzles { Puzzle }
import ./sums { Sum }

// In judging which cases to try, about this many digits left in doubt cost as much as a trial.
const doubt_per_trial = 8

pub fn solve(puzzle: Puzzle) -> List<Step> {
  claim use_rules_of(result, puzzle.sum)

  working = solve_from(Board(puzzle.sum), equations.all_of(puzzle.sum))
  if not ends_at_answer(working, puzzle) { panic("the reasoning should reach the answer") }
  working.steps
}

pub fn ends_at_answer(working: Working, puzzle: Puzzle) -> Bool {
  claim every filling: Filling {
    if result and working.board.allows(filling) {
      every letter, digit in puzzle.answer { filling.digit(:letter(letter)) == digit }
    }
  }

  for letter, digit in puzzle.answer {
    if working.board.digits(:letter(letter)).only() != digit { return false }
  }

  not working.is_dead_end()
}

pub spec fn trials_in(step: Step) -> Int {
  if step is :ruled_out(_, inner) { 1 + inner.sum(each => trials_in(each)) } else { 0 }
}

// Counts the trials inside other trials too.
pub fn count(steps: [Step]) -> Int {
  claim result >= 0 and result == steps.sum(step => trials_in(step))
  claim (result == 0) == every step in steps { step is not :ruled_out(_, _) }

  var total = 0
  for step in steps {
    if step is :ruled_out(_, inner) { total += 1 + count(inner) }
  }

  total
}

fn solve_from(take board: Board, all: [Equation]) -> Working {
  claim every sum: Sum {
    if old board.letter_count == sum.letters.size and equations.all_from(all, sum) {
      result.is_about(sum)
    }
  }

  var working = Working { board }
  working.deduce(all)
  if working.is_dead_end() { return working }
  unknown = most_telling(working.board, all) else return working

  var cases = List<(Fact, Working)>()
  for guess in guesses(working.board, unknown) {
    invariant every sum: Sum {
      if working.is_about(sum) and equations.all_from(all, sum) {
        every case in cases { case.1.is_about(sum) }
      }
    }

    cases.push((guess, solve_from(supposing(working.board, guess), all)))
  }

  // One case needs no trial, as it's all that's left. That's the right one, or else the longest.
  last = cases.find_max_by(((_, case)) => (not case.is_dead_end(), case.steps.size))
  (_, rest) = cases.remove(last else panic("an open unknown has cases"))
  for (guess, case) in take cases {
    if not case.is_dead_end() { panic("a puzzle has only one solution") }
    working.steps.push(:ruled_out(guess, case.steps))
  }

  Working { board: rest.board, steps: working.steps + rest.steps }
}

// Picks the unknown whose cases are fewest and leave least in doubt. Returns none if all are known.
fn most_telling(board: Board, all: [Equation]) -> Unknown? {
  open = board.unknowns().filter(unknown => board.digits(unknown).count() > 1)
  var best: Unknown? = none, least = Int.max_value()
  for unknown in open.sorted_by(each => board.digits(each).count()) {
    var cost = doubt_per_trial * board.digits(unknown).count()
    for guess in guesses(board, unknown) {
      if cost >= least { break }
      var probe = Working { board: supposing(board, guess) }
      probe.deduce(all)
      if not probe.is_dead_end() { cost += probe.board.doubt() }
    }

    if cost < least { (best, least) = (unknown, cost) }
  }

  best
}

fn guesses(board: Board, unknown: Unknown) -> List<Fact> {
  board.digits(unknown).rising().map(digit => Fact { unknown, digits: DigitSet.just(digit) })
}

pub fn supposing(take board: Board, guess: Fact) -> Board {
  board.write(guess)
  board
}
