// A puzzle's worked key: the solver's steps, without those that turned out not to matter.
import parallel
import ./boards { Board, Fact, Filling }
import ./deduction { Step, Working, use_rules_of }
import ./premises { Premises, is_true_of }
import ./puzzles { Puzzle }
import ./ranking { Grade, Graded }
import ./sums { Sum }
import ./trials { supposing }

pub type Key {
  pub readonly puzzle: Puzzle,
  pub readonly steps: List<Step>,
  pub readonly trial_count: Int,
  pub readonly grade: Grade,
}
  // A puzzle is graded easy exactly when its key has no trial.
  claim (@grade == :easy) == every step in @steps { step is not :ruled_out(_, _) }

  // The count and the grade that the page shows are those of these very steps.
  claim @trial_count == @steps.sum(step => trials.trials_in(step))
  claim (@grade == :easy) == (@trial_count == 0) and (@grade == :hard) == (@trial_count > 3)

  // Each rule that it uses is a column of the sum, two of them together, or a rule about digits.
  claim use_rules_of(@steps, @puzzle.sum)

  // Each step follows by that rule from the steps before it, inside trials too.
  claim Premises.at_start(@puzzle.sum).justify_in_turn(@steps)

  // Outside a trial, it never crosses off a digit or a carry of the answer.
  claim every step in @steps { is_true_of(step, Filling.of(@puzzle.sum, @puzzle.answer)) }

  // The steps leave only the answer. This one rests on the check in `Key.new`.
  claim every filling: Filling {
    if Premises.at_start(@puzzle.sum).after(@steps).allow(filling) {
      every letter, digit in @puzzle.answer { filling.digit(:letter(letter)) == digit }
    }
  }

pub fn Key.new(puzzle: Puzzle) -> Key {
  claim result.puzzle == puzzle

  start = Board(puzzle.sum)
  working = replay(start, trim(start, trials.solve(puzzle), :answer))
  if not trials.ends_at_answer(working, puzzle) { panic("the key should reach the answer") }
  trial_count = trials.count(working.steps)
  prove working.follows_from(Premises.at_start(puzzle.sum))
  proof boards.solution_as_filling(puzzle.sum, puzzle.answer)
  proof premises.justified_steps_are_true(
    Premises.at_start(puzzle.sum),
    working.steps,
    puzzle.answer,
  )
  Key { puzzle, steps: working.steps, trial_count, grade: ranking.grade_of(trial_count) }
}

// A key is trimmed after its puzzle was ranked, so this checks that it still has as many trials.
pub fn work_out(chosen: [Graded]) -> List<Key> {
  claim result.size == chosen.size
  claim every at, key in result {
    key.puzzle == chosen[at].puzzle
      and key.trial_count == chosen[at].trial_count
      and key.grade == chosen[at].grade()
  }

  parallel.map(chosen, graded => {
    key = Key(graded.puzzle)
    if key.trial_count != graded.trial_count { panic("a key should keep all its trials") }
    key
  })
}

type Goal = answer | dead_end

// Drops each deduction, latest first, that the goal can be reached without. Trials all stay, so
// that the key shows as many as the puzzle was ranked by.
fn trim(start: Board, take steps: List<Step>, goal: Goal) -> List<Step> {
  claim every sum: Sum {
    if use_rules_of(old steps, sum) { use_rules_of(result, sum) }
  }

  var board = copy start
  for edit step in steps {
    if edit step is :ruled_out(guess, inner) {
      inner = trim(supposing(copy board, guess), inner, :dead_end)
    }

    step.mark(edit board)
  }

  for at in reverse 0..steps.size {
    :deduced(rule, facts) = copy steps[at] else continue
    _ = steps.remove(at)
    if reaches(start, steps, goal) { continue }

    // The step is needed, but perhaps not all of it. A digit that it settles is always worth
    // saying.
    var kept = copy facts
    steps.insert(at, :deduced(rule, kept))
    for fact in facts.filter(each => each.digits.count() > 1) {
      fewer = kept.filter(each => each != fact)
      steps[at] = :deduced(rule, fewer)
      if reaches(start, steps, goal) { kept = fewer }
    }

    steps[at] = :deduced(rule, kept)
  }

  steps
}

fn reaches(start: Board, steps: [Step], goal: Goal) -> Bool {
  working = replay(start, steps)
  if trials.count(working.steps) != trials.count(steps) { return false }
  match goal {
    :answer => working.board.knows_every_letter()
    :dead_end => working.is_dead_end()
  }
}

// Uses the steps' rules again, in order, but works out afresh what each one shows. So the result is
// sound whatever has been dropped.
fn replay(take start: Board, steps: [Step]) -> Working {
  claim every sum: Sum {
    if old start.letter_count == sum.letters.size and use_rules_of(steps, sum) {
      result.is_about(sum)
    }
  }

  claim every given: Premises {
    if given.account_for(old start) { result.follows_from(given) }
  }

  var working = Working { board: start }
  working.cross_off()
  for step in steps {
    if working.is_dead_end() { break }
    match step {
      :deduced(rule, wanted) => {
        findings = rule.findings(working.board).map(facts => {
          facts.filter(fact => wanted.any(each => each.unknown == fact.unknown))
        })

        working.record(rule, findings)
      }
      :dead_end(rule) => if rule.findings(working.board) is none { working.record(rule, none) }
      :ruled_out(guess, inner) => replay_trial(edit working, guess, inner)
    }

    working.cross_off()
  }

  working
}

fn replay_trial(edit working: Working, guess: Fact, steps: [Step]) {
  claim every sum: Sum {
    if (old working).is_about(sum) and use_rules_of(steps, sum) { working.is_about(sum) }
  }

  claim every given: Premises {
    if (old working).follows_from(given) { working.follows_from(given) }
  }

  trial = replay(supposing(working.board, guess), steps)
  prove every given: Premises {
    if working.follows_from(given) {
      trial.follows_from(given.after(working.steps).supposing(guess))
    }
  }

  if trial.is_dead_end() { working.add(:ruled_out(guess, trial.steps)) }
}
