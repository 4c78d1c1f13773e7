// What it means for a step of a key to follow from those before it.
import ./boards { Board, Fact, Filling }
import ./deduction { Step, use_rules_of }
import ./equations
import ./sums { Digit, Sum }

// What a reader has to go on: the opening line, the guesses of the open trials, and the earlier
// steps. That doesn't include the answer, or any column but the ones that the next step names.
pub spec data Premises { sum: Sum, guesses: List<Fact>, steps: List<Step> }

pub spec fn Premises.at_start(sum: Sum) -> Premises { Premises { sum, guesses: [], steps: [] } }

pub spec fn Premises.after(self, steps: [Step]) -> Premises {
  Premises { ..self, steps: @steps + steps }
}

pub spec fn Premises.supposing(self, guess: Fact) -> Premises {
  Premises { ..self, guesses: @guesses + [guess] }
}

pub spec fn Premises.allow(self, filling: Filling) -> Bool {
  filling.keeps_opening_rules(@sum)
    and (every guess in @guesses { filling.meets(guess) })
    and every step in @steps { is_true_of(step, filling) }
}

// Nothing has been crossed off the board that the premises allow.
pub spec fn Premises.account_for(self, board: Board) -> Bool {
  every filling: Filling {
    if @allow(filling) { board.allows(filling) }
  }
}

pub spec fn is_true_of(step: Step, filling: Filling) -> Bool {
  match step {
    :deduced(_, facts) => every fact in facts { filling.meets(fact) }
    :dead_end(_) => false
    :ruled_out(guess, _) => not filling.meets(guess)
  }
}

// A deduction needs only the premises and its one rule. A trial has to lead to a dead end.
pub spec fn Premises.justify(self, step: Step) -> Bool {
  match step {
    :deduced(rule, _) | :dead_end(rule) => every filling: Filling {
      if @allow(filling) and rule.holds_for(filling) { is_true_of(step, filling) }
    }
    :ruled_out(guess, inner) => inner.last() is some(:dead_end(_))
      and every at, each in inner { @supposing(guess).after(inner[..at]).justify(each) }
  }
}

pub spec fn Premises.justify_in_turn(self, steps: [Step]) -> Bool {
  every at, step in steps { @after(steps[..at]).justify(step) }
}

// Steps that follow from true premises never rule out a solution.
pub proof fn justified_steps_are_true(premises: Premises, steps: [Step], digits: [Digit]) {
  require premises.sum.is_solved_by(digits), premises.allow(Filling.of(premises.sum, digits))
  require use_rules_of(steps, premises.sum), premises.justify_in_turn(steps)
  claim every step in steps { is_true_of(step, Filling.of(premises.sum, digits)) }

  spec truth = Filling.of(premises.sum, digits)
  prove every at in 0..steps.size { is_true_of(steps[at], truth) } by {
    spec so_far = premises.after(steps[..at])
    prove so_far.allow(truth) and so_far.justify(steps[at])
    match steps[at] {
      :deduced(rule, _) | :dead_end(rule) => if rule is :equation(equation) {
        equations.holds_for_solution(equation, premises.sum, digits)
      }
      :ruled_out(guess, inner) => if truth.meets(guess) {
        justified_steps_are_true(so_far.supposing(guess), inner, digits)
      }
    }
  }
}
