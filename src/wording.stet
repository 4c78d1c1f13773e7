// Puts a key into words. Each line gives the facts that it rests on, so that it can be checked
// alone.
import ./boards { Board, Fact, Unknown }
import ./deduction { Rule, Step }
import ./digit_sets { DigitSet }
import ./equations { Equation }
import ./keys { Key }
import ./notation { listed }
import ./sums { Sum }
import ./trials

pub const instructions = "Each letter stands for a digit. Within a sum, different letters are "
  + "different digits, and no word begins with zero. Every sum has exactly one solution."

pub const legend = "Columns are numbered from the right, and c₂ is the carry into column 2. Once a "
  + "letter is known, its digit is crossed off for all the others."

pub data Line {
  depth: Size,  // how many trials it's inside
  label: Text,
  reason: Text,
  conclusion: Text,
}

pub fn Line.sentence(self) -> Text { "{@reason} {@conclusion}" }

pub fn difficulty(key: Key) -> Text {
  count = key.trial_count
  "{key.grade.name}, {if count == 0 { "no trials" } else { count.with_noun("trial", "trials") }}"
}

pub fn lines(key: Key) -> List<Line> {
  sum = key.puzzle.sum
  var all: List<Line> = [opening(sum)]
  add_steps(edit all, sum, Board(sum), key.steps, 0)
  all
}

fn opening(sum: Sum) -> Line {
  initials = Set.of(sum.rows().map(row => "{sum.letters[row[0]]}")).keys()
  Line {
    depth: 0,
    label: "Start",
    reason: "A carry is {notation.digits(DigitSet.below(sum.addends.size))}. No word begins with 0, so",
    conclusion: "{listed(initials, "and")} can't be 0.",
  }
}

fn add_steps(edit all: List<Line>, sum: Sum, take board: Board, steps: [Step], depth: Size) {
  for step in steps {
    match step {
      // Crossing off goes without saying, unless it leaves a letter with one digit. If that's
      // another letter's, a dead end is about to say so.
      :deduced(:taken(_), facts) => for fact in facts {
        if fact.digits.count() == 1 and confined_to(fact.digits, board).is_empty() {
          all.push(last_choice(sum, fact, "taken or ruled out", depth))
        }

        board.write(fact)
      }
      :deduced(rule, facts) => all.push(deduction_line(sum, board, rule, facts, depth))
      :dead_end(rule) => all.push(deduction_line(sum, board, rule, none, depth))
      :ruled_out(guess, inner) => {
        before = board.fact(guess.unknown)
        all.push(Line {
          depth,
          label: "Trial",
          reason: "{notation.facts(sum, [before])}.",
          conclusion: "Suppose {notation.facts(sum, [guess])}.",
        })

        add_steps(edit all, sum, trials.supposing(copy board, guess), inner, depth + 1)
        after = Fact { ..before, digits: before.digits.without(guess.digits) }
        if after.digits.count() == 1 { all.push(last_choice(sum, after, "ruled out", depth)) }
      }
    }

    step.mark(edit board)
  }
}

fn last_choice(sum: Sum, fact: Fact, fate: Str, depth: Size) -> Line {
  Line {
    depth,
    label: "One left",
    reason: "All else for {notation.name(sum, fact.unknown)} is {fate}, so",
    conclusion: "{notation.facts(sum, [fact])}.",
  }
}

// `findings` is none at a dead end.
fn deduction_line(sum: Sum, board: Board, rule: Rule, findings: List<Fact>?, depth: Size) -> Line {
  label = if rule is :equation(equation) { notation.source(equation.source) } else { "Digits" }
  reason = match rule {
    :equation(equation) => {
      given = premises(sum, board, equation, findings)
      clause = if given.is_empty() { "" } else { ", where {notation.facts(sum, given)}" }
      "{notation.equation(sum, board, equation)}{clause}."
    }
    :taken(letter) => crowding(sum, board, board.digits(:letter(letter)))
    :pair(first, second) =>
      crowding(sum, board, board.digits(:letter(first)).union(board.digits(:letter(second))))
    :needed(digit) => {
      owners = if findings is none { "none" } else { "only one" }
      "Ten letters use all ten digits, and {owners} of them can still be {digit}."
    }
  }

  conclusion = findings.map(facts => "So {notation.facts(sum, facts)}.") else "That's impossible."
  Line { depth, label, reason, conclusion }
}

fn confined_to(digits: DigitSet, board: Board) -> List<Unknown> {
  board.unknowns().filter(unknown => {
    unknown is :letter(_) and board.digits(unknown).without(digits) == digit_sets.empty
  })
}

fn crowding(sum: Sum, board: Board, digits: DigitSet) -> Text {
  names = confined_to(digits, board).map(unknown => notation.name(sum, unknown))
  "{listed(names, "and")} can only be {notation.digits(digits)}."
}

// The known letters of an equation, and each other fact that its findings wouldn't follow without.
// Known carries are written into the equation itself.
fn premises(sum: Sum, take board: Board, equation: Equation, findings: List<Fact>?) -> List<Fact> {
  var given = List<Fact>()
  for term in equation.terms {
    fact = board.fact(term.unknown)
    is_letter = fact.unknown is :letter(_)
    if fact.digits.count() == 1 {
      if is_letter { given.push(fact) }
      continue
    }

    board.write(Fact {
      ..fact,
      digits: DigitSet.below(if is_letter { 10 } else { sum.addends.size }),
    })

    if not shows(equation, copy board, findings) {
      board.write(fact)
      given.push(fact)
    }
  }

  given
}

fn shows(equation: Equation, take board: Board, findings: List<Fact>?) -> Bool {
  found = equation.findings(board) else return true
  wanted = findings else return false
  for fact in found { board.write(fact) }
  wanted.all(fact => board.fact(fact.unknown) == fact)
}
