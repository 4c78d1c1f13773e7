// Reasoning that needs no trial: rules that cross digits off, used until none has more to say.
import ./boards { Board, Fact, Filling }
import ./digit_sets { DigitSet }
import ./equations { Equation }
import ./premises { Premises, is_true_of }
import ./sums { Digit, Letter, Sum }

part proofs/deduction

pub type Rule =
  | equation(Equation)
  | taken(Letter)         // this letter is known, so no other has its digit
  | pair(Letter, Letter)  // these have two digits between them, so no other has either
  | needed(Digit)         // there are ten letters, so one of them has this digit

// The rules about digits hold for any filling, as long as they name different letters of it.
pub spec fn Rule.holds_for(self, filling: Filling) -> Bool {
  match self {
    :equation(equation) => equation.holds_for(filling)
    :taken(letter) => letter < filling.letter_count
    :pair(first, second) => first < second < filling.letter_count
    :needed(_) => true
  }
}

pub spec fn Rule.is_from(self, sum: Sum) -> Bool {
  match self {
    :equation(equation) => equation.is_from(sum)
    :taken(letter) => letter < sum.letters.size
    :pair(first, second) => first < second < sum.letters.size
    :needed(_) => true
  }
}

pub type Step =
  | deduced(Rule, List<Fact>)
  | dead_end(Rule)
  | ruled_out(Fact, List<Step>)  // a trial: a guess, and the steps from it to a dead end

pub spec fn Step.uses_rules_of(self, sum: Sum) -> Bool {
  match self {
    :deduced(rule, _) | :dead_end(rule) => rule.is_from(sum)
    :ruled_out(_, inner) => every step in inner { step.uses_rules_of(sum) }
  }
}

pub spec fn use_rules_of(steps: [Step], sum: Sum) -> Bool {
  every step in steps { step.uses_rules_of(sum) }
}

// Brings a board from just before the step to just after it.
pub fn Step.mark(self, edit board: Board) {
  claim board.letter_count == old board.letter_count
  claim every filling: Filling {
    if (old board).allows(filling) and is_true_of(self, filling) { board.allows(filling) }
  }

  match self {
    :deduced(_, facts) => for fact in facts { board.write(fact) }
    :dead_end(_) => {}
    :ruled_out(guess, _) =>
      board.write(Fact { ..guess, digits: board.digits(guess.unknown).without(guess.digits) })
  }
}

// Returns what the rule adds to the board, or none if the board breaks it.
pub fn Rule.findings(self, board: Board) -> List<Fact>? {
  // On any board, it crosses off only digits that no way of keeping the rule has.
  claim every filling: Filling {
    if board.allows(filling) and @holds_for(filling) { filling.survives(result) }
  }

  match self {
    :equation(equation) => equation.findings(board)
    :taken(letter) => reserve_for([letter], board)
    :pair(first, second) => reserve_for([first, second], board)
    :needed(digit) => find_owner(digit, board)
  }
}

// If some letters have only as many digits as there are of them, the other letters lose those.
fn reserve_for(group: [Letter], board: Board) -> List<Fact>? {
  claim every filling: Filling {
    if board.allows(filling) and is_group(group, board) { filling.survives(result) }
  }

  var reserved = digit_sets.empty, facts = List<Fact>()
  for letter in group { reserved = reserved.union(board.digits(:letter(letter))) }
  if reserved.count() > group.size { return facts }
  proof none_to_spare(reserved, group, board)
  for letter in 0..board.letter_count {
    before = board.digits(:letter(letter))
    digits = before.without(reserved)
    if digits == before or group.has(letter) { continue }
    if digits == digit_sets.empty { return none }
    facts.push(Fact { unknown: :letter(letter), digits })
  }

  facts
}

fn find_owner(digit: Digit, board: Board) -> List<Fact>? {
  require board.letter_count == 10
  claim every filling: Filling {
    if board.allows(filling) { filling.survives(result) }
  }

  proof every_digit_is_used(digit, board)
  var owner: Letter? = none
  for letter in 0..10 {
    invariant every filling: Filling {
      every earlier in 0..letter {
        if board.allows(filling) and filling.digit(:letter(earlier)) == digit { owner == earlier }
      }
    }

    if not board.digits(:letter(letter)).has(digit) { continue }
    if owner is not none { return [] }
    owner = letter
  }

  fact = Fact { unknown: :letter(try owner), digits: DigitSet.just(digit) }
  if board.digits(fact.unknown) == fact.digits { [] } else { [fact] }
}

// A board, and the steps that led to it.
pub data Working { board: Board, steps: List<Step> = [] }

pub fn Working.is_dead_end(self) -> Bool { @steps.last() is some(:dead_end(_)) }

pub spec fn Working.allows(self, filling: Filling) -> Bool {
  @board.allows(filling) and @steps.last() is not some(:dead_end(_))
}

pub spec fn Working.is_about(self, sum: Sum) -> Bool {
  @board.letter_count == sum.letters.size and use_rules_of(@steps, sum)
}

// Each step follows, and the board knows no more than they've shown.
pub spec fn Working.follows_from(self, start: Premises) -> Bool {
  start.justify_in_turn(@steps) and start.after(@steps).account_for(@board)
}

pub fn Working.add(edit self, take step: Step) {
  claim @steps == old @steps + [old step] and @board.letter_count == old @board.letter_count
  claim every filling: Filling {
    if (old @board).allows(filling) and is_true_of(old step, filling) { @board.allows(filling) }
  }

  claim every start: Premises {
    if (old self).follows_from(start) and start.after(old @steps).justify(old step) {
      @follows_from(start)
    }
  }

  step.mark(edit @board)
  @steps.push(step)
}

// Writes down what a rule found, if anything.
pub fn Working.record(edit self, rule: Rule, take findings: List<Fact>?) {
  proved require every filling: Filling {
    if @board.allows(filling) and rule.holds_for(filling) { filling.survives(findings) }
  }

  claim every start: Premises {
    if (old self).follows_from(start) { @follows_from(start) }
  }

  claim every sum: Sum {
    if (old self).is_about(sum) and rule.is_from(sum) { @is_about(sum) }
  }

  claim every filling: Filling {
    if (old self).allows(filling) and filling.survives(old findings) { @allows(filling) }
  }

  match take findings {
    none => @add(:dead_end(rule))
    some(facts) => if not facts.is_empty() { @add(:deduced(rule, facts)) }
  }
}

// Crosses the digit of each known letter off the others, which may make more of them known.
pub fn Working.cross_off(edit self) {
  claim every start: Premises {
    if (old self).follows_from(start) { @follows_from(start) }
  }

  claim every sum: Sum {
    if (old self).is_about(sum) { @is_about(sum) }
  }

  claim every filling: Filling {
    if (old self).allows(filling) { @allows(filling) }
  }

  while not @is_dead_end() and uncrossed_letter(@board) is some(letter) {
    rule = Rule.taken(letter)
    @record(rule, rule.findings(@board))
  }
}

fn uncrossed_letter(board: Board) -> Letter? {
  claim if result is some(letter) { letter < board.letter_count }

  var once = digit_sets.empty, twice = digit_sets.empty
  for letter in 0..board.letter_count {
    digits = board.digits(:letter(letter))
    twice = twice.union(digits.within(once))
    once = once.union(digits)
  }

  for letter in 0..board.letter_count {
    if board.digits(:letter(letter)).only() is some(digit) and twice.has(digit) { return letter }
  }

  none
}

// Uses the rules until they're exhausted or reach a dead end. As a person would, it always turns to
// the simplest equation that has changed since it was last looked at.
pub fn Working.deduce(edit self, all: [Equation]) {
  // It crosses off no digit of any filling that meets the equations, and finds no dead end if
  // there's one.
  claim every filling: Filling {
    if (old self).allows(filling) and equations.all_hold(all, filling) { @allows(filling) }
  }

  claim every sum: Sum {
    if (old self).is_about(sum) and equations.all_from(all, sum) { @is_about(sum) }
  }

  var effort_when_seen = List<Int?>.filled(all.size, none)
  loop {
    @cross_off()
    if @is_dead_end() { return }
    if simplest_changed(all, effort_when_seen, @board) is some(at) {
      findings = all[at].findings(@board)
      if findings != [] { @record(:equation(all[at]), findings) }
      effort_when_seen[at] = all[at].effort(@board)
    } else {
      rule = useful_digit_rule(@board) else return
      @record(rule, rule.findings(@board))
    }
  }
}

// Any single column counts as simpler than two together.
fn simplest_changed(all: [Equation], effort_when_seen: [Int?], board: Board) -> Size? {
  var simplest: Size? = none, least = (true, Int.max_value())
  for at, equation in all {
    effort = equation.effort(board) else continue
    cost = (equation.source is not :column(_), effort)
    if cost < least and effort_when_seen[at] != effort { (simplest, least) = (at, cost) }
  }

  simplest
}

fn useful_digit_rule(board: Board) -> Rule? {
  claim match result {
    some(:pair(first, second)) => first < second < board.letter_count
    else => result is none | some(:needed(_))
  }

  for first in 0..board.letter_count {
    if board.digits(:letter(first)).count() != 2 { continue }
    for second in first + 1..board.letter_count {
      if Rule.pair(first, second).findings(board) != [] { return :pair(first, second) }
    }
  }

  if board.letter_count < 10 { return none }
  for digit in 0..10 {
    if Rule.needed(digit).findings(board) != [] { return :needed(digit) }
  }

  none
}
