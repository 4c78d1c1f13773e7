// What the columns of a sum say, and what can be deduced from one such equation.
import ./boards { Board, Fact, Filling, Unknown }
import ./digit_sets { DigitSet }
import ./sums { Digit, Sum, letter_at }

part proofs/equations

import ./solutions

// Working through more unknown letters than this at once would be trial and error in disguise.
const max_open_letters = 3

// Nobody would think to combine columns that are further apart, and the pairs of a very long word
// would fill the memory.
const max_column_distance = 8

pub type Source =
  | column(Size)
  | added(Size, Size)
  | subtracted(Size, Size)  // the first column less the second

pub data Term { unknown: Unknown, factor: Int }

// The terms add up to 0. Each has a different unknown, and none has a factor of 0.
pub type Equation { pub readonly source: Source, pub readonly terms: List<Term> = [] }

pub spec fn Equation.holds_for(self, filling: Filling) -> Bool {
  are_well_formed(@terms, filling.letter_count) and total_of(@terms, filling) == 0
}

// The equation says just what the columns that it names say.
pub spec fn Equation.is_from(self, sum: Sum) -> Bool {
  are_well_formed(@terms, sum.letters.size)
    and every filling: Filling { total_of(@terms, filling) == @source.excess(sum, filling) }
}

pub spec fn all_from(all: [Equation], sum: Sum) -> Bool {
  every equation in all { equation.is_from(sum) }
}

pub spec fn Source.excess(self, sum: Sum, filling: Filling) -> Int {
  match self {
    :column(place) => column_excess(sum, place, filling)
    :added(high, low) => column_excess(sum, high, filling) + column_excess(sum, low, filling)
    :subtracted(high, low) => column_excess(sum, high, filling) - column_excess(sum, low, filling)
  }
}

// What goes into a column, less what comes out of it.
pub spec fn column_excess(sum: Sum, place: Size, filling: Filling) -> Int {
  opaque
  below = letter_at(sum.total, place) else return 0
  above = sum.addends.filter_map(word => letter_at(word, place))
  carry_in = if place > 0 { filling.digit(:carry(place)) } else { 0 }
  carry_out = if place + 1 < sum.total.size { filling.digit(:carry(place + 1)) } else { 0 }
  above.sum(letter => filling.digit(:letter(letter)))
    + carry_in
    - filling.digit(:letter(below))
    - 10 * carry_out
}

pub spec fn all_hold(all: [Equation], filling: Filling) -> Bool {
  every equation in all { equation.holds_for(filling) }
}

pub spec fn are_well_formed(terms: [Term], letter_count: Int) -> Bool {
  terms.all_distinct(term => term.unknown) and has_letters_below(terms, letter_count)
}

pub spec fn has_letters_below(terms: [Term], letter_count: Int) -> Bool {
  every term in terms {
    if term.unknown is :letter(letter) { letter < letter_count }
  }
}

pub spec fn total_of(terms: [Term], filling: Filling) -> Int {
  terms.sum(term => term.factor * filling.digit(term.unknown))
}

// Every column, and every sum or difference of two nearby columns in which at least two letters
// cancel.
pub fn all_of(sum: Sum) -> List<Equation> {
  claim all_from(result, sum)

  columns = List.filled_by(sum.total.size, place => column(sum, place))
  var all = columns.reversed()
  for high, left in columns {
    for low in max(high - max_column_distance, 0)..high {
      right = columns[low]
      for (source, sign) in [(Source.added(high, low), 1), (Source.subtracted(high, low), -1)] {
        canceled = right.terms.count(term => {
          term.unknown is :letter(_)
            and left.terms.has(Term { ..term, factor: -sign * term.factor })
        })

        if canceled < 2 { continue }
        var combined = Equation { source, terms: left.terms }
        combined.add_all(right.terms, sign)
        all.push(combined)
      }
    }
  }

  all
}

fn column(sum: Sum, place: Size) -> Equation {
  claim result.is_from(sum)

  var equation = Equation { source: :column(place) }
  equation.add_all(column_terms(sum, place), 1)
  equation
}

// A column as it stands in the sum, where a letter may appear more than once.
pub fn column_terms(sum: Sum, place: Size) -> List<Term> {
  claim has_letters_below(result, sum.letters.size)
  claim every filling: Filling {
    total_of(result, filling) == column_excess(sum, place, filling)
  }

  letters = sum.addends.filter_map(word => letter_at(word, place))
  var terms = letters.map(letter => Term { unknown: :letter(letter), factor: 1 })
  if place > 0 { terms.push(Term { unknown: :carry(place), factor: 1 }) }
  terms.push(Term { unknown: :letter(sum.total[sum.total.size - 1 - place]), factor: -1 })
  if place + 1 < sum.total.size { terms.push(Term { unknown: :carry(place + 1), factor: -10 }) }
  terms
}

fn Equation.add_all(edit self, terms: [Term], sign: Int) {
  claim every filling: Filling {
    total_of(@terms, filling) == total_of(old @terms, filling) + sign * total_of(terms, filling)
  }

  claim every letter_count: Size {
    if are_well_formed(old @terms, letter_count) and has_letters_below(terms, letter_count) {
      are_well_formed(@terms, letter_count)
    }
  }

  for term in terms { @add(term.unknown, sign * term.factor) }
}

fn Equation.add(edit self, unknown: Unknown, factor: Int) {
  claim every filling: Filling {
    total_of(@terms, filling) == total_of(old @terms, filling) + factor * filling.digit(unknown)
  }

  claim every letter_count: Size {
    if are_well_formed(old @terms, letter_count)
        and has_letters_below([Term { unknown, factor }], letter_count) {
      are_well_formed(@terms, letter_count)
    }
  }

  if @terms.find_where(term => term.unknown == unknown) is some(at) {
    @terms[at].factor += factor
    @terms.retain(term => term.factor != 0)
  } else {
    @terms.push(Term { unknown, factor })
  }
}

// How many ways there are to fill in the equation, right or wrong. It falls whenever one of its
// unknowns loses a digit. It's none while too many letters are open for the equation to be used.
pub fn Equation.effort(self, board: Board) -> Int? {
  var ways = 1, open_letters = 0
  for term in @terms {
    count = board.digits(term.unknown).count()
    ways *= count
    open_letters += Int(count > 1 and term.unknown is :letter(_))
  }

  if open_letters <= max_open_letters { ways } else { none }
}

// Narrows each unknown to the digits with which the equation can hold, and returns those that
// changed. Returns none if it can't hold at all.
pub fn Equation.findings(self, board: Board) -> List<Fact>? {
  claim every filling: Filling {
    if board.allows(filling) and @holds_for(filling) { filling.survives(result) }
  }

  // Nothing is deduced from more than three unknown letters at once.
  claim if @terms.count(term => term.unknown is :letter(_) and board.is_open(term.unknown)) > 3 {
    result == []
  }

  if @effort(board) is none { return [] }
  var fitting = @terms.map(term => Fact { unknown: term.unknown, digits: digit_sets.empty })
  if not mark_fits(@terms, board, 0, digit_sets.empty, edit fitting) { return none }
  fitting.retain(fact => fact.digits != board.digits(fact.unknown))
  fitting
}

// Marks each digit with which these terms bring `so_far` to 0, and returns whether they can.
fn mark_fits(
  terms: [Term],
  board: Board,
  so_far: Int,
  used: DigitSet,
  edit fitting: [Fact],
) -> Bool {
  proved require terms.size <= fitting.size
  claim keeps_marks(old fitting, fitting)
  claim every filling: Filling {
    if fits(filling, terms, board, so_far, used) { result and is_marked(filling, terms, fitting) }
  }

  term = terms.last() else return so_far == 0
  at = terms.size - 1
  is_letter = term.unknown is :letter(_)
  choices = board.digits(term.unknown).without(if is_letter { used } else { digit_sets.empty })
  (least, most) = reach(terms[..at], board) else return false
  var can_hold = false
  for digit in choices.rising() {
    invariant every filling: Filling {
      if fits(filling, terms, board, so_far, used) {
        _rest.will_give(filling.digit(term.unknown))
          or (can_hold and is_marked(filling, terms, fitting))
      }
    }

    total = so_far + term.factor * digit
    if not least <= -total <= most { continue }
    now_used = if is_letter { used.union(DigitSet.just(digit)) } else { used }
    if mark_fits(terms[..at], board, total, now_used, edit fitting) {
      fitting[at].digits = fitting[at].digits.union(DigitSet.just(digit))
      can_hold = true
      if are_all_marked(terms, board, fitting) { break }
    }
  }

  can_hold
}

// The least and the most that the terms could add up to. Returns none if one has no digit left.
fn reach(terms: [Term], board: Board) -> (Int, Int)? {
  claim every filling: Filling {
    if board.allows(filling) {
      result is some((least, most)) and least <= total_of(terms, filling) <= most
    }
  }

  var least = 0, most = 0
  for term in terms {
    (low, high) = try board.digits(term.unknown).ends()
    least += min(term.factor * low, term.factor * high)
    most += max(term.factor * low, term.factor * high)
  }

  (least, most)
}

fn are_all_marked(terms: [Term], board: Board, fitting: [Fact]) -> Bool {
  claim every filling: Filling {
    if result and board.allows(filling) { is_marked(filling, terms, fitting) }
  }

  for at, term in terms {
    if fitting[at].digits != board.digits(term.unknown) { return false }
  }

  true
}
