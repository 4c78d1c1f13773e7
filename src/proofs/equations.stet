// What `mark_fits` keeps true, and why a sum's equations hold for its solutions.
part of equations

spec fn fits(filling: Filling, terms: [Term], board: Board, so_far: Int, used: DigitSet) -> Bool {
  board.allows(filling)
    and are_well_formed(terms, filling.letter_count)
    and so_far + total_of(terms, filling) == 0
    and every term in terms {
      if term.unknown is :letter(_) { not used.has(filling.digit(term.unknown)) }
    }
}

spec fn is_marked(filling: Filling, terms: [Term], fitting: [Fact]) -> Bool {
  terms.size <= fitting.size
    and every at, term in terms { fitting[at].digits.has(filling.digit(term.unknown)) }
}

spec fn keeps_marks(before: [Fact], now: [Fact]) -> Bool {
  now.size == before.size and every at, fact in before {
    now[at].unknown == fact.unknown and every digit: Digit {
      if fact.digits.has(digit) { now[at].digits.has(digit) }
    }
  }
}

proof fn no_excess(sum: Sum, digits: [Digit], place: Size) {
  require sum.is_solved_by(digits)
  claim column_excess(sum, place, Filling.of(sum, digits)) == 0

  if place < sum.total.size { solutions.column_adds_up(sum, digits, place) }
}

pub proof fn holds_for_solution(equation: Equation, sum: Sum, digits: [Digit]) {
  require equation.is_from(sum), sum.is_solved_by(digits)
  claim equation.holds_for(Filling.of(sum, digits))

  prove every place: Size { column_excess(sum, place, Filling.of(sum, digits)) == 0 } by {
    no_excess(sum, digits, place)
  }
}
