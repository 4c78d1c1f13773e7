import random
import ./samples { Numbers, disguised, drawn_numbers, sum_of, true_digit }

test "two columns are combined when letters cancel" {
  sources = all_of(sum_of("send more money")).map(equation => equation.source)
  expect sources == [:column(4), :column(3), :column(2), :column(1), :column(0), :added(2, 1)]
}

test "a total that's longer than two addends begins with 1" {
  sum = sum_of("send more money")
  one = DigitSet.just(1)
  expect all_of(sum)[0].findings(Board(sum))
    == [Fact { unknown: :carry(4), digits: one }, Fact { unknown: :letter(0), digits: one }]
}

test "a column that needs a leading zero can't hold" {
  sum = sum_of("ab c db")
  expect all_of(sum)[1].findings(Board(sum)) is none
}

test "a column of four unknown letters isn't used" {
  sum = sum_of("ab ac ad ef")
  expect all_of(sum).map(equation => equation.effort(Board(sum))) == [9 * 3 * 9, none]
}

test "every equation holds for the numbers behind a sum" (numbers: Numbers) {
  sum = numbers.sum()
  answer = numbers.answer()
  for equation in all_of(sum) {
    expect equation.terms.sum(term => term.factor * true_digit(sum, answer, term.unknown)) == 0
  }
}

test "a very long word has only a few equations for each column" {
  expect all_of(sum_of("{"a".repeat(999)} b b{"c".repeat(999)}")).size < 9 * 1000
}

// Every way to give the terms digits from the board, with different digits for different letters.
fn all_ways(terms: [Term], board: Board) -> List<List<(Term, Digit)>> {
  term = terms.last() else return [[]]
  all_ways(terms[..terms.size - 1], board).flat_map(way => {
    free = board.digits(term.unknown).rising().filter(digit => {
      term.unknown is :carry(_)
        or not way.any(each => each.0.unknown is :letter(_) and each.1 == digit)
    })

    free.map(digit => way + [(term, digit)])
  })
}

fn plain_findings(equation: Equation, board: Board) -> List<Fact>? {
  ways = all_ways(equation.terms, board).filter(way => way.sum(each => each.0.factor * each.1) == 0)
  if ways.is_empty() { return none }
  var facts = List<Fact>()
  for at, term in equation.terms {
    var digits = digit_sets.empty
    for way in ways { digits = digits.union(DigitSet.just(way[at].1)) }
    if digits != board.digits(term.unknown) { facts.push(Fact { unknown: term.unknown, digits }) }
  }

  facts
}

test "an equation finds just what trying every way finds" (seed: u64) {
  var rng = random.new(seed)
  numbers = drawn_numbers(edit rng, 2 + rng.below(9), 10, 4)
  sum = sum_of(numbers.map(number => disguised(number)).join(" "))

  // Half of the letters are known. The other unknowns have a few digits, and mostly the true one.
  var board = Board(sum)
  answer = sum.letters.map(letter => Digit(Int(letter) - Int('A')))
  for unknown in board.unknowns() {
    var digits = DigitSet.just(true_digit(sum, answer, unknown))
    if unknown is :carry(_) or rng.below(2) == 0 {
      if rng.below(4) == 0 { digits = digit_sets.empty }
      for _ in 0..1 + rng.below(6) { digits = digits.union(DigitSet.just(Digit(rng.below(10)))) }
    }

    board.write(Fact { unknown, digits })
  }

  for equation in all_of(sum).filter(each => each.effort(board) is not none) {
    expect equation.findings(board) == plain_findings(equation, board)
  }
}
