import ./samples { Numbers, sum_of, true_digit }

test "two columns are combined when letters cancel" {
  sources = all_of(sum_of("send more money")).map(equation => equation.source)
  expect sources == [:column(4), :column(3), :column(2), :column(1), :column(0), :added(2, 1)]
}

test "a total that's longer than two addends begins with 1" {
  sum = sum_of("send more money")
  one = DigitSet.just(1)
  expect all_of(sum)[0].findings(Board(sum))
    == [Fact { unknown: :carry(4), digits: one }, Fact { unknown: :letter(0), digits: one }]
}

test "a column that needs a leading zero can't hold" {
  sum = sum_of("ab c db")
  expect all_of(sum)[1].findings(Board(sum)) is none
}

test "a column of four unknown letters isn't used" {
  sum = sum_of("ab ac ad ef")
  expect all_of(sum).map(equation => equation.effort(Board(sum))) == [9 * 3 * 9, none]
}

test "every equation holds for the numbers behind a sum" (numbers: Numbers) {
  sum = numbers.sum()
  answer = numbers.answer()
  for equation in all_of(sum) {
    expect equation.terms.sum(term => term.factor * true_digit(sum, answer, term.unknown)) == 0
  }
}

test "a very long word has only a few equations for each column" {
  expect all_of(sum_of("{"a".repeat(999)} b b{"c".repeat(999)}")).size < 9 * 1000
}
