import ./samples { Numbers, sum_of, true_digit }

fn deduced(sum: sums.Sum) -> Working {
  var working = Working { board: Board(sum) }
  working.deduce(equations.all_of(sum))
  working
}

test "SEND + MORE = MONEY falls to deduction alone" {
  board = deduced(sum_of("send more money")).board
  expect board.unknowns().filter_map(unknown => board.digits(unknown).only())
    == [1, 9, 0, 5, 6, 8, 7, 2, 1, 1, 0, 1]
}

test "an impossible sum reaches a dead end" { expect deduced(sum_of("ab c db")).is_dead_end() }

test "two letters with two digits keep them from the rest" {
  var board = Board(sum_of("a b c"))
  for letter in 0..2 {
    board.write(Fact { unknown: :letter(letter), digits: DigitSet.below(2) })
  }

  rest = DigitSet.below(10).without(DigitSet.below(2))
  expect useful_digit_rule(board) == :pair(0, 1)
  expect Rule.pair(0, 1).findings(board) == [Fact { unknown: :letter(2), digits: rest }]
  expect Rule.pair(0, 2).findings(board) == []

  board.write(Fact { unknown: :letter(2), digits: DigitSet.below(2) })
  expect Rule.pair(0, 1).findings(board) is none
}

test "among ten letters, a digit goes to the only one that can have it" {
  var board = Board(sum_of("donald gerald robert"))
  for letter in 0..9 {
    board.write(Fact { unknown: :letter(letter), digits: DigitSet.below(9) })
  }

  expect useful_digit_rule(board) == :needed(9)
  expect Rule.needed(9).findings(board) == [Fact { unknown: :letter(9), digits: DigitSet.just(9) }]

  board.write(Fact { unknown: :letter(9), digits: DigitSet.below(9) })
  expect Rule.needed(9).findings(board) is none
}

test "deduction never crosses off a digit of any solution" (numbers: Numbers) {
  sum = numbers.sum()
  working = deduced(sum)
  expect not working.is_dead_end()
  for unknown in working.board.unknowns() {
    expect working.board.digits(unknown).has(true_digit(sum, numbers.answer(), unknown))
  }
}
