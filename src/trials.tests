import ./samples { puzzle_of, winter_puzzles }

test "a sum that deduction solves takes no trial" {
  expect count(solve(puzzle_of("send more money"))) == 0
}

test "a sum on which deduction stalls is finished by trial" {
  expect count(solve(puzzle_of(each("cross roads danger", "donald gerald robert")))) > 0
}

test "trials inside trials are counted" {
  guess = Fact { unknown: :carry(1), digits: DigitSet.just(0) }
  inner = Step.ruled_out(guess, [:dead_end(:taken(0))])
  expect count([:ruled_out(guess, [inner, inner, :dead_end(:taken(0))]), inner]) == 4
}

test "a puzzle takes trials exactly when deduction leaves it in doubt" {
  for puzzle in winter_puzzles() {
    var working = Working { board: Board(puzzle.sum) }
    working.deduce(equations.all_of(puzzle.sum))
    expect (count(solve(puzzle)) > 0) == (working.board.doubt() > 0)
  }
}
