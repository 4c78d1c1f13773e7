import ./samples { puzzle_of, winter_puzzles }

fn equations_used(steps: [Step]) -> Int { steps.count(step => step is :deduced(:equation(_), _)) }

test "a key leaves out the deductions that led nowhere" {
  dropped = winter_puzzles().map(puzzle => {
    equations_used(trials.solve(puzzle)) - equations_used(Key(puzzle).steps)
  })

  expect dropped.all(count => count >= 0) and dropped.any(count => count > 0)
}

test "a key has the trials and the grade that its puzzle was ranked by" {
  for graded in ranking.grade_all(winter_puzzles()) {
    key = Key(graded.puzzle)
    expect trials.count(key.steps) == graded.trial_count and key.grade == graded.grade()
  }
}

test "a replay doesn't take a step's word for anything" {
  puzzle = puzzle_of("send more money")
  steps = Key(puzzle).steps
  expect reaches(Board(puzzle.sum), steps, :answer)
  expect not reaches(Board(puzzle.sum), steps[1..], :answer)
}
