// The sums that the editor has already printed.
import ./picks { Pick, asks_for, in_fixed_order, is_in_order }
import ./puzzles { Puzzle, WordSum }

pub type UsedSums {
  pub readonly lines: ProofOnly<List<Pick>> = proof_only([]),
  fixed_sums: Set<WordSum> = Set(),
}
  claim every fixed: WordSum {
    @fixed_sums.has(fixed) == (is_in_order(fixed) and @lists(fixed))
  }

pub data NotSums { line_numbers: List<Int> }

// Some line is this sum, in any order of its addends.
pub spec fn UsedSums.lists(self, sum: WordSum) -> Bool { @lines.any(line => asks_for(line, sum)) }

pub spec fn UsedSums.has_line_for(self, puzzle: Puzzle) -> Bool {
  any line in @lines { line.sum is some(typed) and puzzle.poses(typed) }
}

pub fn UsedSums.empty() -> UsedSums {
  claim result.lines == []

  UsedSums {}
}

// Adds the lines of one file. A line needn't be a puzzle, or be made of the list's words.
pub fn UsedSums.add(edit self, lines: [Pick]) {
  claim @lines == if succeeds { old @lines + lines } else { old @lines }

  // It fails just when a line isn't a sum, and then it names every such line and no other.
  claim succeeds == every line in lines { line.sum is not none }
  claim if fails NotSums { line_numbers } {
    line_numbers == lines.filter(line => line.sum is none).map(line => line.line_number)
  }

  line_numbers = lines.filter(line => line.sum is none).map(line => line.line_number)
  if not line_numbers.is_empty() { fail NotSums { line_numbers } }

  for at, line in lines {
    invariant every fixed: WordSum {
      @fixed_sums.has(fixed)
        == (is_in_order(fixed) and (old @lines + lines[..at]).any(each => asks_for(each, fixed)))
    }

    @fixed_sums.add(in_fixed_order(line.sum else panic("every line is a sum")))
  }

  @lines = proof_only(@lines + lines)
}

pub fn UsedSums.has(self, puzzle: Puzzle) -> Bool {
  claim result == @has_line_for(puzzle)
  claim every sum: WordSum {
    if puzzle.poses(sum) { result == @lists(sum) }
  }

  @fixed_sums.has(in_fixed_order(puzzle.word_sum()))
}
