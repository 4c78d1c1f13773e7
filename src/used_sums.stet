// The sums that the editor has already printed.
import ./looks { stand_in }
import ./puzzles { Puzzle }
import ./sum_lines { SumLine }
import ./word_sums { WordSum, in_fixed_order, is_in_order }
import ./words { Word }

pub type UsedSums {
  pub readonly lines: ProofOnly<List<SumLine>> = proof_only([]),
  fixed_sums: Set<WordSum> = Set(),  // in stand-ins
}
  claim every fixed: WordSum {
    @fixed_sums.has(fixed)
      == (is_in_order(fixed) and @lines.any(line => reads_as(line, fixed.addends, fixed.total)))
  }

pub data NotSums { line_numbers: List<Int> }

spec fn as_compared(word: Word) -> Word { word.map(letter => stand_in(letter)) }
spec fn all_as_compared(all: [Word]) -> [Word] { all.map(word => as_compared(word)) }

// Once each of its letters is replaced by its stand-in, the line has these words, with its addends
// in any order.
spec fn reads_as(line: SumLine, addends: [Word], total: Word) -> Bool {
  line.sum is some(typed)
    and as_compared(typed.total) == total
    and is_permutation(all_as_compared(typed.addends), addends)
}

// Some line is this sum, but for the order of its addends and for letters that count as one.
pub spec fn UsedSums.lists_sum(self, sum: WordSum) -> Bool {
  @lines.any(line => reads_as(line, all_as_compared(sum.addends), as_compared(sum.total)))
}

// It asks the same of a puzzle's words. `order_is_ignored` shows that the two agree.
pub spec fn UsedSums.lists_puzzle(self, puzzle: Puzzle) -> Bool {
  addends = all_as_compared(puzzle.sum.addend_words())
  @lines.any(line => reads_as(line, addends, as_compared(puzzle.sum.total_word())))
}

fn in_stand_ins(sum: WordSum) -> WordSum {
  claim result.addends == all_as_compared(sum.addends) and result.total == as_compared(sum.total)

  WordSum {
    addends: sum.addends.map(word => word.map(letter => stand_in(letter))),
    total: sum.total.map(letter => stand_in(letter)),
  }
}

pub fn UsedSums.empty() -> UsedSums {
  claim result.lines == []

  UsedSums {}
}

// Adds the lines of one file. A line needn't be a puzzle, or be made of the list's words.
pub fn UsedSums.add(edit self, lines: [SumLine]) {
  claim @lines == if succeeds { old @lines + lines } else { old @lines }

  // It fails just when a line isn't a sum, and then it names every such line and no other.
  claim succeeds == every line in lines { line.sum is not none }
  claim if fails NotSums { line_numbers } {
    line_numbers == lines.filter(line => line.sum is none).map(line => line.line_number)
  }

  line_numbers = lines.filter(line => line.sum is none).map(line => line.line_number)
  if not line_numbers.is_empty() { fail NotSums { line_numbers } }

  for at, line in lines {
    invariant every fixed: WordSum {
      @fixed_sums.has(fixed)
        == (is_in_order(fixed)
          and (old @lines + lines[..at]).any(each => reads_as(each, fixed.addends, fixed.total)))
    }

    fixed_sum = in_fixed_order(in_stand_ins(line.sum else panic("every line is a sum")))
    prove every fixed: WordSum {
      (fixed == fixed_sum) == (is_in_order(fixed) and reads_as(line, fixed.addends, fixed.total))
    }

    @fixed_sums.add(fixed_sum)
  }

  @lines = proof_only(@lines + lines)
}

pub fn UsedSums.has(self, puzzle: Puzzle) -> Bool {
  claim result == @lists_puzzle(puzzle)
  claim every sum: WordSum {
    if puzzle.poses(sum) { result == @lists_sum(sum) }
  }

  // Whichever letters count as one, a sum that was copied letter for letter is never missed.
  claim every line in @lines {
    if line.sum is some(typed) and puzzle.poses(typed) { result }
  }

  prove every sum: WordSum {
    if puzzle.poses(sum) { @lists_puzzle(puzzle) == @lists_sum(sum) }
  } by {
    order_is_ignored(self, puzzle, sum)
  }

  @fixed_sums.has(in_fixed_order(in_stand_ins(puzzle.word_sum())))
}

pub proof fn order_is_ignored(used: UsedSums, puzzle: Puzzle, sum: WordSum) {
  claim if puzzle.poses(sum) { used.lists_puzzle(puzzle) == used.lists_sum(sum) }

  permutation_map(puzzle.sum.addend_words(), sum.addends, word => as_compared(word))
}
