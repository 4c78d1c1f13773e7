// From the editor's picks to the keys that go on the page, and the rules that those have to keep.
import parallel
import ./keys { Key }
import ./puzzles { Puzzle }
import ./sum_lines { SumLine }
import ./sums { max_addends }
import ./used_sums { UsedSums }
import ./verdicts { Fault }
import ./word_sums { WordSum, in_fixed_order, is_in_order }
import ./words { Word }

pub data BadLine { number: Int, fault: Fault }
pub data Refusal { bad_lines: List<BadLine> }

spec fn is_good_pick(pick: SumLine, list: [Word], used: UsedSums) -> Bool {
  pick.sum is some(typed) and typed.is_good_for(list, max_addends) and not used.lists_sum(typed)
}

spec fn asks_for(pick: SumLine, sum: WordSum) -> Bool {
  pick.sum is some(typed) and sum.is_made_of(typed.addends, typed.total)
}

// Returns the keys in the page's order.
pub fn keys_for(all: [SumLine], list: [Word], used: UsedSums = UsedSums.empty()) -> List<Key> {
  // It fails just when a line is bad, and then it names every bad line and no other.
  claim succeeds == every pick in all { is_good_pick(pick, list, used) }
  claim if fails Refusal { bad_lines } {
    bad_lines.map(line => line.number)
      == all.filter(pick => not is_good_pick(pick, list, used)).map(pick => pick.line_number)
  }

  // The page has each picked sum once and no other, and its counts of trials never fall.
  claim if succeeds {
    every sum: WordSum {
      result.count(key => key.puzzle.poses(sum)) == Int(all.any(pick => asks_for(pick, sum)))
    }
  }

  claim if succeeds {
    every key in result { not used.lists_puzzle(key.puzzle) }
  }

  claim if succeeds { (result.size > 0) == (all.size > 0) }
  claim if succeeds {
    every i in 1..result.size { result[i - 1].trial_count <= result[i].trial_count }
  }

  good = puzzles_for(all, list, used)
  prove every at, puzzle in good { not used.lists_puzzle(puzzle) } by {
    if all[at].sum is some(typed) { used_sums.order_is_ignored(used, puzzle, typed) }
  }

  keys_in_order(without_repeats(all, good))
}

fn keys_in_order(all: [Puzzle]) -> List<Key> {
  claim result.size == all.size and every key in result { all.has(key.puzzle) }
  claim every sum: WordSum {
    result.count(key => key.puzzle.poses(sum)) == all.count(puzzle => puzzle.poses(sum))
  }

  claim every i in 1..result.size { result[i - 1].trial_count <= result[i].trial_count }

  worked = parallel.map(all, puzzle => Key(puzzle))
  prove worked.map(key => key.puzzle) == all
  worked.sorted_by(key => key.trial_count)
}

spec fn are_posed_by(all: [SumLine], good: [Puzzle]) -> Bool {
  good.size == all.size
    and every at, pick in all { pick.sum is some(typed) and good[at].poses(typed) }
}

fn puzzles_for(all: [SumLine], list: [Word], used: UsedSums) -> List<Puzzle> {
  claim succeeds == every pick in all { is_good_pick(pick, list, used) }
  claim if succeeds { are_posed_by(all, result) }
  claim if fails Refusal { bad_lines } {
    bad_lines.map(line => line.number)
      == all.filter(pick => not is_good_pick(pick, list, used)).map(pick => pick.line_number)
  }

  listed = Set.of(list)
  judged = parallel.map(all, pick => verdicts.judge(pick, listed, used))
  var good = List<Puzzle>(), bad_lines = List<BadLine>()
  for at, pick in all {
    invariant bad_lines.map(line => line.number)
      == all[..at].filter(each => not is_good_pick(each, list, used)).map(each => each.line_number)
    invariant if bad_lines.is_empty() { are_posed_by(all[..at], good) }

    match judged[at] {
      :good(puzzle) => good.push(puzzle)
      :bad(fault) => bad_lines.push(BadLine { number: pick.line_number, fault })
    }
  }

  if not bad_lines.is_empty() { fail Refusal { bad_lines } }
  good
}

// `good` has the puzzle of each pick. The first of each sum is kept.
fn without_repeats(all: [SumLine], good: [Puzzle]) -> List<Puzzle> {
  proved require are_posed_by(all, good)
  claim (result.size > 0) == (all.size > 0)
  claim every puzzle in result { good.has(puzzle) }
  claim every sum: WordSum {
    result.count(puzzle => puzzle.poses(sum)) == Int(all.any(pick => asks_for(pick, sum)))
  }

  var kept = List<Puzzle>(), seen = Set<WordSum>()
  for at, pick in all {
    invariant every sum: WordSum {
      kept.count(puzzle => puzzle.poses(sum)) == Int(all[..at].any(each => asks_for(each, sum)))
    }

    invariant every puzzle in kept { good.has(puzzle) }
    invariant every fixed: WordSum {
      seen.has(fixed) == (is_in_order(fixed) and all[..at].any(each => asks_for(each, fixed)))
    }

    typed = pick.sum else panic("a good line is a sum")
    fixed_sum = in_fixed_order(typed)
    proof same_sum(all[..at], pick, good[at], fixed_sum)
    prove every sum: WordSum {
      all[..at + 1].any(each => asks_for(each, sum))
        == (all[..at].any(each => asks_for(each, sum)) or asks_for(pick, sum))
    }

    if seen.add(fixed_sum) { kept.push(good[at]) }
  }

  kept
}

proof fn same_sum(earlier: [SumLine], pick: SumLine, puzzle: Puzzle, fixed: WordSum) {
  require pick.sum is some(typed) and puzzle.poses(typed), asks_for(pick, fixed)
  claim every sum: WordSum { puzzle.poses(sum) == asks_for(pick, sum) }
  claim every sum: WordSum {
    if asks_for(pick, sum) {
      earlier.any(each => asks_for(each, sum)) == earlier.any(each => asks_for(each, fixed))
    }
  }
}
