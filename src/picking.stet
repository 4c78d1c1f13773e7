// From the editor's picks to the keys that go on the page, and the rules that those have to keep.
import parallel
import ./keys { Key }
import ./picks { Pick }
import ./puzzles { Puzzle, WordSum }
import ./verdicts { Fault }
import ./words { Word }

pub data BadLine { number: Int, fault: Fault }
pub data Refusal { bad_lines: List<BadLine> }

// Returns the keys in the page's order, or fails if any line is bad.
pub fn keys_for(all: [Pick], list: [Word]) -> List<Key> {
  listed = Set.of(list)
  judged = parallel.map(all, pick => verdicts.judge(pick, listed))
  var good = List<Puzzle>(), bad_lines = List<BadLine>(), seen = Set<WordSum>()
  for at, pick in all {
    match judged[at] {
      :bad(fault) => bad_lines.push(BadLine { number: pick.line_number, fault })
      :good(puzzle) => {
        typed = pick.sum else panic("a good line is a sum")
        if seen.add(in_fixed_order(typed)) { good.push(puzzle) }
      }
    }
  }

  if not bad_lines.is_empty() { fail Refusal { bad_lines } }
  parallel.map(good, puzzle => Key(puzzle)).sorted_by(key => key.trial_count)
}

// It's the same for every order of the same addends.
fn in_fixed_order(sum: WordSum) -> WordSum { WordSum { ..sum, addends: sum.addends.sorted() } }
