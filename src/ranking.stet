// Grades puzzles by how much trial they need, and chooses some for the page.
import parallel
import ./puzzles { Puzzle }
import ./trials

pub type Grade = easy | medium | hard
pub type PuzzleCount = Int where it >= 1

pub fn grade_of(trial_count: Int) -> Grade {
  claim (result == :easy) == (trial_count == 0)

  match trial_count {
    0 => :easy
    1..=3 => :medium
    else => :hard
  }
}

// The steps themselves aren't kept, since a long list yields far more puzzles than a page shows.
pub data Graded { puzzle: Puzzle, trial_count: Int, step_count: Int }

pub fn Graded.grade(self) -> Grade { grade_of(@trial_count) }

// A sum that doubles a word has few steps, so without the middle part such sums would fill the
// page.
fn Graded.rank(self) -> (Int, Bool, Int) {
  (@trial_count, @puzzle.sum.repeats_a_word(), @step_count)
}

pub fn grade_all(all: [Puzzle]) -> List<Graded> {
  parallel.map(all, puzzle => {
    steps = trials.solve(puzzle)
    Graded { puzzle, trial_count: trials.count(steps), step_count: steps.size }
  })
}

// The wanted grades take turns to supply a puzzle. The result has the least trial first.
pub fn choose(all: [Graded], wanted: [Grade], count: PuzzleCount) -> List<Graded> {
  claim result.size <= count
  claim every i in 1..result.size { result[i - 1].trial_count <= result[i].trial_count }

  var offers = List<(Int, Graded)>()
  for grade in wanted {
    best_first = all.filter(each => each.grade() == grade).sorted_by(each => each.rank())
    for turn, graded in fresh_first(best_first).first_items(count) { offers.push((turn, graded)) }
  }

  offers.sort_by(((turn, _)) => turn)
  chosen = offers.first_items(count).map(((_, graded)) => graded)
  chosen.sorted_by(each => each.rank())
}

// Moves each sum that repeats a word of an earlier one to the back, so that a page isn't filled
// with variations on a single sum.
fn fresh_first(take all: List<Graded>) -> List<Graded> {
  var fresh = List<Graded>(), repeats = List<Graded>(), seen = Set<Text>()
  for graded in take all {
    words = graded.puzzle.sum.words()
    if words.any(word => seen.has(word)) {
      repeats.push(graded)
    } else {
      seen.extend(words)
      fresh.push(graded)
    }
  }

  fresh + repeats
}
