// Grades puzzles by how much trial they need, and chooses some for the page.
import parallel
import ./puzzles { Puzzle }
import ./sums { all_differ }
import ./trials
import ./word_sums { WordSum }

pub type Grade = easy | medium | hard
pub type PuzzleCount = Int where it >= 1

pub fn grade_of(trial_count: Int) -> Grade {
  claim (result == :easy) == (trial_count == 0)

  match trial_count {
    0 => :easy
    1..=3 => :medium
    else => :hard
  }
}

// The steps themselves aren't kept, since a long list yields far more puzzles than a page shows.
pub data Graded { puzzle: Puzzle, trial_count: Int, step_count: Int }

pub fn Graded.grade(self) -> Grade { grade_of(@trial_count) }

// A sum that doubles a word has few steps, so without the middle part such sums would fill the
// page.
fn Graded.rank(self) -> (Int, Bool, Int) {
  (@trial_count, @puzzle.sum.repeats_a_word(), @step_count)
}

pub fn grade_all(all: [Puzzle]) -> List<Graded> {
  claim result.map(graded => graded.puzzle) == all

  parallel.map(all, puzzle => {
    steps = trials.solve(puzzle)
    Graded { puzzle, trial_count: trials.count(steps), step_count: steps.size }
  })
}

pub spec fn copies_in(all: [Graded], sum: WordSum) -> Int {
  all.count(graded => graded.puzzle.poses(sum))
}

// The wanted grades take turns to supply a puzzle. The result has the least trial first.
pub fn choose(all: [Graded], wanted: [Grade], count: PuzzleCount) -> List<Graded> {
  proved require all_differ(wanted)

  // The page is as full as the wanted grades allow, has no other grade, and repeats no sum.
  claim result.size == min(count, all.count(each => wanted.has(each.grade())))
  claim every graded in result { all.has(graded) and wanted.has(graded.grade()) }
  claim every sum: WordSum { copies_in(result, sum) <= copies_in(all, sum) }
  claim every i in 1..result.size { result[i - 1].trial_count <= result[i].trial_count }

  var offers = List<(Int, Graded)>()
  for at, grade in wanted {
    invariant min(count, offers.size)
      == min(count, all.count(each => wanted[..at].has(each.grade())))
    invariant every offer in offers { all.has(offer.1) and wanted.has(offer.1.grade()) }
    invariant every sum: WordSum {
      offers.count(offer => offer.1.puzzle.poses(sum))
        <= all.count(each => wanted[..at].has(each.grade()) and each.puzzle.poses(sum))
    }

    offers.append(offers_of(all, grade, count))
  }

  offers.sort_by(((turn, _)) => turn)
  chosen = offers.first_items(count).map(((_, graded)) => graded)
  chosen.sorted_by(each => each.rank())
}

// One grade's best puzzles, each with the turn in which it's offered.
fn offers_of(all: [Graded], grade: Grade, count: PuzzleCount) -> List<(Int, Graded)> {
  claim result.size == min(count, all.count(each => each.grade() == grade))
  claim every offer in result { all.has(offer.1) and offer.1.grade() == grade }
  claim every sum: WordSum {
    result.count(offer => offer.1.puzzle.poses(sum))
      <= all.count(each => each.grade() == grade and each.puzzle.poses(sum))
  }

  best_first = all.filter(each => each.grade() == grade).sorted_by(each => each.rank())
  in_turn = fresh_first(best_first)
  prove every sum: WordSum {
    copies_in(in_turn, sum) == all.count(each => each.grade() == grade and each.puzzle.poses(sum))
  }

  var offers = List<(Int, Graded)>()
  for turn, graded in in_turn.first_items(count) {
    invariant every sum: WordSum {
      offers.count(offer => offer.1.puzzle.poses(sum)) == copies_in(in_turn[..turn], sum)
    }

    offers.push((turn, graded))
  }

  offers
}

// Moves each sum that repeats a word of an earlier one to the back, so that a page isn't filled
// with variations on a single sum.
fn fresh_first(take all: List<Graded>) -> List<Graded> {
  claim is_permutation(result, old all)

  var fresh = List<Graded>(), repeats = List<Graded>(), seen = Set<Text>()
  for graded in take all {
    words = graded.puzzle.sum.words()
    if words.any(word => seen.has(word)) {
      repeats.push(graded)
    } else {
      seen.extend(words)
      fresh.push(graded)
    }
  }

  fresh + repeats
}
