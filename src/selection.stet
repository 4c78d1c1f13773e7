// From a word list to the keys that go on the page, and the rules that those have to keep.
import ./keys { Key }
import ./puzzles { AddendCount }
import ./ranking { Grade, Graded, PuzzleCount, copies_in }
import ./sums { all_differ }
import ./used_sums { UsedSums }
import ./word_sums { WordSum }
import ./words { Word }

pub data Request { most_addends: AddendCount, grade: Grade?, count: PuzzleCount }

pub fn Request.wants(self, grade: Grade) -> Bool { @grade is none or @grade == grade }

pub type Selection {
  pub readonly list: ProofOnly<List<Word>>,
  pub readonly request: Request,
  pub readonly used: ProofOnly<UsedSums>,
  pub readonly tried: Int,
  pub readonly found: List<Graded>,
  pub readonly unused: List<Graded>,  // those of `found` that the page is chosen from
  pub readonly keys: List<Key>,       // in the page's order
}
  // Each good sum of the list was found once, and no other was.
  claim every sum: WordSum {
    copies_in(@found, sum) == Int(sum.is_good_for(@list, @request.most_addends))
  }

  // The page has only good sums of the list's words, and none twice.
  claim every sum: WordSum {
    @keys.count(key => key.puzzle.poses(sum)) <= Int(sum.is_good_for(@list, @request.most_addends))
  }

  // A good sum is passed over just when it's in a file of used sums.
  claim every sum: WordSum {
    copies_in(@unused, sum) == if @used.lists_sum(sum) { 0 } else { copies_in(@found, sum) }
  }

  claim @used_count() == @found.count(each => @used.lists_puzzle(each.puzzle))

  // No used sum is on the page.
  claim every key in @keys { not @used.lists_puzzle(key.puzzle) }

  // It has as many as were asked for, or else all that are unused, and shows no other grade.
  claim match @request.grade {
    none => @keys.size == min(@request.count, @unused.size)
    some(grade) => @keys.size == min(@request.count, @unused.count(each => each.grade() == grade))
      and every key in @keys { key.grade == grade }
  }

  // Neither the counts of trials that it shows nor the grades ever fall.
  claim every i in 1..@keys.size {
    @keys[i - 1].trial_count <= @keys[i].trial_count
      and Int(@keys[i - 1].grade) <= Int(@keys[i].grade)
  }

pub fn Selection.new(
  list: [Word],
  request: Request,
  used: UsedSums = UsedSums.empty(),
) -> Selection {
  proved require all_differ(list)
  claim result.list == list and result.request == request and result.used == used

  harvest = puzzles.search(list, request.most_addends)
  found = ranking.grade_all(harvest.puzzles)
  unused = found.filter(each => not used.has(each.puzzle))
  wanted = Grade.all.filter(grade => request.wants(grade))
  prove every grade: Grade { wanted.has(grade) == request.wants(grade) }
  chosen = ranking.choose(unused, wanted, request.count)
  worked = keys.work_out(chosen)
  prove worked.map(key => key.puzzle) == chosen.map(graded => graded.puzzle)
  prove every sum: WordSum { copies_in(found, sum) == harvest.copies_of(sum) }
  prove every sum: WordSum {
    worked.count(key => key.puzzle.poses(sum)) == copies_in(chosen, sum)
  }

  Selection {
    list: proof_only(list),
    request,
    used: proof_only(used),
    tried: harvest.tried,
    found,
    unused,
    keys: worked,
  }
}

// How many of the sums that were found are used, whatever their grade.
pub fn Selection.used_count(self) -> Int { @found.size - @unused.size }
