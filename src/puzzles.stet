// Searches a word list for the sums that have exactly one solution.
import parallel
import ./ciphers { is_puzzle }
import ./looks { look_of }
import ./solutions
import ./sums { Digit, Sum, all_differ, max_addends }
import ./word_sums { WordSum, is_choice }
import ./words { Word }

part proofs/puzzles

pub type AddendCount = Int where 2 <= it <= max_addends

pub type Puzzle { pub readonly sum: Sum, pub readonly answer: List<Digit> }
  // The answer solves the sum, and nothing else does.
  claim @sum.is_solved_by(@answer)
  claim every digits: List<Digit> {
    if @sum.is_solved_by(digits) { digits == @answer }
  }

  // A reader can tell its letters apart.
  claim @sum.letters.all_distinct(letter => look_of(letter))

pub fn Puzzle.of(sum: Sum) -> Puzzle? {
  // A legible sum is only discarded if each solution that it has, if any, has a rival.
  claim if result is none and sum.letters.all_distinct(letter => look_of(letter)) {
    every digits: List<Digit> {
      if sum.is_solved_by(digits) {
        any rival: List<Digit> { rival != digits and sum.is_solved_by(rival) }
      }
    }
  }

  claim if result is some(puzzle) { puzzle.sum == sum }

  // It's kept exactly when its words have one solution, and its letters all look different.
  claim (result is not none) == is_puzzle(sum.addend_words(), sum.total_word())

  match solutions.find(sum) {
    :impossible => {
      proof ciphers.no_answer(sum)
      none
    }
    :several(first, second) => {
      proof ciphers.two_answers(sum, first, second)
      none
    }
    :one(answer) => {
      proof ciphers.only_answer(sum, answer)
      proof ciphers.same_looks(sum)
      if looks.can_tell_apart(sum.letters) { Puzzle { sum, answer } } else { none }
    }
  }
}

pub spec fn Puzzle.poses(self, sum: WordSum) -> Bool {
  sum.is_made_of(@sum.addend_words(), @sum.total_word())
}

pub fn Puzzle.word_sum(self) -> WordSum {
  claim result.addends == @sum.addend_words() and result.total == @sum.total_word()

  WordSum {
    addends: @sum.addends.map(row => row.map(letter => @sum.letters[letter])),
    total: @sum.total.map(letter => @sum.letters[letter]),
  }
}

pub data Harvest {
  tried: Int = 0,  // sums of suitable lengths and at most ten letters
  puzzles: List<Puzzle> = [],
}

pub spec fn Harvest.copies_of(self, sum: WordSum) -> Int {
  @puzzles.count(puzzle => puzzle.poses(sum))
}

// Longer words are put on top.
pub fn search(list: [Word], most_addends: AddendCount) -> Harvest {
  proved require all_differ(list)

  // Every word of every sum is a word of the list, and no sum adds more words than it may.
  claim every puzzle in result.puzzles {
    list.has(puzzle.sum.total_word()) and is_choice(puzzle.sum.addend_words(), list, most_addends)
  }

  // No good sum is overlooked or found twice, and no other is found.
  claim every sum: WordSum {
    result.copies_of(sum) == Int(sum.is_good_for(list, most_addends))
  }

  longest_first = list.sorted_by(word => -word.size)
  parts = parallel.map(list, total => search_for_total(total, longest_first, most_addends))
  whole = Harvest {
    tried: parts.sum(part => part.tried),
    puzzles: parts.flat_map(part => part.puzzles),
  }

  prove every sum: WordSum {
    whole.copies_of(sum) == Int(sum.is_good_for(list, most_addends))
  } by {
    same_choices(sum.addends, list, longest_first, most_addends)
    parts_add_up(parts, list, longest_first, most_addends, sum)
  }

  proof only_good_sums(whole, list, most_addends)
  whole
}

fn search_for_total(total: Word, longest_first: [Word], most_addends: AddendCount) -> Harvest {
  proved require is_longest_first(longest_first)
  claim every sum: WordSum {
    result.copies_of(sum) == share(total, longest_first, most_addends, sum)
  }

  candidates = longest_first.filter(word => word.size <= total.size and word != total)
  var draft = Draft { total, most_addends }
  proof nothing_is_filtered_out(draft.plan(), longest_first, candidates)
  if draft.admit_letters(total) {
    draft.extend(candidates)
  } else {
    proof crowded_out(draft.plan(), candidates, draft.letters)
  }

  draft.harvest
}

// A sum that's being put together, and what its total has yielded so far.
type Draft {
  total: Word,
  most_addends: AddendCount,
  addends: List<Word> = [],
  letters: List<Char> = [],
  harvest: Harvest = Harvest {},
}

// Tries each candidate as the next addend.
fn Draft.extend(edit self, candidates: [Word]) {
  proved require is_longest_first(candidates),
    @addends.size < @most_addends,
    @plan().has_letters(@letters)
  claim self == Draft { ..old self, harvest: @harvest }
  claim has_gained(old @harvest, @harvest, @plan(), candidates, [])

  spec plan = @plan()
  letter_count = @letters.size
  for at, word in candidates {
    invariant self == Draft { ..old self, harvest: @harvest }
    invariant has_gained(old @harvest, @harvest, plan, candidates, candidates[at..])

    // Even ten words add up to at most one more digit than the longest of them has.
    if @addends.is_empty() and word.size < @total.size - 1 {
      proof rest_are_too_short(plan, candidates[at..])
      break
    }

    proof with_or_without(plan, candidates, at)
    if @admit_letters(word) {
      @addends.push(word)
      proof as_it_stands(@plan(), candidates[at..])
      if @addends.size >= 2 { @try_sum() }
      if @addends.size < @most_addends { @extend(candidates[at..]) }
      _ = @addends.pop()
    } else {
      proof crowded_out(plan.adding(word), candidates[at..], @letters)
    }

    @letters.truncate(letter_count)
  }
}

// Returns false as soon as there are more letters than digits.
fn Draft.admit_letters(edit self, word: Word) -> Bool {
  proved require all_differ(@letters)
  claim self == Draft { ..old self, letters: @letters } and (old @letters).is_prefix_of(@letters)
  claim all_differ(@letters) and (result or @letters.size > 10)
  claim every letter in @letters { (old @letters).has(letter) or word.has(letter) }

  for letter in word {
    @letters.push_unique(letter)
    if @letters.size > 10 { return false }
  }

  true
}

fn Draft.try_sum(edit self) {
  proved require @addends.size <= @most_addends
  claim self == Draft { ..old self, harvest: @harvest }
  claim every sum: WordSum {
    @harvest.copies_of(sum) == (old @harvest).copies_of(sum) + @plan().yields([], sum)
  }

  sum = Sum.of(@addends, @total) else panic("a draft has at most ten letters")
  proof one_order_is_enough(@plan())
  @harvest.tried += 1
  if Puzzle.of(sum) is some(puzzle) { @harvest.puzzles.push(puzzle) }
}
