// Searches a word list for the sums that have exactly one solution.
import parallel
import ./ciphers { has_one_solution }
import ./solutions
import ./sums { Digit, Sum, max_addends }
import ./words { Word }

pub type AddendCount = Int where 2 <= it <= max_addends

pub type Puzzle { pub readonly sum: Sum, pub readonly answer: List<Digit> }
  // The answer solves the sum, and nothing else does.
  claim @sum.is_solved_by(@answer)
  claim every digits: List<Digit> {
    if @sum.is_solved_by(digits) { digits == @answer }
  }

pub fn Puzzle.of(sum: Sum) -> Puzzle? {
  // A sum is only discarded if each solution that it has, if any, has a rival.
  claim if result is none {
    every digits: List<Digit> {
      if sum.is_solved_by(digits) {
        any rival: List<Digit> { rival != digits and sum.is_solved_by(rival) }
      }
    }
  }

  claim if result is some(puzzle) { puzzle.sum == sum }

  // It's kept exactly when its words have one solution.
  claim (result is not none) == has_one_solution(sum.addend_words(), sum.total_word())

  match solutions.find(sum) {
    :impossible => {
      proof ciphers.no_answer(sum)
      none
    }
    :several(first, second) => {
      proof ciphers.two_answers(sum, first, second)
      none
    }
    :one(answer) => {
      proof ciphers.only_answer(sum, answer)
      Puzzle { sum, answer }
    }
  }
}

pub data Harvest {
  tried: Int = 0,  // sums of suitable lengths and at most ten letters
  puzzles: List<Puzzle> = [],
}

// A word may be added more than once, as in FORTY + TEN + TEN.
pub spec fn is_choice(addends: [Word], list: [Word], most_addends: Int) -> Bool {
  2 <= addends.size <= most_addends and every word in addends { list.has(word) }
}

// Longer words are put on top.
pub fn search(list: [Word], most_addends: AddendCount) -> Harvest {
  // Every word of every sum is a word of the list, and no sum adds more words than it may.
  claim every puzzle in result.puzzles {
    list.has(puzzle.sum.total_word()) and is_choice(puzzle.sum.addend_words(), list, most_addends)
  }

  longest_first = list.sorted_by(word => -word.size)
  parts = parallel.map(list, total => search_for_total(total, longest_first, most_addends))
  prove every word in longest_first { list.has(word) }
  prove every part in parts {
    every puzzle in part.puzzles { is_choice(puzzle.sum.addend_words(), list, most_addends) }
  }

  Harvest { tried: parts.sum(part => part.tried), puzzles: parts.flat_map(part => part.puzzles) }
}

fn search_for_total(total: Word, longest_first: [Word], most_addends: AddendCount) -> Harvest {
  claim every puzzle in result.puzzles {
    puzzle.sum.total_word() == total
      and is_choice(puzzle.sum.addend_words(), longest_first, most_addends)
  }

  candidates = longest_first.filter(word => word.size <= total.size and word != total)
  var draft = Draft { total, most_addends }
  if draft.admit_letters(total) { draft.extend(candidates) }
  draft.harvest
}

// A sum that's being put together, and what its total has yielded so far.
type Draft {
  total: Word,
  most_addends: AddendCount,
  addends: List<Word> = [],
  letters: List<Char> = [],
  harvest: Harvest = Harvest {},
}

// Tries each candidate as the next addend. They're in order of length, longest first.
fn Draft.extend(edit self, candidates: [Word]) {
  proved require @addends.size < @most_addends
  claim self == Draft { ..old self, harvest: @harvest }
  claim every puzzle in @harvest.puzzles {
    (old @harvest).puzzles.has(puzzle)
      or (puzzle.sum.total_word() == @total
        and puzzle.sum.addends.size <= @most_addends
        and every word in puzzle.sum.addend_words() { @addends.has(word) or candidates.has(word) })
  }

  letter_count = @letters.size
  for at, word in candidates {
    // Even ten words add up to at most one more digit than the longest of them has.
    if @addends.is_empty() and word.size < @total.size - 1 { break }
    if @admit_letters(word) {
      @addends.push(word)
      if @addends.size >= 2 { @try_sum() }
      if @addends.size < @most_addends { @extend(candidates[at..]) }
      _ = @addends.pop()
    }

    @letters.truncate(letter_count)
  }
}

// Returns false as soon as there are more letters than digits.
fn Draft.admit_letters(edit self, word: Word) -> Bool {
  for letter in word {
    @letters.push_unique(letter)
    if @letters.size > 10 { return false }
  }

  true
}

fn Draft.try_sum(edit self) {
  sum = Sum.of(@addends, @total) else panic("a draft has at most ten letters")
  @harvest.tried += 1
  if Puzzle.of(sum) is some(puzzle) { @harvest.puzzles.push(puzzle) }
}
