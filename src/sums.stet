// A sum of words, and what it means to solve one.
import ./words { Word }

pub type Digit = Int where 0 <= it <= 9

// A position in a sum's `letters`. Each needs a digit of its own, so there are at most ten.
pub type Letter = Int where 0 <= it <= 9

pub type Spelling = List<Letter> where it.size > 0

// Up to this many, a carry is a single digit.
pub const max_addends = 10

// A column's place counts from the right, and is 0 for the units.
pub type Sum {
  pub readonly letters: List<Char>,  // as they first appear, column by column from the left
  pub readonly addends: List<Spelling>,
  pub readonly total: Spelling,
}
  claim @letters.size <= 10 and all_differ(@letters)
  claim 2 <= @addends.size <= max_addends
  claim every word in @addends {
    word.size <= @total.size and is_spelled_from(word, @letters.size)
  }
  claim is_spelled_from(@total, @letters.size)
  claim every letter in 0..@letters.size {
    @total.has(letter) or any word in @addends { word.has(letter) }
  }

pub spec fn all_differ<T: Exact>(items: [T]) -> Bool {
  every i in 0..items.size {
    every j in 0..i { items[i] != items[j] }
  }
}

pub spec fn is_spelled_from(word: [Letter], letter_count: Int) -> Bool {
  every letter in word { letter < letter_count }
}

// The number that a word stands for, when each letter is the digit at its position in `digits`.
pub spec fn value(word: [Letter], digits: [Digit]) -> Int {
  last = word.last() else return 0
  10 * value(word[..word.size - 1], digits) + (digits.get(last) else 0)
}

pub spec fn Sum.is_solved_by(self, digits: [Digit]) -> Bool {
  digits.size == @letters.size
    and all_differ(digits)
    and digits.get(@total[0]) != 0
    and (every word in @addends { digits.get(word[0]) != 0 })
    and @addends.sum(word => value(word, digits)) == value(@total, digits)
}

// Returns none if the words have more than ten different letters between them.
pub fn Sum.of(addends: [Word], total: Word) -> Sum? {
  require 2 <= addends.size <= max_addends, every word in addends { word.size <= total.size }

  claim if result is none { has_too_many_letters(addends, total) }

  // The sum has exactly the words that it was given, letter for letter.
  claim if result is some(sum) { sum.addend_words() == addends and sum.total_word() == total }
  claim if result is some(sum) {
    spells(sum.total, sum.letters, total)
      and sum.addends.size == addends.size
      and every i in 0..addends.size { spells(sum.addends[i], sum.letters, addends[i]) }
  }

  letters = letters_from_left(addends, total)
  if letters.size > 10 { return none }
  spellings = addends.map(word => spell(word, letters))
  total_spelling = spell(total, letters)
  Sum { letters, addends: spellings, total: total_spelling }
}

pub spec fn spells(spelling: [Letter], letters: [Char], word: [Char]) -> Bool {
  spelling.size == word.size and every i in 0..word.size { letters.get(spelling[i]) == word[i] }
}

// A row of the sum, read back as a word.
pub spec fn Sum.row_word(self, row: Spelling) -> Word {
  row.map(letter => @letters.get(letter) else '?')
}

pub spec fn Sum.addend_words(self) -> [Word] { @addends.map(row => @row_word(row)) }
pub spec fn Sum.total_word(self) -> Word { @row_word(@total) }

pub spec fn appears_in(letter: Char, addends: [Word], total: Word) -> Bool {
  total.has(letter) or any word in addends { word.has(letter) }
}

pub spec fn has_too_many_letters(addends: [Word], total: Word) -> Bool {
  any letters: List<Char> {
    letters.size > 10
      and all_differ(letters)
      and every letter in letters { appears_in(letter, addends, total) }
  }
}

fn letters_from_left(addends: [Word], total: Word) -> List<Char> {
  claim all_differ(result)
  claim every letter in result { appears_in(letter, addends, total) }

  var letters = List<Char>()
  for place in reverse 0..total.size {
    for word in addends {
      if place < word.size { letters.push_unique(word[word.size - 1 - place]) }
    }

    letters.push_unique(total[total.size - 1 - place])
  }

  letters
}

fn spell(word: Word, letters: [Char]) -> Spelling {
  require letters.size <= 10
  claim spells(result, letters, word) and is_spelled_from(result, letters.size)

  word.map(c => Letter(letters.find(c) else panic("every letter of the sum was listed")))
}

// Returns none if the word is too short to reach that column.
pub fn letter_at(word: [Letter], place: Size) -> Letter? { word.get(word.size - 1 - place) }

pub fn Sum.begins_a_word(self, letter: Int) -> Bool {
  @total[0] == letter or @addends.any(word => word[0] == letter)
}

pub fn Sum.repeats_a_word(self) -> Bool {
  @addends.any(word => @addends.count(other => other == word) > 1)
}

// The addends, and then the total.
pub fn Sum.rows(self) -> List<Spelling> { @addends + [@total] }

pub fn Sum.words(self) -> List<Text> {
  // What's handed to a page is the sum's words, letter for letter.
  claim result.size == @addends.size + 1
    and words.is_written_as(@total_word(), result[@addends.size])
  claim every at, word in @addend_words() { words.is_written_as(word, result[at]) }

  @rows().map(row => words.text_of(row.map(letter => @letters[letter])))
}

pub fn Sum.numbers(self, digits: [Digit]) -> List<Text> {
  @rows().map(row => row.map(letter => "{digits[letter]}").join(""))
}

// What's carried into each column, by its place.
pub fn Sum.carries(self, digits: [Digit]) -> List<Int> {
  var carries: List<Int> = [0]
  for place in 0..@total.size - 1 {
    column = @addends.filter_map(word => letter_at(word, place)).sum(letter => digits[letter])
    carries.push((column + carries[place]) / 10)
  }

  carries
}

pub fn Sum.in_letters(self) -> Text { on_one_line(@words()) }
pub fn Sum.in_digits(self, digits: [Digit]) -> Text { on_one_line(@numbers(digits)) }

fn on_one_line(rows: [Text]) -> Text {
  "{rows[..rows.size - 1].join(" + ")} = {rows[rows.size - 1]}"
}
