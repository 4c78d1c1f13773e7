// Sums for the other tests to work on.
import ./sums { Sum }
import ./words { Word }

pub fn word(text: Str) -> Word { words.word_of(text) else panic("a sample is all letters") }

// The last word is the total, as in "send more money".
pub fn sum_of(text: Str) -> Sum {
  all = text.words().map(entry => word(entry))
  Sum.of(all[..all.size - 1], all[all.size - 1]) else panic("a sample has at most ten letters")
}

type Small = Int where 1 <= it <= 9999

// The numbers of a true sum, from which a sum of words with at least one solution can be made.
pub data Numbers { first: Small, second: Small, third: Small? }

pub fn Numbers.sum(self) -> Sum {
  var numbers: List<Int> = [@first, @second]
  if @third is some(third) { numbers.push(third) }
  numbers.push(numbers.sum())
  sum_of(numbers.map(number => disguised(number)).join(" "))
}

// Writes A for 0, B for 1 and so on.
pub fn disguised(number: Int) -> Text {
  words.text_of("{number}".bytes.map(byte => Char(byte - '0' + 'A')))
}
