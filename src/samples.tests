// Sums for the other tests to work on.
import ./sums { Sum }
import ./words { Word }

pub fn word(text: Str) -> Word { words.word_of(text) else panic("a sample is all letters") }

// The last word is the total, as in "send more money".
pub fn sum_of(text: Str) -> Sum {
  all = text.words().map(entry => word(entry))
  Sum.of(all[..all.size - 1], all[all.size - 1]) else panic("a sample has at most ten letters")
}
