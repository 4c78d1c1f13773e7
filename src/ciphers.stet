// What makes a sum of words good, said of the words themselves. Unlike a Sum, they may be of any
// lengths and have any number of letters, so claims can speak of sums that the search never builds.
import ./looks { look_of }
import ./sums { Digit, Spelling, Sum, all_differ, appears_in }
import ./words { Word }

part proofs/ciphers, proofs/suitable

// Each letter stands for the digit at the same position. Any other letter stands for 0.
pub data Cipher { letters: List<Char>, digits: List<Digit> }

pub spec fn Cipher.digit(self, letter: Char) -> Digit {
  at = @letters.find_where(each => each == letter) else return 0
  @digits.get(at) else 0
}

pub spec fn Cipher.number(self, word: [Char]) -> Int {
  claim result >= 0

  last = word.last() else return 0
  10 * @number(word[..word.size - 1]) + @digit(last)
}

pub spec fn Cipher.tells_apart(self, addends: [Word], total: Word) -> Bool {
  every a: Char {
    every b: Char {
      if a != b and appears_in(a, addends, total) and appears_in(b, addends, total) {
        @digit(a) != @digit(b)
      }
    }
  }
}

// Different letters are different digits, no word begins with zero, and the numbers add up.
pub spec fn Cipher.solves(self, addends: [Word], total: Word) -> Bool {
  @tells_apart(addends, total)
    and @digit(total[0]) != 0
    and (every word in addends { @digit(word[0]) != 0 })
    and addends.sum(word => @number(word)) == @number(total)
}

pub spec fn Cipher.agrees_with(self, other: Cipher, addends: [Word], total: Word) -> Bool {
  every letter: Char {
    if appears_in(letter, addends, total) { @digit(letter) == other.digit(letter) }
  }
}

pub spec fn has_solution(addends: [Word], total: Word) -> Bool {
  opaque
  any cipher: Cipher { cipher.solves(addends, total) }
}

pub spec fn solutions_agree(addends: [Word], total: Word) -> Bool {
  opaque
  every first: Cipher {
    every second: Cipher {
      if first.solves(addends, total) and second.solves(addends, total) {
        first.agrees_with(second, addends, total)
      }
    }
  }
}

pub spec fn has_one_solution(addends: [Word], total: Word) -> Bool {
  has_solution(addends, total) and solutions_agree(addends, total)
}

// No two different letters look the same, as a Latin and a Cyrillic H do.
pub spec fn is_legible(addends: [Word], total: Word) -> Bool {
  opaque
  every a: Char {
    every b: Char {
      if a != b and appears_in(a, addends, total) and appears_in(b, addends, total) {
        look_of(a) != look_of(b)
      }
    }
  }
}

pub spec fn is_puzzle(addends: [Word], total: Word) -> Bool {
  has_one_solution(addends, total) and is_legible(addends, total)
}
