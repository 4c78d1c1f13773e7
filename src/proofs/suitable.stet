// Why the sums that the search skips have no solution, or are others in another order.
part of ciphers

// The least number that has more than this many digits.
spec fn limit(digit_count: Int) -> Int {
  claim result >= 1

  if digit_count <= 0 { 1 } else { 10 * limit(digit_count - 1) }
}

proof fn limit_grows(fewer: Int, more: Int) {
  claim if fewer <= more { limit(fewer) <= limit(more) }
}

proof fn number_fits_length(cipher: Cipher, word: [Char]) {
  claim cipher.number(word) < limit(word.size)
  claim if word.size > 0 and cipher.digit(word[0]) != 0 {
    cipher.number(word) >= limit(word.size - 1)
  }

  if word.size > 0 { number_fits_length(cipher, word[..word.size - 1]) }
}

proof fn addend_is_less(cipher: Cipher, addends: [Word], total: Word, at: Int) {
  require cipher.solves(addends, total), addends.size >= 2, 0 <= at < addends.size
  claim addends[at].size <= total.size and addends[at] != total

  spec others = addends.without(at)
  number_fits_length(cipher, others[0])

  // Another addend has no leading zero, so it adds something.
  prove others.sum(word => cipher.number(word)) >= cipher.number(others[0]) > 0
  number_fits_length(cipher, addends[at])
  number_fits_length(cipher, total)
  limit_grows(total.size, addends[at].size - 1)
}

pub proof fn no_addend_is_too_long(addends: [Word], total: Word) {
  require has_solution(addends, total), addends.size >= 2
  claim every word in addends { word.size <= total.size and word != total }

  prove every cipher: Cipher {
    if cipher.solves(addends, total) {
      every word in addends { word.size <= total.size and word != total }
    }
  } by {
    prove every at in 0..addends.size {
      addends[at].size <= total.size and addends[at] != total
    } by {
      addend_is_less(cipher, addends, total, at)
    }
  }
}

pub proof fn too_short(addends: [Word], total: Word) {
  require 0 < addends.size <= 10, every word in addends { word.size < total.size - 1 }
  claim not has_solution(addends, total)

  prove every cipher: Cipher { not cipher.solves(addends, total) } by {
    prove every word in addends { cipher.number(word) < limit(total.size - 2) } by {
      number_fits_length(cipher, word)
      limit_grows(word.size, total.size - 2)
    }

    sum_bounds(addends, word => cipher.number(word), 0, limit(total.size - 2) - 1)
    number_fits_length(cipher, total)
  }
}

pub proof fn too_many_letters(addends: [Word], total: Word, letters: [Char]) {
  require letters.size > 10, all_differ(letters)
  require every letter in letters { appears_in(letter, addends, total) }
  claim not has_solution(addends, total)

  prove every cipher: Cipher { not cipher.tells_apart(addends, total) } by {
    if cipher.tells_apart(addends, total) {
      pigeonhole_in_range(letters, letter => cipher.digit(letter), 0, 10)
    }
  }
}

pub proof fn too_many_letters_for(addends: [Word], total: Word) {
  claim if sums.has_too_many_letters(addends, total) { not has_solution(addends, total) }

  prove every letters: List<Char> {
    if letters.size > 10
        and all_differ(letters)
        and letters.all(letter => appears_in(letter, addends, total)) {
      not has_solution(addends, total)
    }
  } by {
    too_many_letters(addends, total, letters)
  }
}

pub proof fn order_is_ignored(addends: [Word], reordered: [Word], total: Word) {
  require is_permutation(reordered, addends)
  claim has_solution(addends, total) == has_solution(reordered, total)
  claim solutions_agree(addends, total) == solutions_agree(reordered, total)
  claim is_legible(addends, total) == is_legible(reordered, total)
  claim is_puzzle(addends, total) == is_puzzle(reordered, total)

  prove every letter: Char {
    appears_in(letter, addends, total) == appears_in(letter, reordered, total)
  }

  prove every cipher: Cipher {
    cipher.solves(addends, total) == cipher.solves(reordered, total)
  }
}
