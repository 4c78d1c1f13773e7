// Why a Sum has the same solutions as its words.
part of ciphers

spec fn Cipher.digits_for(self, sum: Sum) -> List<Digit> {
  sum.letters.map(letter => @digit(letter))
}

spec fn cipher_of(sum: Sum, digits: List<Digit>) -> Cipher {
  Cipher { letters: sum.letters, digits }
}

spec fn Cipher.solves_words_of(self, sum: Sum) -> Bool {
  @solves(sum.addend_words(), sum.total_word())
}

proof fn same_number(cipher: Cipher, sum: Sum, row: [sums.Letter], word: [Char]) {
  require sums.spells(row, sum.letters, word)
  claim sums.value(row, cipher.digits_for(sum)) == cipher.number(word)

  if row.size > 0 {
    same_number(cipher, sum, row[..row.size - 1], word[..word.size - 1])
  }
}

proof fn same_letters(sum: Sum) {
  claim every letter in sum.letters { appears_in(letter, sum.addend_words(), sum.total_word()) }
  claim every letter: Char {
    if appears_in(letter, sum.addend_words(), sum.total_word()) { sum.letters.has(letter) }
  }
}

proof fn same_differences(cipher: Cipher, sum: Sum) {
  claim cipher.tells_apart(sum.addend_words(), sum.total_word())
    == all_differ(cipher.digits_for(sum))
}

proof fn same_verdict(cipher: Cipher, sum: Sum) {
  claim cipher.solves_words_of(sum) == sum.is_solved_by(cipher.digits_for(sum))

  spec digits = cipher.digits_for(sum)
  same_differences(cipher, sum)
  same_number(cipher, sum, sum.total, sum.total_word())
  prove every row in sum.addends {
    sums.value(row, digits) == cipher.number(sum.row_word(row))
  } by {
    same_number(cipher, sum, row, sum.row_word(row))
  }

  prove sum.addends.sum(row => sums.value(row, digits))
    == sum.addend_words().sum(word => cipher.number(word))
}

proof fn solution_as_cipher(sum: Sum, digits: List<Digit>) {
  require sum.is_solved_by(digits)
  claim cipher_of(sum, digits).digits_for(sum) == digits
  claim cipher_of(sum, digits).solves_words_of(sum)

  same_verdict(cipher_of(sum, digits), sum)
}

pub proof fn only_answer(sum: Sum, answer: List<Digit>) {
  require sum.is_solved_by(answer)
  require every digits: List<Digit> {
    if sum.is_solved_by(digits) { digits == answer }
  }

  claim has_one_solution(sum.addend_words(), sum.total_word())

  solution_as_cipher(sum, answer)
  same_letters(sum)
  prove every cipher: Cipher {
    if cipher.solves_words_of(sum) { cipher.digits_for(sum) == answer }
  } by {
    same_verdict(cipher, sum)
  }
}

pub proof fn no_answer(sum: Sum) {
  require every digits: List<Digit> { not sum.is_solved_by(digits) }
  claim not has_solution(sum.addend_words(), sum.total_word())

  prove every cipher: Cipher { not cipher.solves_words_of(sum) } by { same_verdict(cipher, sum) }
}

pub proof fn two_answers(sum: Sum, first: List<Digit>, second: List<Digit>) {
  require first != second, sum.is_solved_by(first), sum.is_solved_by(second)
  claim not solutions_agree(sum.addend_words(), sum.total_word())

  solution_as_cipher(sum, first)
  solution_as_cipher(sum, second)
  same_letters(sum)
}

pub proof fn same_looks(sum: Sum) {
  claim is_legible(sum.addend_words(), sum.total_word())
    == sum.letters.all_distinct(letter => look_of(letter))
}
