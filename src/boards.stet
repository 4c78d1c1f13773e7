// A solver's pencil marks: what each letter and each carry might still be.
import ./digit_sets { DigitSet }
import ./solutions { carry_into }
import ./sums { Digit, Letter, Sum }

// A carry is named by the place of the column that it goes into.
pub type Unknown = letter(Letter) | carry(Size)

// Says that the unknown is one of these digits.
pub data Fact { unknown: Unknown, digits: DigitSet }

pub type Board { pub readonly letter_count: Size, marks: List<DigitSet> }

// What's known before any reasoning: no word begins with zero, and a carry is less than the number
// of words that are added.
pub fn Board.new(sum: Sum) -> Board {
  claim every filling: Filling {
    if filling.keeps_opening_rules(sum) { result.allows(filling) }
  }

  var marks = List.filled(sum.letters.size, DigitSet.below(10))
  for letter in 0..sum.letters.size {
    if sum.begins_a_word(letter) { marks[letter] = marks[letter].without(DigitSet.just(0)) }
  }

  marks.grow_by(sum.total.size - 1, DigitSet.below(sum.addends.size))
  Board { letter_count: sum.letters.size, marks }
}

pub fn Board.unknowns(self) -> List<Unknown> {
  List.filled_by(@marks.size, at => {
    if at < @letter_count { Unknown.letter(at) } else { Unknown.carry(at - @letter_count + 1) }
  })
}

fn Board.position(self, unknown: Unknown) -> Int {
  match unknown {
    :letter(letter) => letter
    :carry(place) => @letter_count + place - 1
  }
}

pub fn Board.digits(self, unknown: Unknown) -> DigitSet {
  claim every filling: Filling {
    if @allows(filling) { result.has(filling.digit(unknown)) }
  }

  @marks[@position(unknown)]
}

pub spec fn Board.is_open(self, unknown: Unknown) -> Bool {
  @marks.get(@position(unknown)) is some(digits) and digits.count() > 1
}

pub fn Board.fact(self, unknown: Unknown) -> Fact { Fact { unknown, digits: @digits(unknown) } }

pub fn Board.write(edit self, fact: Fact) {
  claim every filling: Filling {
    if (old self).allows(filling) and filling.meets(fact) { @allows(filling) }
  }

  at = @position(fact.unknown)
  @marks[at] = fact.digits
}

pub fn Board.knows_every_letter(self) -> Bool {
  @marks[..@letter_count].all(digits => digits.count() == 1)
}

// How many digits have still to be crossed off. It's 0 once the sum is solved.
pub fn Board.doubt(self) -> Int { @marks.sum(digits => digits.count() - 1) }

// One way to fill a board in, right or wrong: a digit for each letter, and then for each carry.
pub spec data Filling { letter_count: Size, digits: List<Digit> }

pub spec fn Filling.digit(self, unknown: Unknown) -> Digit {
  match unknown {
    :letter(letter) => @digits.get(letter) else 0
    :carry(place) => @digits.get(@letter_count + place - 1) else 0
  }
}

pub spec fn Filling.meets(self, fact: Fact) -> Bool { fact.digits.has(@digit(fact.unknown)) }

// The findings are no dead end, and cross off none of the filling's digits.
pub spec fn Filling.survives(self, findings: List<Fact>?) -> Bool {
  findings is some(facts) and every fact in facts { @meets(fact) }
}

// The filling's letters are different digits, and none of its digits has been crossed off.
pub spec fn Board.allows(self, filling: Filling) -> Bool {
  filling.letter_count == @letter_count <= min(10, @marks.size)
    and filling.digits.size == @marks.size
    and (every at, marks in @marks { marks.has(filling.digits[at]) })
    and sums.all_differ(filling.digits[..@letter_count])
}

// Different letters are different digits, no word begins with zero, and each carry is less than the
// number of words that are added. The columns needn't add up.
pub spec fn Filling.keeps_opening_rules(self, sum: Sum) -> Bool {
  @letter_count == sum.letters.size
    and @digits.size == @letter_count + sum.total.size - 1
    and sums.all_differ(@digits[..@letter_count])
    and @digits.get(sum.total[0]) != 0
    and (every word in sum.addends { @digits.get(word[0]) != 0 })
    and every at in @letter_count..@digits.size { @digits[at] < sum.addends.size }
}

// A solution's digits, with the carries that they give.
pub spec fn Filling.of(sum: Sum, digits: [Digit]) -> Filling {
  carries = range_list(1, sum.total.size).map(place => carry_into(sum, digits, place))
  Filling { letter_count: sum.letters.size, digits: digits + carries }
}

pub proof fn solution_as_filling(sum: Sum, digits: [Digit]) {
  require sum.is_solved_by(digits)
  claim Filling.of(sum, digits).keeps_opening_rules(sum)

  prove every place in 1..sum.total.size { carry_into(sum, digits, place) < sum.addends.size } by {
    solutions.carry_is_owed(sum, digits, place)
  }
}
