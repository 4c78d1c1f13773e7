// A solver's pencil marks: what each letter and each carry might still be.
import ./digit_sets { DigitSet }
import ./sums { Digit, Letter, Sum }

// A carry is named by the place of the column that it goes into.
pub type Unknown = letter(Letter) | carry(Size)

// Says that the unknown is one of these digits.
pub data Fact { unknown: Unknown, digits: DigitSet }

pub type Board { pub readonly letter_count: Size, marks: List<DigitSet> }

// What's known before any reasoning: no word begins with zero, and a carry is less than the number
// of words that are added.
pub fn Board.new(sum: Sum) -> Board {
  var marks = List.filled(sum.letters.size, DigitSet.below(10))
  for letter in 0..sum.letters.size {
    if sum.begins_a_word(letter) { marks[letter] = marks[letter].without(DigitSet.just(0)) }
  }

  marks.grow_by(sum.total.size - 1, DigitSet.below(sum.addends.size))
  Board { letter_count: sum.letters.size, marks }
}

pub fn Board.unknowns(self) -> List<Unknown> {
  List.filled_by(@marks.size, at => {
    if at < @letter_count { Unknown.letter(at) } else { Unknown.carry(at - @letter_count + 1) }
  })
}

fn Board.position(self, unknown: Unknown) -> Int {
  match unknown {
    :letter(letter) => letter
    :carry(place) => @letter_count + place - 1
  }
}

pub fn Board.digits(self, unknown: Unknown) -> DigitSet {
  claim every filling: Filling {
    if @allows(filling) { result.has(filling.digit(unknown)) }
  }

  @marks[@position(unknown)]
}

pub fn Board.fact(self, unknown: Unknown) -> Fact { Fact { unknown, digits: @digits(unknown) } }

pub fn Board.write(edit self, fact: Fact) {
  claim every filling: Filling {
    if (old self).allows(filling) and filling.meets(fact) { @allows(filling) }
  }

  at = @position(fact.unknown)
  @marks[at] = fact.digits
}

pub fn Board.knows_every_letter(self) -> Bool {
  @marks[..@letter_count].all(digits => digits.count() == 1)
}

// How many digits have still to be crossed off. It's 0 once the sum is solved.
pub fn Board.doubt(self) -> Int { @marks.sum(digits => digits.count() - 1) }

// One way to fill a board in, right or wrong: a digit for each letter, and then for each carry.
pub spec data Filling { letter_count: Size, digits: List<Digit> }

pub spec fn Filling.digit(self, unknown: Unknown) -> Digit {
  match unknown {
    :letter(letter) => @digits.get(letter) else 0
    :carry(place) => @digits.get(@letter_count + place - 1) else 0
  }
}

pub spec fn Filling.meets(self, fact: Fact) -> Bool { fact.digits.has(@digit(fact.unknown)) }

// The findings are no dead end, and cross off none of the filling's digits.
pub spec fn Filling.survives(self, findings: List<Fact>?) -> Bool {
  findings is some(facts) and every fact in facts { @meets(fact) }
}

// The filling's letters are different digits, and none of its digits has been crossed off.
pub spec fn Board.allows(self, filling: Filling) -> Bool {
  filling.letter_count == @letter_count <= min(10, @marks.size)
    and filling.digits.size == @marks.size
    and (every at, marks in @marks { marks.has(filling.digits[at]) })
    and sums.all_differ(filling.digits[..@letter_count])
}
