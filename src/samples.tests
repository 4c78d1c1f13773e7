// Sums for the other tests to work on.
import random
import unicode
import ./boards { Unknown }
import ./puzzles { Puzzle }
import ./sum_lines
import ./sums { Digit, Sum }
import ./used_sums { UsedSums }
import ./words { Word }

pub fn word(text: Str) -> Word {
  words.word_of(text) catch _ { panic("a sample is all letters") }
}

// The last word is the total, as in "send more money".
pub fn sum_of(text: Str) -> Sum {
  all = text.words().map(entry => word(entry))
  Sum.of(all[..all.size - 1], all[all.size - 1]) else panic("a sample has at most ten letters")
}

type Small = Int where 1 <= it <= 9999

// The numbers of a true sum, from which a sum of words with at least one solution can be made.
pub data Numbers { first: Small, second: Small, third: Small? }

pub fn Numbers.sum(self) -> Sum {
  var numbers: List<Int> = [@first, @second]
  if @third is some(third) { numbers.push(third) }
  numbers.push(numbers.sum())
  sum_of(numbers.map(number => disguised(number)).join(" "))
}

// Writes A for 0, B for 1 and so on.
pub fn disguised(number: Int) -> Text {
  words.text_of("{number}".bytes.map(byte => Char(byte - '0' + 'A')))
}

pub fn Numbers.answer(self) -> List<Digit> {
  @sum().letters.map(letter => Digit(Int(letter) - Int('A')))
}

// What a letter or a carry is in the solved sum. A carry is what the addends' tails add up to,
// without the digits that stay in those columns.
pub fn true_digit(sum: Sum, answer: [Digit], unknown: Unknown) -> Digit {
  match unknown {
    :letter(letter) => answer[letter]
    :carry(place) => {
      numbers = sum.in_digits(answer).words().filter_map(part => part.to_int())
      unit = Int(10).pow(place)
      numbers[..numbers.size - 1].sum(number => number % unit) / unit
    }
  }
}

pub fn puzzle_of(text: Str) -> Puzzle {
  Puzzle.of(sum_of(text)) else panic("a sample has one solution")
}

pub fn used(text: Str) -> UsedSums {
  var all = UsedSums.empty()
  all.add(sum_lines.parse(text))
  all
}

pub const ten_winter_words = "snow ice sleet frost storm tea toast roast trees star"

pub const twelve_winter_words =
  "snow ice sleet frost storm skates tea toast roast trees star season"

// Some dozens of puzzles of every grade, with two addends or three.
pub fn winter_puzzles() -> List<Puzzle> {
  puzzles.search(words.parse(twelve_winter_words).words, 3).puzzles
}

pub type Width = Int where 1 <= it <= 16

// The numbers of a true sum, total last. The first addend has `width` digits, and later ones may be
// ever shorter. The second is nearly as long, or the sum would seldom have just one solution. After
// the first `different` addends, earlier ones are used again.
pub fn drawn_numbers(
  edit rng: random.Rng,
  addends: Int,
  different: Int,
  width: Width,
) -> List<Int> {
  var numbers = List<Int>()
  for at in 0..addends {
    least = Int(10).pow(width - 1 - rng.below(min(width, at * at + 1)))
    numbers.push(if at < different { least + rng.below(9 * least) } else { numbers[rng.below(at)] })
  }

  numbers + [numbers.sum()]
}

// Returns none if twenty true sums of this shape all have several solutions.
pub fn drawn_puzzle(seed: u64, addends: Int, width: Width) -> Puzzle? {
  var rng = random.new(seed)
  for _ in 0..20 {
    numbers = drawn_numbers(edit rng, addends, 3, width)
    sum = sum_of(numbers.map(number => disguised(number)).join(" "))
    if Puzzle.of(sum) is some(puzzle) { return puzzle }
  }

  none
}

// The letters that have to look the same, written out again so that a loss is noticed. These are
// code points because no reader could check the letters themselves.
pub const alike: List<Text> = [
  "A\u{391}\u{410}",
  "B\u{392}\u{412}",
  "C\u{421}",
  "E\u{395}\u{415}",
  "H\u{397}\u{41d}",
  "I\u{399}\u{406}\u{4c0}",
  "J\u{37f}\u{408}",
  "K\u{39a}\u{41a}",
  "M\u{39c}\u{41c}",
  "N\u{39d}",
  "O\u{39f}\u{41e}",
  "P\u{3a1}\u{420}",
  "Q\u{51a}",
  "S\u{405}",
  "T\u{3a4}\u{422}",
  "W\u{51c}",
  "X\u{3a7}\u{425}",
  "Y\u{3a5}\u{4ae}",
  "Z\u{396}",
  "\u{c6}\u{4d4}",
  "\u{d0}\u{110}\u{189}",
  "\u{18f}\u{4d8}",
  "\u{19f}\u{398}\u{4e8}",
  "\u{393}\u{413}",
  "\u{3a0}\u{41f}",
  "\u{3a6}\u{424}",
  "\u{218}\u{15e}",
  "\u{21a}\u{162}",
  "\u{3078}\u{30d8}\u{ff8d}",
  "\u{3079}\u{30d9}",
  "\u{307a}\u{30da}",
  "\u{529b}\u{30ab}\u{ff76}",
  "\u{5de5}\u{30a8}",
  "\u{53e3}\u{30ed}",
  "\u{4e8c}\u{30cb}",
  "\u{5915}\u{30bf}",
  "\u{535c}\u{30c8}",
  "\u{4e00}\u{30fc}\u{ff70}",
]

pub fn every_letter() -> List<Char> {
  List
    .filled_by(0x110000, code => Char.of(u32(code)))
    .filter_map(c => c)
    .filter(c => unicode.is_letter(c))
}
