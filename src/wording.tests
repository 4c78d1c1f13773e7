// A doubting reader, who checks a key from its printed words alone. It shares no code with the
// solver: it works out each column from the sum, and tries every way to fill it in.
import ./puzzles
import ./samples { Width, drawn_puzzle, puzzle_of, winter_puzzles }

// What each letter or carry might be, by its printed name.
type Marks = Map<Text, List<Int>>

// How many of each name an equation has, left less right. The name "" stands for the number 1.
type Tally = Map<Text, Int>

fn number(text: Str) -> Int { text.to_int() else panic("not a number") }

fn subscript(value: Int) -> Text {
  "{if value > 9 { subscript(value / 10) } else { "" }}{"₀₁₂₃₄₅₆₇₈₉".char_list()[value % 10]}"
}

expect [9, 10, 12, 205].map(column => carry_into(column)) == ["c₉", "c₁₀", "c₁₂", "c₂₀₅"]

fn carry_into(column: Int) -> Text { "c{subscript(column)}" }
fn is_letter(name: Str) -> Bool { name.char_count() == 1 }
fn tokens(text: Str) -> List<Text> { text.words().map(word => "{word.trim_chars(punctuation)}") }

const punctuation = ascii_set(",.")

// Reads "D = 7 and E is 2–4 or 6".
fn read_facts(text: Str) -> Marks {
  var facts = Marks(), name = ""
  all = tokens(text)
  for at, token in all {
    if token == "=" or token == "is" { name = all[at - 1] }
    if not token[0].is_digit() { continue }
    (low, high) = token.cut_text("–")
    for digit in number(low)..=number(high else low) { facts.get_or_insert(name, []).push(digit) }
  }

  facts
}

// Reads "A + A + 1 = B + 10×c₂".
fn read_equation(text: Str) -> Tally {
  var tally = Tally(), sign = 1
  for token in tokens(text) {
    (first, name) = token.cut_text("×")
    if token == "=" {
      sign = -1
    } else if first.to_int() is some(factor) {
      tally.get_or_insert(name else "", 0) += sign * factor
    } else if token != "+" {
      tally.get_or_insert(token, 0) += sign
    }
  }

  tally.retain((_, count) => count != 0)
  tally
}

// What the columns that a label names really say, once their known carries are filled in.
fn true_equation(words: [Text], label: Str, marks: Marks) -> Tally {
  var tally = Tally()
  for at, column in label.words().filter_map(word => word.to_int()) {
    sign = if at == 1 and label.contains("−") { -1 } else { 1 }
    for row, word in words {
      letter = word.char_list().reversed().get(column - 1) else continue
      tally.get_or_insert("{letter}", 0) += if row == words.size - 1 { -sign } else { sign }
    }

    for (name, factor) in [(carry_into(column), sign), (carry_into(column + 1), -10 * sign)] {
      if marks.get(name) is some([known]) {
        tally.get_or_insert("", 0) += factor * known
      } else {
        tally.get_or_insert(name, 0) += factor
      }
    }
  }

  tally.retain((_, count) => count != 0)
  tally
}

fn choices(marks: Marks, name: Str) -> List<Int> { marks.get(name) else panic("no such name") }

// Every way to fill in an equation, given only the facts that its line states.
fn fillings(tally: Tally, given: Marks, addends: Int) -> List<Tally> {
  var all: List<Tally> = [Map.of_pairs([("", 1)])]
  for name in tally.keys().filter(each => each != "") {
    digits =
      given.get(name) else List.filled_by(if is_letter(name) { 10 } else { addends }, i => Int(i))
    all = all.flat_map(filling => digits.filter_map(digit => {
      if is_letter(name) and filling.any((other, its) => is_letter(other) and its == digit) {
        return none
      }

      var longer = copy filling
      longer[name] = digit
      some(longer)
    }))
  }

  all.filter(filling => filling.map((name, digit) => digit * (tally.get(name) else 0)).sum() == 0)
}

fn check_equation(words: [Text], line: Line, marks: Marks) {
  (equation, clause) = line.reason.cut_text(", where ")
  tally = read_equation(equation)
  expect tally == true_equation(words, line.label, marks)
  expect tally.count((name, _) => is_letter(name) and choices(marks, name).size > 1) <= 3

  given = read_facts(clause else "")
  expect given.all((name, digits) => digits == choices(marks, name))
  ways = fillings(tally, given, words.size - 1)
  expect ways.is_empty() == is_dead_end(line)
  for name, digits in read_facts(line.conclusion) {
    expect Set.of(ways.filter_map(way => way.get(name))) == Set.of(digits)
  }
}

fn check_digits(line: Line, marks: Marks) {
  letters = marks.keys().filter(name => is_letter(name))
  found = read_facts(line.conclusion)
  (subject, rest) = line.reason.cut_text(" be ")
  digits = choices(read_facts("it is {rest else ""}"), "it")
  if subject.starts_with("Ten letters") {
    expect letters.size == 10
    expect letters.filter(name => choices(marks, name).has(digits[0])) == found.keys()
    expect found.all((_, its) => its == digits)
    return
  }

  group = tokens(subject).filter(token => is_letter(token))
  expect group.all(name => choices(marks, name).all(digit => digits.has(digit)))
  expect if is_dead_end(line) { group.size > digits.size } else { group.size == digits.size }
  for name, left in found {
    expect not group.has(name) and left == choices(marks, name).filter(each => not digits.has(each))
  }
}

fn is_dead_end(line: Line) -> Bool { line.conclusion == "That's impossible." }

// Returns what the reader knows of each letter at the end.
fn read_key(words: [Text], all: [Line]) -> Marks {
  var start = Marks()
  width = words[words.size - 1].char_count()
  for column in 1..=width + 1 {
    start[carry_into(column)] =
      List.filled_by(if 1 < column <= width { words.size - 1 } else { 1 }, i => Int(i))
  }

  opening = read_facts(all[0].reason.cut('.').0)
  expect choices(opening, "carry") == List.filled_by(words.size - 1, i => Int(i))
  for letter in words.join("").chars {
    lowest = Int(words.any(word => word.starts_with("{letter}")))
    expect tokens(all[0].conclusion).has("{letter}") == (lowest == 1)
    start["{letter}"] = List.filled_by(10 - lowest, i => lowest + i)
  }

  // Each open trial keeps the marks that will hold once its guess has failed.
  var marks = start, open_trials = List<Marks>()
  for line in all[1..] {
    expect line.depth == open_trials.size
    found = read_facts(line.conclusion)
    match line.label {
      "Trial" => {
        expect read_facts(line.reason).all((name, digits) => digits == choices(marks, name))
        var otherwise = copy marks
        for name, guess in found {
          otherwise[name] = choices(marks, name).filter(d => d != guess[0])
        }

        open_trials.push(otherwise)
      }
      "One left" => expect found.all((name, digits) => digits == choices(marks, name))
      "Digits" => check_digits(line, marks)
      else => check_equation(words, line, marks)
    }

    for name, digits in found { marks[name] = digits }
    for name, digits in found {
      if is_letter(name) and digits is [known] { cross_off(edit marks, name, known) }
    }

    if is_dead_end(line) {
      marks = open_trials.pop() else panic("a dead end outside any trial")
    }
  }

  expect open_trials.is_empty()
  marks
}

fn cross_off(edit marks: Marks, owner: Str, taken: Int) {
  for other in marks.keys().filter(each => is_letter(each) and each != owner) {
    marks[other] = choices(marks, other).filter(digit => digit != taken)
  }
}

fn expect_convincing(puzzle: puzzles.Puzzle) {
  key = Key(puzzle)
  all = lines(key)
  expect difficulty(key) == match all.count(line => line.conclusion.starts_with("Suppose")) {
    0 => "easy, no trials"
    1 => "medium, 1 trial"
    count => "{if count <= 3 { "medium" } else { "hard" }}, {count.with_commas()} trials"
  }

  marks = read_key(puzzle.sum.words(), all)
  for at, letter in puzzle.sum.letters { expect choices(marks, "{letter}") == [puzzle.answer[at]] }
}

fn sample_puzzles() -> List<puzzles.Puzzle> {
  others = [
    "send more money",
    "cross roads danger",
    "donald gerald robert",
    "forty ten ten sixty",
    "saturn uranus neptune pluto planets",
    "skate robin skates",
  ]

  winter_puzzles() + others.map(text => puzzle_of(text))
}

test "every line of every key follows from the lines before it" {
  set_time_limit(120s)
  for puzzle in sample_puzzles() { expect_convincing(puzzle) }
}

test "the keys that are checked use every kind of line" {
  all = sample_puzzles().flat_map(puzzle => lines(Key(puzzle)))
  for kind in ["Cols", "−", "Trial", "One left", "can only be", "one of them", "none of them"] {
    expect all.any(line => " {line.label} {line.reason}".contains(" {kind}"))
  }

  expect all.any(line => line.depth > 1)
}

// The reader is slow with many carries to choose from, so the next test has the taller sums.
type FewAddends = Int where 2 <= it <= 4

test "the key of a drawn sum is convincing" (seed: u64, addends: FewAddends, width: Width) {
  set_time_limit(120s)
  if drawn_puzzle(seed, addends, width) is some(puzzle) { expect_convincing(puzzle) }
}

test "so is that of a long sum, with each number of addends" {
  set_time_limit(120s)
  expect_convincing(drawn_puzzle(1, each(2..=10), each(6, 9, 12)) else panic("no puzzle was drawn"))
}

test "so is one of over a hundred columns, or with letters outside ASCII" {
  set_time_limit(120s)
  expect_convincing(puzzle_of(each("{"a".repeat(101)} b b{"c".repeat(101)}", "ßéнδ ıøжé ıøнéy")))
}
