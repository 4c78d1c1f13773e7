import ./samples { Numbers, winter_puzzles }

fn verdict_on(line: Str, list: Str) -> Verdict {
  judge(sum_lines.parse(line)[0], Set.of(words.parse(list).words), UsedSums.empty())
}

// Every word of the line is listed, unless a list is given.
fn said_of(line: Str, list: Str? = none) -> Text {
  match verdict_on(line, list else line) {
    :good(puzzle) => puzzle.sum.in_letters()
    :bad(fault) => fault.description()
  }
}

test "longer addends go on top, and those of equal length stay as typed" {
  expect said_of("ten + forty + ten = sixty") == "FORTY + TEN + TEN = SIXTY"
  expect said_of("send + more = money") == "SEND + MORE = MONEY"
  expect said_of("more + send = money") == "MORE + SEND = MONEY"
}

test "a sum that the search found is the same puzzle when it's picked" {
  for puzzle in winter_puzzles() {
    line = puzzle.sum.in_letters()
    expect verdict_on(line, line) == :good(puzzle)
  }
}

test "the first word that isn't in the list is named in capitals" {
  expect said_of("hat + thaw = norht", "thaw hat north") == "has NORHT, which isn't in the list"
  expect said_of("hat + thaw = north", "# thaw hat north") == "has HAT, which isn't in the list"
  expect said_of("ice + \u{fb01}re = tree") == "has \u{fb01}RE, which isn't in the list"
}

test "a sum has no solution if its letters are too many or its lengths don't suit" {
  line = each(
    "coat + hat = boots",
    "donald + geraxd = robert",
    "north + hat = thaw",
    "a + b = north",
    "ski + ice = ski",
  )

  expect said_of(line) == "has no solution"
}

// The total of each has a Cyrillic O.
test "a line is blamed for the first fault that applies" {
  expect said_of("chill + l0g = n\u{43e}rth", "") == "isn't a sum"
  expect said_of("chill + log = n\u{43e}rth", "chill log north")
    == "has N\u{41e}RTH, which isn't in the list"
  line =
    each("chill + log = n\u{43e}rth", "two + two = f\u{43e}ur", "snowbound + icicles = fr\u{43e}st")

  expect said_of(line) == "has letters that look the same"
}

fn expect_solves(letters: Str, digits: Str) {
  (symbols, values) = (letters.char_list(), digits.char_list())
  expect symbols.size == values.size
  for at, symbol in symbols { expect symbols.find(symbol) == values.find(values[at]) }
  numbers = digits.words().filter_map(part => part.to_int())
  expect numbers[..numbers.size - 1].sum() == numbers.last()
  expect not digits.words().any(part => part.starts_with("0"))
}

fn expect_two_solutions(message: Str) {
  shown = message.strip_prefix("has more than one solution: ") else panic("it has another fault")
  (letters, both) = shown.cut_text(" could be ")
  [first, second] = (both else "").split_text(" or ").list() else panic("two are shown")
  expect first != second
  expect_solves(letters, first)
  expect_solves(letters, second)
}

test "two of several solutions are shown in digits" {
  expect_two_solutions(said_of(each("ice + snow = frost", "two + two = four")))
}

test "a true sum in disguise is a puzzle, or else has two solutions" (numbers: Numbers) {
  line = numbers.sum().in_letters()
  if verdict_on(line, line) is :bad(fault) { expect_two_solutions(fault.description()) }
}
