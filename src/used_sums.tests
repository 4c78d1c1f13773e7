import random
import unicode
import ./samples { alike, puzzle_of, used }

test "a sum is used in any case and any order of its addends, typed or pasted" {
  line = each(
    "forty + ten + ten = sixty",
    "Ten+Forty+Ten=Sixty  # the cover",
    "f\u{43e}rty + ten + ten = sixty",  // with a Cyrillic O
    "2. TEN + TEN + FORTY = SIXTY  (medium, 1 trial)",
  )

  expect used("a + b = c\n\n{line}").has(puzzle_of("forty ten ten sixty"))
}

test "a sum that's only like a used one isn't used" {
  line = each(
    "",
    "# forty + ten + ten = sixty",
    "a + b = c (forty + ten + ten = sixty)",
    "forty + ten = sixty",
    "forty + forty + ten = sixty",
    "forty + ten + ten + ten = sixty",
    "sixty + ten + ten = forty",
    "forty + tenten = sixty",
    "forty + net + net = sixty",
    "forty + tén + tén = sixty",
  )

  expect not used(line).has(puzzle_of("forty ten ten sixty"))
}

test "every line that isn't a sum is refused, and no other" {
  expect used(
    "# January\nthaw + hat north\nsnow + ice = frost\n\noops\na + b = north\noops"
  ) fails NotSums { line_numbers: [2, 5, 7] }
}

// The letters that count as one with this letter in a used sum.
fn same_as(letter: Char) -> List<Char> {
  groups = alike.map(group => if group.contains("I") { "{group}İı" } else { group })
    + ["Ë\u{401}", "Ï\u{3aa}\u{407}"]
  (groups.first_where(group => group.contains("{letter}")) else "{letter}").char_list()
}

test "a sum that's retyped with one other letter is used exactly if the two count as one" {
  letters = "{alike.join("")}İıÉÈË\u{401}ÍÎÏ\u{3aa}\u{407}ĮÇŠŻガ".char_list()
  for listed in letters {
    puzzle = puzzle_of("{listed}dfg {listed}dfg udfgl")
    for typed in letters {
      line = "{typed}dfg + {listed}dfg = udfgl"
      expect used(line).has(puzzle) == same_as(listed).has(typed)
    }
  }
}

// Several have the same words, in other places.
const puzzles_in_ascii = [
  "ICE SKI SKIS",
  "SKIS SKI TOAST",
  "BOOTS COAT TOAST",
  "THAW HAT NORTH",
  "SEND MORE MONEY",
  "FORTY TEN TEN SIXTY",
  "SIXTY TEN TEN FORTY",
  "MORE TEN TEN FORTY",
]

fn twin_of(letter: Char, edit rng: random.Rng) -> Char {
  rng.choice(same_as(letter)) else panic("a letter counts as itself")
}

// A line may have another form of a letter each time, in either case. İ has no small letter.
fn retyped(rows: Str, edit rng: random.Rng) -> Text {
  var text = ""
  for letter in rows.chars {
    twin = twin_of(letter, edit rng)
    text.push_char(if rng.below(2) == 0 and twin != 'İ' { unicode.lower_char(twin) } else { twin })
  }

  var typed = text.words().list()
  total = typed.pop() else panic("a sum has a total")
  rng.shuffle(edit typed)
  "{typed.join(" + ")} = {total}"
}

// A puzzle has one form of each letter throughout.
fn respelled(rows: Str, edit rng: random.Rng) -> Puzzle {
  var text = copy rows
  for letter in Set.of(rows.char_list()) {
    text = text.replace("{letter}", "{twin_of(letter, edit rng)}")
  }

  puzzle_of(text)
}

test "however a sum is spelled and retyped, it's used and no other is" (seed: u64) {
  var rng = random.new(seed)
  printed = puzzles_in_ascii[rng.below(puzzles_in_ascii.size)]
  all = used(retyped(printed, edit rng))
  for rows in puzzles_in_ascii {
    expect all.has(respelled(rows, edit rng)) == (rows == printed)
  }
}
