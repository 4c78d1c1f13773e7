import random
import ./samples { ten_winter_words }
import ./selection { Request, Selection }
import ./text_page

const list = words.parse(
  "boots coat chill forty hat holly ice more money north send sixty ski skis ten thaw toast"
).words

fn shown(text: Str) -> List<Text> {
  keys_for(sum_lines.parse(text), list).map(key => key.puzzle.sum.in_letters())
}

// Good picks, each with the sum that it is, its trials and how it's shown.
table Typed | line: Str               | sum: Int | trials: Int | shown: Str {
  thaw      | "thaw + hat = north"    | 1        | 0           | "THAW + HAT = NORTH"
  hat       | "hat + thaw = north"    | 1        | 0           | "THAW + HAT = NORTH"
  ice       | "ice + ski = skis"      | 2        | 0           | "ICE + SKI = SKIS"
  ski       | "Ski + Ice = Skis"      | 2        | 0           | "SKI + ICE = SKIS"
  send      | "send + more = money"   | 3        | 0           | "SEND + MORE = MONEY"
  chill     | "chill + chill = holly" | 4        | 1           | "CHILL + CHILL = HOLLY"
  boots     | "coat + boots = toast"  | 5        | 1           | "BOOTS + COAT = TOAST"
}

test "each pick is shown once, as first typed, by its trials and then in the file's order" (
  all: List<Typed>,
) {
  var expected = List<Text>()
  for trials in 0..=1 {
    for at, typed in all {
      is_first = not all[..at].any(earlier => earlier.sum == typed.sum)
      if is_first and typed.trials == trials { expected.push(typed.shown) }
    }
  }

  expect shown(all.map(typed => typed.line).join("\n")) == expected
}

test "every bad line is refused, in order, even if it's been seen before" {
  text =
    "coat + hat = boots\nice + ski = skis\n\n# more\noops\ncoat + hat = boots\nice + ski = skis"
  expect shown(text) fails Refusal {
    bad_lines: [
      BadLine { number: 1, fault: :no_solution },
      BadLine { number: 5, fault: :not_a_sum },
      BadLine { number: 6, fault: :no_solution },
    ],
  }
}

test "sums that are pasted from a page, in any order, get the keys that they had there" {
  set_time_limit(120s)
  winter = words.parse(ten_winter_words).words
  found = Selection(winter, Request { most_addends: 3, grade: none, count: 12 }).keys
  var pasted =
    sum_lines.parse(text_page.render("", found, :sums)).filter(pick => pick.sum is not none)
  expect found.size == 12 and keys_for(pasted, winter) == found

  var rng = random.new(1)
  rng.shuffle(edit pasted)
  shuffled = keys_for(pasted, winter)
  expect shuffled.map(key => key.trial_count) == found.map(key => key.trial_count)
  expect found.all(key => shuffled.has(key))
}
