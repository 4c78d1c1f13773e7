import ./puzzles
import ./samples { alike, every_letter }
import ./sum_lines
import ./used_sums { UsedSums }
import ./verdicts
import ./words

fn looks_in(text: Str) -> Int { Set.of(text.char_list().map(letter => look_of(letter))).size }

test "twins look the same, with the same accent too" {
  expect looks_in(each("H\u{397}\u{41d}\u{ff28}", "C\u{421}", "Ë\u{401}", "\u{3a0}\u{41f}")) == 1
}

test "the letters of one language all look different" {
  alphabet = each(
    "ABCDEFGHIJKLMNOPQRSTUVWXYZÀÂÄÅÆÇÉÈÊËÐÍÎÏİıŁÑÓÔÖØŒßÞÙÛÜŸ",
    "ΑΆΒΓΔΕΈΖΗΉΘΙΊΪΚΛΜΝΞΟΌΠΡΣΤΥΎΫΦΧΨΩΏ",
    "АБВГҐДЕЁЄЖЗЅИІЇЙЈКЛМНОӨПРСТУҮФХЦЧШЩЪЫЬЭЮЯ",
    "AĂÂCÇGĞIÎİıKĶS\u{218}ŠT\u{21a}Ť",
    "はばぱへべぺほかがにえろたと一二三力工口夕卜",
    "ハバパヘベペホカガニエロタダトドー",
  )

  expect looks_in(alphabet) == alphabet.char_count()
}

test "two of these letters look the same exactly if they're in one group" {
  letters = (alike + twins).join("").char_list()
  for a in letters {
    for b in letters {
      is_alike = alike.any(group => group.contains("{a}") and group.contains("{b}"))
      expect (look_of(a) == look_of(b)) == is_alike
    }
  }
}

// This is a puzzle for any two letters that can be told apart, other than D, F, G and L.
fn sums_with(a: Char, b: Char) -> Int {
  puzzles.search(words.parse("{a}dfg {b}dfgl").words, 2).puzzles.size
}

test "no sum has two letters of a group, in whichever case they were typed" {
  group = each(alike).char_list()
  for a in group {
    expect sums_with(a, 'u') == 1
    for b in group.filter(other => other != a) {
      expect sums_with(a, b) == 0 and sums_with(unicode.lower_char(a), unicode.lower_char(b)) == 0
    }
  }
}

fn verdict_with(a: Char, b: Char) -> verdicts.Verdict {
  pick = sum_lines.parse("{a}dfg + {a}dfg = {b}dfgl")[0]
  verdicts.judge(pick, Set.of(words.parse("{a}dfg {b}dfgl").words), UsedSums.empty())
}

test "a pick is refused for its looks exactly if it has two letters of a group" {
  letters = alike.join("").char_list()
  for a in letters {
    for b in letters.filter(other => other != a) {
      is_alike = alike.any(group => group.contains("{a}") and group.contains("{b}"))
      expect (verdict_with(a, unicode.lower_char(b)) == :bad(:look_alikes)) == is_alike
    }
  }
}

test "any two letters of words have one stand-in exactly if they look the same, or are both an I" {
  set_time_limit(120s)
  dotted_or_not = [look_of('İ'), look_of('ı')]
  var by_look = Map<Text, Char>(), by_stand_in = Map<Char, Text>()
  for typed in every_letter() {
    word = words.word_of("{typed}") catch _ { continue }
    for letter in word {
      look = if dotted_or_not.has(look_of(letter)) { look_of('I') } else { look_of(letter) }
      expect by_look.get_or_insert(look, stand_in(letter)) == stand_in(letter)
      expect by_stand_in.get_or_insert(stand_in(letter), look) == look
    }
  }
}
