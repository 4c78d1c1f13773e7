import ./picks
import ./puzzles
import ./used_sums { UsedSums }
import ./verdicts
import ./words

fn looks_in(text: Str) -> Int { Set.of(text.char_list().map(letter => look_of(letter))).size }

test "twins look the same, with the same accent too" {
  expect looks_in(each("H\u{397}\u{41d}\u{ff28}", "C\u{421}", "Ë\u{401}", "\u{3a0}\u{41f}")) == 1
}

test "the letters of one language all look different" {
  alphabet = each(
    "ABCDEFGHIJKLMNOPQRSTUVWXYZÀÂÄÅÆÇÉÈÊËÐÍÎÏİıŁÑÓÔÖØŒßÞÙÛÜŸ",
    "ΑΆΒΓΔΕΈΖΗΉΘΙΊΪΚΛΜΝΞΟΌΠΡΣΤΥΎΫΦΧΨΩΏ",
    "АБВГҐДЕЁЄЖЗЅИІЇЙЈКЛМНОӨПРСТУҮФХЦЧШЩЪЫЬЭЮЯ",
    "AĂÂCÇGĞIÎİıKĶS\u{218}ŠT\u{21a}Ť",
    "はばぱへべぺほかがにえろたと一二三力工口夕卜",
    "ハバパヘベペホカガニエロタダトドー",
  )

  expect looks_in(alphabet) == alphabet.char_count()
}

// The letters that have to look the same, written out again so that a loss is noticed. These are
// code points because no reader could check the letters themselves.
const alike: List<Text> = [
  "A\u{391}\u{410}",
  "B\u{392}\u{412}",
  "C\u{421}",
  "E\u{395}\u{415}",
  "H\u{397}\u{41d}",
  "I\u{399}\u{406}\u{4c0}",
  "J\u{37f}\u{408}",
  "K\u{39a}\u{41a}",
  "M\u{39c}\u{41c}",
  "N\u{39d}",
  "O\u{39f}\u{41e}",
  "P\u{3a1}\u{420}",
  "Q\u{51a}",
  "S\u{405}",
  "T\u{3a4}\u{422}",
  "W\u{51c}",
  "X\u{3a7}\u{425}",
  "Y\u{3a5}\u{4ae}",
  "Z\u{396}",
  "\u{c6}\u{4d4}",
  "\u{d0}\u{110}\u{189}",
  "\u{18f}\u{4d8}",
  "\u{19f}\u{398}\u{4e8}",
  "\u{393}\u{413}",
  "\u{3a0}\u{41f}",
  "\u{3a6}\u{424}",
  "\u{218}\u{15e}",
  "\u{21a}\u{162}",
  "\u{3078}\u{30d8}\u{ff8d}",
  "\u{3079}\u{30d9}",
  "\u{307a}\u{30da}",
  "\u{529b}\u{30ab}\u{ff76}",
  "\u{5de5}\u{30a8}",
  "\u{53e3}\u{30ed}",
  "\u{4e8c}\u{30cb}",
  "\u{5915}\u{30bf}",
  "\u{535c}\u{30c8}",
  "\u{4e00}\u{30fc}\u{ff70}",
]

test "two of these letters look the same exactly if they're in one group" {
  letters = (alike + twins).join("").char_list()
  for a in letters {
    for b in letters {
      is_alike = alike.any(group => group.contains("{a}") and group.contains("{b}"))
      expect (look_of(a) == look_of(b)) == is_alike
    }
  }
}

// This is a puzzle for any two letters that can be told apart, other than D, F, G and L.
fn sums_with(a: Char, b: Char) -> Int {
  puzzles.search(words.parse("{a}dfg {b}dfgl").words, 2).puzzles.size
}

test "no sum has two letters of a group, in whichever case they were typed" {
  group = each(alike).char_list()
  for a in group {
    expect sums_with(a, 'u') == 1
    for b in group.filter(other => other != a) {
      expect sums_with(a, b) == 0 and sums_with(unicode.lower_char(a), unicode.lower_char(b)) == 0
    }
  }
}

fn verdict_with(a: Char, b: Char) -> verdicts.Verdict {
  pick = picks.parse("{a}dfg + {a}dfg = {b}dfgl")[0]
  verdicts.judge(pick, Set.of(words.parse("{a}dfg {b}dfgl").words), UsedSums.empty())
}

test "a pick is refused for its looks exactly if it has two letters of a group" {
  letters = alike.join("").char_list()
  for a in letters {
    for b in letters.filter(other => other != a) {
      is_alike = alike.any(group => group.contains("{a}") and group.contains("{b}"))
      expect (verdict_with(a, unicode.lower_char(b)) == :bad(:look_alikes)) == is_alike
    }
  }
}
