// Which different letters a reader couldn't tell apart. That decides which can't share a sum, which
// count as one in a used sum, and which of a list's letters the editor is warned about.
import unicode
import ./words { Word }

// Most groups are Latin, then Greek, then Cyrillic.
const capitals =
  "AΑА BΒВ CС EΕЕ HΗН IΙІӀ JͿЈ KΚК MΜМ NΝ OΟО PΡР QԚ SЅ TΤТ WԜ XΧХ YΥҮ ZΖ ÆӔ ÐĐƉ ƏӘ ƟΘӨ ΓГ ΠП ΦФ"

// A katakana, and then a hiragana or a kanji.
const japanese = "ヘへ カ力 エ工 ロ口 ニ二 タ夕 ト卜 ー一"

// The letters in each group are drawn alike.
const twins: List<Text> = "{capitals} {japanese}".words().map(group => "{group}")

const first_twins = Map.of_pairs(twins.flat_map(group => {
  letters = group.char_list()
  letters.map(letter => (letter, letters[0]))
}))

// Romanian's Ș and Ț are written with either.
const comma_below = '\u{326}'
const cedilla = '\u{327}'

// Letters look the same if this is the same for both. It sees through wide and styled forms, and
// keeps accents, so Ё looks like Ë and not like E.
pub fn look_of(letter: Char) -> Text {
  var look = ""
  for part in unicode.nfkd("{letter}").chars {
    look.push_char(if part == comma_below { cedilla } else { first_twins.get(part) else part })
  }

  look
}

// In a used sum, letters count as one if this is the same for both: if they look the same, or are
// an I with or without its dot. It's only for comparing, and is never shown.
pub fn stand_in(letter: Char) -> Char {
  // The lines below give the same answer for these, but are slow for a long file of used sums.
  if letter is 'A'..='Z' { return letter }

  // If Unicode has no one character for the look, no other letter of a word has that look.
  [joined] = unicode.nfc(look_of(letter)).char_list() else return letter
  if joined is 'İ' | 'ı' { 'I' } else { joined }
}

pub fn can_tell_apart(letters: [Char]) -> Bool {
  claim result == letters.all_distinct(letter => look_of(letter))

  var seen = List<Text>()
  for letter in letters {
    look = look_of(letter)
    if seen.has(look) { return false }
    seen.push(look)
  }

  true
}

// A letter, and the first word that has it.
pub data Sighting { letter: Char, word: [Char] }

// Each group has two or more different letters of the list that look the same, in the list's order.
pub fn look_alikes_in(list: [Word]) -> List<List<Sighting>> {
  var seen = Set<Char>(), groups = Map<Text, List<Sighting>>()
  for word in list {
    for letter in word {
      if seen.add(letter) {
        groups.get_or_insert(look_of(letter), []).push(Sighting { letter, word })
      }
    }
  }

  groups.values().filter(group => group.size > 1)
}

// The code is given because the letter itself shows nothing.
pub fn Sighting.description(self) -> Text {
  "{@letter} (U+{Int(@letter).hex(4).upper_ascii()}) in {words.text_of(@word)}"
}
