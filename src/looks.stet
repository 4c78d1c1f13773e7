// Which different letters a reader couldn't tell apart.
import unicode

// Most groups are Latin, then Greek, then Cyrillic.
const capitals =
  "AΑА BΒВ CС EΕЕ HΗН IΙІӀ JͿЈ KΚК MΜМ NΝ OΟО PΡР QԚ SЅ TΤТ WԜ XΧХ YΥҮ ZΖ ÆӔ ÐĐƉ ƏӘ ƟΘӨ ΓГ ΠП ΦФ"

// A katakana, and then a hiragana or a kanji.
const japanese = "ヘへ カ力 エ工 ロ口 ニ二 タ夕 ト卜 ー一"

// The letters in each group are drawn alike.
const twins: List<Text> = "{capitals} {japanese}".words().map(group => "{group}")

// Romanian's Ș and Ț are written with either.
const comma_below = "\u{326}"
const cedilla = "\u{327}"

// Letters look the same if this is the same for both. It sees through wide and styled forms, and
// keeps accents, so Ё looks like Ë and not like E.
pub fn look_of(letter: Char) -> Text {
  parts = unicode.nfkd("{letter}").replace(comma_below, cedilla).char_list().map(part => "{part}")
  parts.map(part => twins.first_where(group => group.contains(part)) else part).join("")
}

pub fn can_tell_apart(letters: [Char]) -> Bool {
  claim result == letters.all_distinct(letter => look_of(letter))

  var seen = List<Text>()
  for at, letter in letters {
    invariant seen == letters[..at].map(each => look_of(each))
    invariant letters[..at].all_distinct(each => look_of(each))

    look = look_of(letter)
    if seen.has(look) { return false }
    seen.push(look)
  }

  true
}
