// Which different letters a reader couldn't tell apart.
import unicode

// The capitals in each group are drawn alike. Most groups are Latin, then Greek, then Cyrillic.
const twins: List<Text> = "AΑА BΒВ CС EΕЕ HΗН IΙІӀ JͿЈ KΚК MΜМ NΝ OΟО PΡР QԚ SЅ TΤТ WԜ XΧХ YΥҮ ZΖ ÆӔ ÐĐƉ ƏӘ ƟΘӨ ΓГ ΠП ΦФ".words()
  .map(group => "{group}")

// Letters look the same if this is the same for both. It sees through wide and styled forms, and
// keeps accents, so Ё looks like Ë and not like E.
pub fn look_of(letter: Char) -> Text {
  parts = unicode.nfkd("{letter}").char_list().map(part => "{part}")
  parts.map(part => twins.first_where(group => group.contains(part)) else part).join("")
}

pub fn can_tell_apart(letters: [Char]) -> Bool {
  claim result == letters.all_distinct(letter => look_of(letter))

  var seen = List<Text>()
  for at, letter in letters {
    invariant seen == letters[..at].map(each => look_of(each))
    invariant letters[..at].all_distinct(each => look_of(each))

    look = look_of(letter)
    if seen.has(look) { return false }
    seen.push(look)
  }

  true
}
