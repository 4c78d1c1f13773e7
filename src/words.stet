// Reads the editor's word list. A word is put in capitals, and is otherwise used exactly as it's
// spelled or not at all.
import unicode

pub type Word = List<Char> where it.size > 0

pub data WordList {
  words: List<Word> = [],     // in the list's order, each once
  left_out: List<Text> = [],  // entries that hold something other than letters
}

// Words are separated by spaces, commas or line ends. A line that begins with # is a comment.
pub fn parse(text: Str) -> WordList {
  claim result.words.all_distinct(word => word)

  var words = Set<Word>(), left_out = Set<Text>()
  for marked_line in unicode.split_where(text, c => is_line_end(c)) {
    // Where files were joined, a byte-order mark may begin any line.
    line = marked_line.trim_prefix("\u{feff}")
    if unicode.trim(line).starts_with("#") { continue }
    for entry in unicode.split_where(line, c => c.is_space() or c == ',') {
      if entry.is_empty() { continue }
      if word_of(entry) is some(word) { words.add(word) } else { left_out.add(entry) }
    }
  }

  WordList { words: words.keys(), left_out: left_out.keys() }
}

fn is_line_end(c: Char) -> Bool { c is '\n'..='\r' | '\u{85}' | '\u{2028}' | '\u{2029}' }

// Returns none unless the entry is all letters. An accent that was typed after its letter is joined
// to it first, so that É is the same letter however it was entered.
pub fn word_of(entry: Str) -> Word? {
  letters = unicode.nfc(entry).char_list()
  if not letters.all(c => unicode.is_letter(c)) { return none }
  Word.of(letters.map(c => capital(c)))
}

// A letter stays small if its capital belongs to another letter, as with the dotless ı and I.
fn capital(letter: Char) -> Char {
  caseless = unicode.fold_char(letter)
  upper = unicode.upper_char(caseless)
  if unicode.fold_char(upper) == caseless { upper } else { caseless }
}

pub fn text_of(word: [Char]) -> Text {
  claim is_written_as(word, result)

  var text = ""
  for at, letter in word {
    invariant is_written_as(word[..at], text)

    text.push_char(letter)
  }

  text
}

pub spec fn is_written_as(word: [Char], text: Str) -> Bool {
  utf8_chars(text) == word.map(letter => Int(letter))
}
