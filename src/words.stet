// Reads the editor's word list. A word is put in capitals, and is otherwise used exactly as it's
// spelled or not at all.
import unicode

pub type Word = List<Char> where it.size > 0

// Why an entry can't be drawn as it's spelled, with a letter in each column.
pub table Flaw  | description: Str {
  not_letters   | "isn't all letters"
  ligature      | "has two letters joined into one character"
  right_to_left | "is written from right to left"
}

pub data WordList {
  words: List<Word> = [],  // in the list's order, each once
  left_out: Map<Text, Flaw> = Map(),
}

// Words are separated by spaces, commas or line ends. A # that begins an entry begins a comment,
// which runs to the end of its line.
pub fn parse(text: Str) -> WordList {
  claim result.words.all_distinct(word => word)

  var words = Set<Word>(), left_out = Map<Text, Flaw>()
  for marked_line in unicode.split_where(text, c => is_line_end(c)) {
    // Where files were joined, a byte-order mark may begin any line.
    line = marked_line.trim_prefix("\u{feff}")
    for entry in unicode.split_where(line, c => c.is_space() or c == ',') {
      if entry.starts_with("#") { break }
      if entry.is_empty() { continue }
      word = word_of(entry) catch flaw {
        left_out[entry] = flaw
        continue
      }

      words.add(word)
    }
  }

  WordList { words: words.keys(), left_out }
}

fn is_line_end(c: Char) -> Bool { c is '\n'..='\r' | '\u{85}' | '\u{2028}' | '\u{2029}' }

// An accent that was typed after its letter is joined to it first, so that É is the same letter
// however it was entered.
pub fn word_of(entry: Str) -> Word {
  letters = unicode.nfc(entry).char_list()
  if not letters.all(c => is_visible_letter(c)) { fail Flaw.not_letters }
  if letters.any(c => is_right_to_left(c)) { fail Flaw.right_to_left }
  if letters.any(c => unicode.nfkc("{c}").char_count() > 1) { fail Flaw.ligature }
  Word.of(letters.map(c => capital(c))) else fail Flaw.not_letters
}

fn is_visible_letter(c: Char) -> Bool {
  unicode.is_letter(c) and not unicode.is_default_ignorable(c)
}

// These are the ranges that Unicode sets aside for such scripts.
table is_right_to_left(c: Char) -> Bool {
  '\u{590}'..='\u{8ff}'     => true
  '\u{fb1d}'..='\u{fdff}'   => true
  '\u{fe70}'..='\u{feff}'   => true
  '\u{10800}'..='\u{10fff}' => true
  '\u{1e800}'..='\u{1efff}' => true
  else                      => false
}

// A letter stays small if its capital belongs to another letter, as with the dotless ı and I.
fn capital(letter: Char) -> Char {
  caseless = unicode.fold_char(letter)
  upper = unicode.upper_char(caseless)
  if unicode.fold_char(upper) == caseless { upper } else { caseless }
}

pub fn text_of(word: [Char]) -> Text {
  claim is_written_as(word, result)

  var text = ""
  for at, letter in word {
    invariant is_written_as(word[..at], text)

    text.push_char(letter)
  }

  text
}

pub spec fn is_written_as(word: [Char], text: Str) -> Bool {
  utf8_chars(text) == word.map(letter => Int(letter))
}
