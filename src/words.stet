// Reads the editor's word list. A word is put in capitals, and is otherwise used exactly as it's
// spelled or not at all.
import unicode

pub type Word = List<Char> where it.size > 0

// Why an entry can't be drawn as it's spelled, with a letter in each column.
pub table Flaw  | description: Str {
  not_letters   | "isn't all letters"
  ligature      | "has two letters joined into one character"
  right_to_left | "is written from right to left"
}

pub data WordList {
  words: List<Word> = [],  // in the list's order, each once
  left_out: Map<Text, Flaw> = Map(),
}

// Words are separated by spaces, commas or line ends.
pub fn parse(text: Str) -> WordList {
  claim result.words.all_distinct(word => word)

  var words = Set<Word>(), left_out = Map<Text, Flaw>()
  for line in bare_lines(text) {
    for entry in unicode.split_where(line, c => is_separator(c)) {
      if entry.is_empty() { continue }
      word = word_of(entry) catch flaw {
        left_out[entry] = flaw
        continue
      }

      words.add(word)
    }
  }

  WordList { words: words.keys(), left_out }
}

// Every line, blank or not, without its comment.
pub fn bare_lines(text: Str) -> List<Text> {
  one_char_ends = text.replace("\r\n", "\n")
  lines = unicode.split_where(one_char_ends, c => is_line_end(c))

  // Where files were joined, a byte-order mark may begin any line.
  lines.map(line => "{without_comment(line.trim_prefix("\u{feff}"))}")
}

// A # that begins an entry begins a comment. The separator before it goes too.
fn without_comment(line: Str) -> Str {
  var separator_at: Int? = 0
  for (at, c) in unicode.char_indices(line) {
    if c == '#' and separator_at is some(end) { return line[..end] }
    separator_at = if is_separator(c) { at } else { none }
  }

  line
}

fn is_separator(c: Char) -> Bool { c.is_space() or c == ',' }
fn is_line_end(c: Char) -> Bool { c is '\n'..='\r' | '\u{85}' | '\u{2028}' | '\u{2029}' }

pub fn word_of(entry: Str) -> Word {
  word = spelling_of(entry) else fail Flaw.not_letters
  if word.any(c => is_right_to_left(c)) { fail Flaw.right_to_left }
  if word.any(c => unicode.nfkc("{c}").char_count() > 1) { fail Flaw.ligature }
  word
}

// Returns the entry in capitals, or none if it isn't all letters. An accent that was typed after
// its letter is joined to it first, so that É is the same letter however it was entered.
pub fn spelling_of(entry: Str) -> Word? {
  letters = unicode.nfc(entry).char_list()
  if letters.all(c => is_visible_letter(c)) { Word.of(letters.map(c => capital(c))) } else { none }
}

fn is_visible_letter(c: Char) -> Bool {
  unicode.is_letter(c) and not unicode.is_default_ignorable(c)
}

// These are the ranges that Unicode sets aside for such scripts.
table is_right_to_left(c: Char) -> Bool {
  '\u{590}'..='\u{8ff}'     => true
  '\u{fb1d}'..='\u{fdff}'   => true
  '\u{fe70}'..='\u{feff}'   => true
  '\u{10800}'..='\u{10fff}' => true
  '\u{1e800}'..='\u{1efff}' => true
  else                      => false
}

// A letter stays small if its capital belongs to another letter, as with the dotless ı and I.
fn capital(letter: Char) -> Char {
  caseless = unicode.fold_char(letter)
  upper = unicode.upper_char(caseless)
  if unicode.fold_char(upper) == caseless { upper } else { caseless }
}

pub fn text_of(word: [Char]) -> Text {
  claim is_written_as(word, result)

  var text = ""
  for at, letter in word {
    invariant is_written_as(word[..at], text)

    text.push_char(letter)
  }

  text
}

pub spec fn is_written_as(word: [Char], text: Str) -> Bool {
  utf8_chars(text) == word.map(letter => Int(letter))
}
