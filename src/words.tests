import unicode/saslprep
import ./samples { every_letter }

fn words_in(text: Str) -> List<Text> { parse(text).words.map(word => text_of(word)) }

test "words are split at spaces, commas and line ends, and kept once" {
  expect words_in("snow, Ice\r\nsled\tSNOW\u{a0}elf,,\n") == ["SNOW", "ICE", "SLED", "ELF"]
  expect parse("") == WordList {}
}

test "comments and a byte-order mark aren't words" {
  expect words_in("\u{feff}# winter words\rsnow\n  # more\nice") == ["SNOW", "ICE"]
}

test "an entry that isn't all letters is left out whole" {
  list = parse("jack-o'-lantern 4th elf's sun. 4th")
  expect list.words.is_empty() and list.left_out.all((_, flaw) => flaw == :not_letters)
  expect list.left_out.keys() == ["jack-o'-lantern", "4th", "elf's", "sun."]
}

expect word_of("שלג") fails :right_to_left
expect word_of("snow\u{fb02}ake") fails :ligature

test "no spelling is bent" {
  expect words_in("noël noe\u{308}l noel") == ["NOËL", "NOEL"]
  expect words_in("straße kır kir ήλιος") == ["STRAßE", "KıR", "KIR", "ΉΛΙΟΣ"]
}

test "a word differs from its entry only in case" (entry: Text) {
  word = word_of(entry) catch _ { return }
  expect unicode.equals_no_case(text_of(word), unicode.nfc(entry))
}

table Entry | typed: Str         | shown: Str {
  snow      | "snow"             | "SNOW"
  capital   | "Snow"             | "SNOW"
  short     | "a"                | "A"
  long      | "Uncopyrightables" | "UNCOPYRIGHTABLES"
  accent    | "noe\u{308}l"      | "NOËL"
  hyphen    | "ice-cap"          | ""
  hash      | "no#1"             | ""
  sharp     | "C#"               | ""
}

table Gap | typed: Str {
  space   | " "
  comma   | ","
  wide    | " ,\t\u{2003}"
  line    | "\r\n"
  comment | "\n # sun, sea\r"
  joined  | "\n\u{feff}"
  heading | "\r\u{feff}# sun, sea\n"
  note    | " # sun, 4th\r"
  tight   | ",#sun #sea\n"
}

// The line ends that Unicode lists.
type LineEnd = Int where 0 <= it < 7

fn line_end(which: LineEnd) -> Char { "\n\u{b}\u{c}\r\u{85}\u{2028}\u{2029}".char_list()[which] }

test "a drawn list loses no entry and gains none" (entries: List<(Gap, Entry)>, end: LineEnd) {
  typed = entries.map(((gap, entry)) => gap.typed + entry.typed).join("")
  text = typed.replace("\r", "{line_end(end)}")
  var shown = List<Text>(), left_out = List<Text>()
  for (_, entry) in entries {
    if entry.shown.is_empty() {
      left_out.push_unique(entry.typed)
    } else {
      shown.push_unique(entry.shown)
    }
  }

  expect words_in(text) == shown and parse(text).left_out.keys() == left_out
}

// A comma, and the spaces that Unicode lists.
const separators: List<Char> = (
  ", \t\u{a0}\u{1680}\u{2000}\u{2001}\u{2002}\u{2003}\u{2004}\u{2005}\u{2006}\u{2007}\u{2008}"
    + "\u{2009}\u{200a}\u{202f}\u{205f}\u{3000}"
).char_list()

test "a # begins a comment after any separator, and the comment stops at any line end" {
  (separator, end) = (each(separators), line_end(LineEnd(each(0..7))))
  text = "snow{separator}#sun{separator}4th{end}C#{separator}ice{separator}#"
  expect words_in(text) == ["SNOW", "ICE"] and parse(text).left_out.keys() == ["C#"]
}

fn on_one_line(text: Str) -> Text {
  var line = copy text
  for which in 0..7 { line = line.replace("{line_end(which)}", " ") }
  line
}

// The notes have entries in them too, since drawn text seldom has a word.
test "whatever is written in a note, on any line of any list, changes nothing" (
  lines: List<(Text, List<(Gap, Entry)>, Text)>,
  end: LineEnd,
) {
  var bare = "", noted = ""
  for (line, entries, more) in lines {
    note = entries.map(((gap, entry)) => gap.typed + entry.typed).join("") + more
    bare.add("{line}{line_end(end)}")
    noted.add("{line} #{on_one_line(note)}{line_end(end)}")
  }

  expect parse(noted) == parse(bare)
}

test "a comment ends where a word processor's line does" {
  expect words_in("# winter\u{2028}send\u{2028}more\u{2028}money") == ["SEND", "MORE", "MONEY"]
}

test "two lists can be joined, though each begins with a byte-order mark" {
  expect words_in("\u{feff}snow\n\u{feff}# more words\n\u{feff}ice") == ["SNOW", "ICE"]
}

expect words_in("straße STRAẞE") == ["STRAßE"]

test "every letter is read the same in each of its cases" {
  set_time_limit(120s)
  for letter in every_letter() {
    for other in [
      unicode.upper_char(letter),
      unicode.lower_char(letter),
      unicode.fold_char(letter),
    ] {
      if other != letter and unicode.equals_no_case("{letter}", "{other}") {
        expect words_in("{letter}") == words_in("{other}")
      }
    }
  }
}

// SASLprep has its own table of directions, and refuses a text that mixes the two.
fn runs_leftward(letter: Char) -> Bool {
  // These symbols of mathematics run from the left, but SASLprep first turns them into Hebrew.
  if letter is '\u{2135}'..='\u{2138}' { return false }
  _ = saslprep.prepare_query("a{letter}") catch e { return e is :bad_direction }
  unicode.script(letter) is :nko | :samaritan | :mandaic | :phoenician | :adlam | :hanifi_rohingya
}

test "every letter that's kept can be seen, is one letter, and is read from the left" {
  set_time_limit(120s)
  for typed in every_letter() {
    word = word_of("{typed}") catch _ { continue }
    expect not word.any(letter => runs_leftward(letter) or unicode.is_default_ignorable(letter))
    expect word.size == unicode.nfkc(text_of(word)).char_count()
  }
}

test "the ordinary letters of other alphabets are kept" {
  entry =
    each("åçéîñøßþ", "łőğış", "tết", "ήλιος", "сніжок", "ձյուն", "ゆき", "雪", "겨울", "ʻāina")
  expect words_in(entry).size == 1 and parse(entry).left_out.is_empty()
}

test "every letter is read back as it's shown, so that a page's words can be pasted" {
  set_time_limit(120s)
  for typed in every_letter() {
    word = word_of("{typed}") catch _ { continue }
    expect spelling_of(text_of(word)) == word
  }
}
