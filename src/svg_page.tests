import random
import ./measures { Label, attribute, expect_all_whole, labels, spans }
import ./samples { Width, drawn_puzzle, puzzle_of, winter_puzzles }
import ./text_page

// Reads the single symbols that are drawn straight below the first one that matches.
fn column_below(all: [Label], symbol: Str) -> Text {
  top = all.first_where(label => label.text == symbol) else panic("no such symbol")
  all
    .filter(label => label.x == top.x)
    .sorted_by(label => label.y)
    .map(label => label.text)
    .join("")
}

test "a sum's letters line up in columns" {
  all = labels(render("Classics", [Key(puzzle_of("send more money"))]))
  expect ["S", "E", "N", "D"].map(top => column_below(all, top)) == ["SMO", "EON", "NRE", "DEY"]
}

// The margins are kept clear too, which leaves room for a viewer's font to be wider.
fn expect_fits(page: Str) {
  expect_all_whole(page)
  for span in spans(page) {
    expect margin <= span.left and span.right <= page_width - margin
  }
}

test "everything is on the page, however many sums there are and however long" {
  long = "{"a".repeat(40)} b b{"c".repeat(40)}"
  key = Key(puzzle_of(each("forty ten ten sixty", "donald gerald robert", long)))
  page = render("Sums", List.filled(each(1..=5), key))
  height = attribute(page, "height")
  for label in labels(page) {
    expect margin <= label.x <= page_width - margin and margin <= label.y <= height - margin
  }

  expect_fits(page)
}

test "each line of a key ends within the page, in wide letters too and deep inside trials" {
  set_time_limit(120s)
  wide = ["щжшюœщ нмиюœщ ижøмиδ", "wmoqgw hdnqgw nmudnb"].map(text => puzzle_of(text))
  all = (winter_puzzles() + wide).map(puzzle => Key(puzzle))
  expect all.any(key => wording.lines(key).any(line => line.depth >= 3))
  expect_fits(render("Sums", all))
}

table TitleWord | typed: Str {
  usual         | "Newsletter:"
  narrow        | "little"
  thin          | "Brrr"
  wide          | "mammoth"
  widest        | "WWW"
  capitals      | "SNOWBOUND"
  number        | "2027"
  short         | "It's"
  cyrillic      | "ШИНИ"
}

// A title is drawn whole, and is made smaller only if it then fills over half of the page's width.
fn expect_title_fits(title: Str) {
  page = render(title, [Key(puzzle_of("aa b bcc"))])
  drawn = spans(page)[0]

  // Rounding a size below 1 can widen a title into the margins, though never past them.
  if drawn.size < 1.0 { expect_all_whole(page) } else { expect_fits(page) }
  expect drawn.text == title
  expect drawn.size == 36.0 or (drawn.size < 36.0 and drawn.right - drawn.left > page_width / 2.0)
}

test "a title of any length is within the page, whether its letters are narrow or wide" {
  expect_title_fits(
    List.filled(each(1, 2, 3, 4, 6, 9, 15, 40), each(TitleWord.all).typed).join(" ")
  )
}

test "so is a title of thousands of letters, however its size is rounded" {
  set_time_limit(120s)
  words = each(375, 540, 690, 1150, 1600, 2500, 8000)
  expect_title_fits(List.filled(words, each(TitleWord.cyrillic, :capitals).typed).join(" "))
}

test "so is a drawn title" (first: TitleWord, rest: List<TitleWord>) {
  expect_title_fits(([first] + rest).map(word => word.typed).join(" "))
}

test "the solved sum is drawn between its carries and its columns' numbers" {
  all = labels(render("", [Key(puzzle_of("send more money"))]))
  expect ["7", "6", "9"].map(top => column_below(all, top)) == ["7521", "16852", "9104"]
}

test "every line of a key is drawn whole" {
  key = Key(puzzle_of("forty ten ten sixty"))
  drawn = labels(render("", [key])).map(label => label.text).join(" ").replace("\u{a0}", " ")
  expect drawn.ends_with(wording.lines(key).map(line => "{line.label} {line.sentence()}").join(" "))
}

// What follows reads a whole page as a person would: by where things are, and not by their order in
// the file.

fn tags(page: Str, name: Str, having: Str) -> List<Text> {
  all = page.split_text("<{name}").list()[1..].map(element => "{element.cut('>').0}")
  all.filter(tag => tag.contains(having))
}

fn boxes(page: Str, fill: Color) -> List<Area> {
  tags(page, "rect", "fill=\"{fill.hex}\" stroke").map(tag => Area {
    x: attribute(tag, "x"),
    y: attribute(tag, "y"),
    width: attribute(tag, "width"),
    height: attribute(tag, "height"),
  })
}

fn is_inside(x: F64, y: F64, area: Area) -> Bool {
  area.x <= x <= area.x + area.width and area.y <= y <= area.y + area.height
}

type Row = List<Label>

// From the top down, each from left to right.
fn rows_of(all: [Label]) -> List<Row> {
  in_order = all.sorted_by(label => (label.y, label.x))
  in_order.chunks_by(label => label.y).map(row => copy row)
}

fn texts(row: [Label]) -> List<Text> { row.map(label => label.text) }

// Returns the addends and then the total, which have to line up on the right.
fn read_addition(take rows: List<Row>) -> List<Text> {
  sign = rows[rows.size - 2].remove(0)
  columns = rows[rows.size - 1].map(label => label.x)
  expect sign.text == "+" and sign.x < columns[0]
  expect columns.all(x => columns.count(other => other == x) == 1)
  for row in rows {
    expect row.map(label => label.x) == columns.last_items(row.size)
  }

  rows.map(row => texts(row).join(""))
}

// Returns the card's words.
fn read_card(all: [Label], blanks: [Area], number: Int, key: Key) -> List<Text> {
  rows = rows_of(all)
  expect texts(rows[0] + rows[1]) == [key.grade.name.upper_ascii(), "{number}"]
  words = read_addition(rows[2..rows.size - 1])

  letters = rows[rows.size - 1]
  expect texts(letters).join("").char_list() == Set.of(words.join("").char_list()).keys().sorted()
  expect blanks.size == letters.size
  for letter in letters {
    expect blanks.count(blank => is_inside(letter.x, letter.y - blank.height, blank)) == 1
  }

  words
}

// The digits have to solve the words that were read from the card.
fn check_solved_sum(all: [Label], words: [Text]) {
  rows = rows_of(all)
  first = rows.size - words.size - 1
  numbers = read_addition(rows[first..rows.size - 1])
  expect numbers.map(number => number.size) == words.map(word => word.char_count())
  expect numbers.all(number => not number.starts_with("0"))

  (letters, digits) = (words.join("").char_list(), numbers.join("").char_list())
  for at, letter in letters { expect letters.find(letter) == digits.find(digits[at]) }

  carries = rows[..first].flat_map(row => row)
  above = rows[first..rows.size - 2].flat_map(row => row)
  var carry = 0, carries_seen = 0
  for place, below in rows[rows.size - 2].reversed() {
    expect digits_at(carries, below.x) == [carry].filter(each => each > 0)
    expect digits_at(rows[rows.size - 1], below.x) == [place + 1]
    carries_seen += Int(carry > 0)
    added = digits_at(above, below.x).sum() + carry
    expect below.text == "{added % 10}"
    carry = added / 10
  }

  expect carry == 0 and carries.size == carries_seen
}

fn digits_at(all: [Label], x: F64) -> List<Int> {
  all.filter(label => label.x == x).map(label => label.text.to_int() else panic("not a number"))
}

// A row that begins a line has its label too. `bars` are the strokes beside the trials.
fn read_lines(all: [Label], bars: [Text]) -> List<Line> {
  var lines = List<Line>(), last_y = 0.0
  for row in rows_of(all) {
    prose = row[row.size - 1]
    expect row.size <= 2 and prose.y - last_y >= prose_size
    last_y = prose.y
    if row is [label, _] {
      depth = bars.count(bar => attribute(bar, "y1") < label.y < attribute(bar, "y2"))
      expect label.x == all[0].x + trial_indent * F64(depth)
      lines.push(Line { depth, label: label.text, reason: "", conclusion: "" })
    }

    edit line = lines[lines.size - 1]
    line.reason = continued(line.reason, prose.text.trim_suffix(prose.strong))
    line.conclusion = continued(line.conclusion, prose.strong)
  }

  lines
}

fn continued(text: Str, more: Str) -> Text { "{text} {more}".replace("\u{a0}", " ").trim() }

fn expect_read_back(all: [Key]) {
  page = render("Sums", all)
  expect_fits(page)
  drawn = labels(page)
  [cutting_line] = tags(page, "line", "\"6 5\"") else panic("a page has one cutting line")
  cut = attribute(cutting_line, "y1")
  cards = boxes(page, :card).sorted_by(card => (card.y, card.x))
  blanks = boxes(page, :paper)
  strokes = tags(page, "line", "")
  dividers = tags(page, "line", Color.rule.hex).map(tag => attribute(tag, "y1")).sorted()
  expect cards.size == all.size and dividers.size == all.size and cut < dividers[0]

  // Nothing above the cut gives an answer away.
  loose = drawn.filter(
    label => label.y < cut and not cards.any(card => is_inside(label.x, label.y, card))
  )
  expect texts(loose).join(" ") == "Sums {wording.instructions}"

  for at, key in all {
    card = cards[at]
    expect 0.0 < card.x < page_width - card.width and card.y + card.height < cut
    expect cards.count(other => is_inside(other.x, other.y, card)) == 1
    on_card = drawn.filter(label => is_inside(label.x, label.y, card))
    words =
      read_card(on_card, blanks.filter(blank => is_inside(blank.x, blank.y, card)), at + 1, key)
    expect words == key.puzzle.sum.words()

    (top, bottom) = (dividers[at], dividers.get(at + 1) else attribute(page, "height"))
    section = rows_of(drawn.filter(label => top < label.y < bottom))
    title = "{at + 1}. {words[..words.size - 1].join(" + ")} = {words[words.size - 1]}"
    expect texts(section[0]) == [title, wording.difficulty(key)]

    body = section[1..].flat_map(row => row)
    bars = strokes.filter(stroke => top < attribute(stroke, "y1") < bottom)
    check_solved_sum(body.filter(label => label.x <= margin + solved_sum_width), words)
    expect read_lines(body.filter(label => label.x > margin + solved_sum_width), bars)
      == wording.lines(key)
  }
}

test "each card, solved sum and key of a page of different sums reads back" {
  set_time_limit(120s)
  all = [
    "forty ten ten sixty",
    "ßéнδ ıøжé ıøнéy",
    "chill chill holly",
    "aa b bcc",
    "saturn uranus neptune pluto planets",
    "aaaaaaaaaaaa b bcccccccccccc",
    "donald gerald robert",
    "send more money",
  ]

  expect_read_back(all[..each(1..=8)].map(text => Key(puzzle_of(text))))
}

test "so do those of a tall sum, beside short ones and above them" {
  set_time_limit(120s)
  tall = Key(drawn_puzzle(1, 10, 6) else panic("no puzzle was drawn"))
  var all = List.filled(4, Key(puzzle_of("aa b bcc")))
  all.insert(each(0..=4), tall)
  expect_read_back(all)
}

test "so do those of a drawn page" (seed: u64) {
  set_time_limit(120s)
  var rng = random.new(seed), all = List<Key>()
  for _ in 0..2 + rng.below(4) {
    drawn = drawn_puzzle(u64(rng.below(1 << 32)), 2 + rng.below(2), Width(3 + rng.below(10)))
    if drawn is some(puzzle) { all.push(Key(puzzle)) }
  }

  if not all.is_empty() { expect_read_back(all) }
}

// What follows compares each part with the whole page, which was read back above.

fn some_keys(count: Int) -> List<Key> {
  all = ["forty ten ten sixty", "ßéнδ ıøжé ıøнéy", "chill chill holly", "aa b bcc"]
  all[..count].map(text => Key(puzzle_of(text)))
}

// All of the source but its first and last tags.
fn contents(page: Str) -> Str { (page.cut('>').1 else "").trim_suffix("</svg>\n") }

// A part is as wide as the whole page, and has little more than a margin below its last text.
fn expect_snug(part: Str) {
  expect_fits(part)
  lowest = spans(part).last() else panic("a part has a title")
  expect attribute(part, "width") == 794.0 and attribute(part, "height") - lowest.y <= 2.0 * margin
}

test "the source of the sums is the page's as far as the cutting line, so it has no answer" {
  all = some_keys(each(1..=4))
  sums = render("Sums", all, :sums)
  expect_snug(sums)
  rest = contents(render("Sums", all)).strip_prefix(contents(sums)) else panic("they differ")
  expect rest.starts_with("<line ") and rest.cut('>').0.contains("\"6 5\"")

  // The only digits that it has between its tags are the sums' numbers.
  between_tags = sums.split('<').map(element => element.cut('>').1 else "")
  expect between_tags.filter(text => text.bytes.any(byte => byte.is_digit())).join(" ")
    == List.filled_by(all.size, at => "{at + 1}").join(" ")
}

// The texts from the key's heading on, in tenths of a pixel below it.
fn key_texts(page: Str) -> List<Label> {
  all = labels(page)
  top = all.first_where(label => label.text == "Key") else panic("it has a key")
  below = all.filter(label => label.y >= top.y)
  below.map(label => Label { ..label, y: (10.0 * (label.y - top.y)).round() })
}

test "the key is the page's from its heading on, under the title" {
  all = some_keys(each(1..=4))
  (page, key) = (render("Sums", all), render("Sums", all, :key))
  expect_snug(key)
  expect spans(key)[0] == spans(page)[0] and spans(key)[1].text == "Key"
  expect key_texts(key) == key_texts(page)
  expect tags(key, "line", "\"6 5\"").is_empty() and boxes(key, :card).is_empty()
}

// Each answer begins a row and is all there, with its digits in bold. Returns the rows.
fn expect_answers(all: [Key]) -> List<Label> {
  page = render("Sums", all, :answers)
  expect_snug(page)
  expect tags(page, "line", "").is_empty() and boxes(page, :card).is_empty()
  drawn = rows_of(labels(page)).flat_map(row => row)
  expect texts(drawn[..2]) == ["Sums", "Answers"]

  var read_back = "", bold = ""
  for at in 2..drawn.size {
    row = drawn[at]
    expect row.x == margin and row.y - drawn[at - 1].y >= 1.2 * answers_size
    read_back.add(if row.text.contains(".") { "\n{row.text}" } else { " {row.text}" })
    bold = continued(bold, row.strong)
  }

  expect "Sums\n\nAnswers\n{read_back}\n" == text_page.render("Sums", all, :answers)
  expect bold == all.map(key => key.puzzle.sum.in_digits(key.puzzle.answer)).join(" ")
  copy drawn[2..]
}

test "six ordinary answers take a row each, and are at most 400 tall" {
  all = [
    "ice ski skis",
    "thaw hat north",
    "boots coat toast",
    "ember trees hearth",
    "chill chill holly",
    "donald gerald robert",
  ].map(text => Key(puzzle_of(text)))
  expect expect_answers(all).size == 6
  page = render("Sums", all, :answers)
  expect attribute(page, "height") <= 400.0
  expect spans(page)[0] == spans(render("Sums", all))[0]
  expect spans(page)[2..].all(span => span.size == 14.0)
}

// The same puzzle, with A to J spelled by these letters.
fn respelled(puzzle: Puzzle, alphabet: Str) -> Puzzle {
  letters = alphabet.char_list()
  spelled = puzzle.sum.words().map(word => word.bytes.map(byte => "{letters[byte - 'A']}").join(""))
  puzzle_of(spelled.join(" "))
}

test "no answer is cut off, even with ten long addends of the widest letters" {
  set_time_limit(120s)
  tall = drawn_puzzle(1, 10, 16) else panic("no puzzle was drawn")
  key = Key(respelled(tall, each("ABCDEFGHIJ", "ЮЩШЖŒWMØИG", "IJLFTZSPVY")))
  expect expect_answers([key, Key(puzzle_of("ice ski skis")), key]).size > 5
}

test "nor is one whose words are wider than a row" {
  set_time_limit(120s)
  (letter, length) = (each("Ю", "W", "I"), each(32, 45, 75, 150))
  _ = expect_answers([Key(puzzle_of("{letter.repeat(length)} b b{"Щ".repeat(length)}"))])
}

test "nor is a drawn one" (seed: u64, width: Width) {
  set_time_limit(120s)
  puzzle = drawn_puzzle(seed, 2 + Int(seed % 3), width) else return
  _ = expect_answers([Key(puzzle), Key(respelled(puzzle, "ЮЩШЖŒWMØИG"))])
}
