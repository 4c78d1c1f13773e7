// The puzzles and their keys as an SVG page. It's as wide as A4, and as long as it needs to be.
import unicode/wrapping
import ./keys { Key }
import ./parts { Part }
import ./puzzles { Puzzle }
import ./ranking { Grade }
import ./svg { Area, Color, Drawing, Style }
import ./wording { Line }

const page_width = 794.0
const margin = 44.0
const inner_width = page_width - 2.0 * margin
const card_gap = 14.0
const card_padding = 12.0
const title_size = 36.0
const heading_size = 26.0
const prose_size = 12.0
const line_height = 17.0
const answers_size = 14.0
const answers_line_height = 20.0
const solved_sum_width = 150.0
const label_width = 66.0
const trial_indent = 14.0

// `y` is how far down the page has been filled.
type Page { drawing: Drawing, y: F64 }

pub fn render(title: Str, all: [Key], part: Part = :all) -> Text {
  require all.size > 0

  var page = Page { drawing: Drawing(), y: margin }
  match part {
    :all => {
      page.sums_part(title, all)
      page.cutting_line()
      page.key_part(all)
    }
    :sums => page.sums_part(title, all)
    :key => {
      page.heading(title, title_size)
      page.key_part(all)
    }
    :answers => {
      page.heading(title, title_size)
      page.answers_part(all)
    }
  }

  page.drawing.file(title, page_width, page.y + margin)
}

fn Page.sums_part(edit self, title: Str, all: [Key]) {
  @heading(title, title_size, wording.instructions)
  @cards(all)
}

fn Page.key_part(edit self, all: [Key]) {
  @heading("Key", heading_size, wording.legend)
  for at, key in all { @worked_key(at + 1, key) }
}

fn Page.answers_part(edit self, all: [Key]) {
  @heading("Answers", heading_size)
  for at, key in all { @answer_line(at + 1, key.puzzle) }
}

table color_of(grade: Grade) -> Color {
  :easy   => :green
  :medium => :amber
  :hard   => :red
}

fn wrap(text: Str, width: F64) -> List<Text> {
  wrapping.at_spaces(text, width / prose_size, word => svg.text_width(word))
}

// Makes the style smaller if a text that's `width` wide at size 1 needs that to fit in `room`.
// Rounding its size up to a tenth widens the text again, so a size below `exact_below` is written
// to six places.
fn fitted(style: Style, width: F64, room: F64, exact_below: F64) -> Style {
  size = min(style.size, room / width)
  Style { ..style, size, size_places: if size < exact_below { 6 } else { 1 } }
}

// `svg.text_width` is an estimate for plain sans-serif text, and a title's bold serif is wider.
const title_widening = 1.15

fn title_style(title: Str, largest: F64, room: F64) -> Style {
  style = Style { size: largest, face: :serif, is_bold: true }

  // Down to 0.4, what rounding adds to a title still fits in the margins.
  fitted(style, title_widening * svg.text_width(title), room, exact_below: 0.4)
}

fn Page.heading(edit self, title: Str, largest: F64, note: Str? = none) {
  center = page_width / 2.0
  @y += largest
  @drawing.text(
    center,
    @y,
    Style { ..title_style(title, largest, inner_width), anchor: :middle },
    title,
  )
  @y += 10.0
  if note is some(text) {
    for row in wrap(text, 0.75 * inner_width) {
      @y += line_height
      @drawing.text(center, @y, Style { size: prose_size, color: :faint, anchor: :middle }, row)
    }
  }

  @y += 22.0
}

fn Page.cards(edit self, all: [Key]) {
  per_row = if all.size is 1 | 2 | 4 { 2 } else { 3 }
  pitch = (inner_width + card_gap) / F64(per_row)
  for first in 0..all.size by per_row {
    row = all[first..].first_items(per_row)
    addends = row.map(key => key.puzzle.sum.addends.size).max() else panic("a row has a card")
    height = 136.0 + 32.0 * F64(addends)
    left = (page_width + card_gap - pitch * F64(row.size)) / 2.0
    for at, key in row {
      @card(
        Area { x: left + pitch * F64(at), y: @y, width: pitch - card_gap, height },
        first + at + 1,
        key,
      )
    }

    @y += height + card_gap
  }
}

fn Page.card(edit self, area: Area, number: Int, key: Key) {
  @drawing.box(area, :card, :rule)
  x = area.x + card_padding
  width = area.width - 2.0 * card_padding
  @drawing.text(x, area.y + 25.0, Style { size: 18.0, face: :serif, is_bold: true }, "{number}")
  grade = Style { size: 11.0, color: color_of(key.grade), is_bold: true, anchor: :end }
  @drawing.text(x + width, area.y + 23.0, grade, key.grade.name.upper_ascii())

  sum = key.puzzle.sum
  cell = min(26.0, width / F64(sum.total.size + 1))
  grid = Grid {
    right: x + (width + cell * F64(sum.total.size + 1)) / 2.0,
    top: area.y + 34.0,
    cell,
  }

  @addition(grid, sum.words())
  @blanks(Area { x, y: area.y + area.height - 48.0, width, height: 22.0 }, sum.letters.sorted())
}

// A box for the solver to write each letter's digit in.
fn Page.blanks(edit self, area: Area, letters: [Char]) {
  pitch = min(24.0, area.width / F64(letters.size))
  left = area.x + (area.width - pitch * F64(letters.size)) / 2.0
  style = Style { size: 11.0, color: :faint, anchor: :middle }
  for at, letter in letters {
    x = left + pitch * F64(at)
    @drawing.box(Area { ..area, x: x + 1.5, width: pitch - 3.0 }, :paper, :rule)
    @drawing.text(x + pitch / 2.0, area.y + area.height + 14.0, style, "{letter}")
  }
}

fn Page.cutting_line(edit self) {
  @y += 22.0
  @drawing.line((0.0, @y), (page_width, @y), :faint, is_dashed: true)
  @y += 22.0
}

fn Page.worked_key(edit self, number: Int, key: Key) {
  @drawing.line((margin, @y), (page_width - margin, @y), :rule)
  @y += 26.0
  title = "{number}. {key.puzzle.sum.in_letters()}"
  @drawing.text(margin, @y, title_style(title, 16.0, 0.8 * inner_width), title)
  grade = Style { size: prose_size, color: color_of(key.grade), is_bold: true, anchor: :end }
  @drawing.text(page_width - margin, @y, grade, wording.difficulty(key))

  @y += 6.0
  sum_bottom = @solved_sum(key.puzzle)
  for line in wording.lines(key) { @key_line(line, color_of(key.grade)) }
  @y = max(@y, sum_bottom) + 20.0
}

// Draws the sum in digits beside its key, with its carries above and its columns' numbers below,
// and returns where that ends.
fn Page.solved_sum(edit self, puzzle: Puzzle) -> F64 {
  numbers = puzzle.sum.numbers(puzzle.answer)
  cells = F64(puzzle.sum.total.size + 1)
  cell = min(20.0, solved_sum_width / cells)
  grid = Grid { right: margin + cell * cells, top: @y + 22.0, cell }
  @addition(grid, numbers)

  small = Style { size: 0.5 * cell, color: :faint, anchor: :middle }
  bottom = grid.y(numbers.size) + cell
  @drawing.text(margin + cell / 2.0, bottom, small, "col")
  for place, carry in puzzle.sum.carries(puzzle.answer) {
    if carry > 0 {
      @drawing.text(grid.x(place), grid.top, Style { ..small, color: :red }, "{carry}")
    }

    @drawing.text(grid.x(place), bottom, small, "{place + 1}")
  }

  bottom
}

fn Page.key_line(edit self, line: Line, trial_color: Color) {
  left = margin + solved_sum_width + 16.0
  label_x = left + trial_indent * F64(line.depth)
  x = label_x + label_width
  top = @y
  @y += 2.0
  @drawing.text(label_x, @y + line_height, Style { size: 11.0, color: :faint }, line.label)

  reason = unbroken(line.reason)
  rows = wrap("{reason} {unbroken(line.conclusion)}", page_width - margin - x)
  @paragraph(x, line_height, Style { size: prose_size }, rows, reason)

  for depth in 0..line.depth {
    bar_x = left + trial_indent * F64(depth) + 4.0
    @drawing.line((bar_x, top + 5.0), (bar_x, @y + 5.0), trial_color)
  }
}

// A long answer goes on to further rows, but a word or a number is never split.
fn Page.answer_line(edit self, number: Int, puzzle: Puzzle) {
  lead = "{number}. {puzzle.sum.in_letters()} is"
  text = "{lead} {puzzle.sum.in_digits(puzzle.answer)}"
  widest = text.words().map(word => svg.safe_width(word)).max() else panic("a sum has words")

  // The widest word leaves room on its row for the sum's number and a sign. Rows are filled up to
  // the margin, so a size that was made smaller is never rounded up to a tenth.
  style =
    fitted(Style { size: answers_size }, widest, 0.85 * inner_width, exact_below: answers_size)
  rows = wrapping.at_spaces(text, inner_width / style.size, word => svg.safe_width(word))
  @paragraph(margin, answers_line_height, style, rows, lead)
  @y += 7.0
}

// The rows begin with `lead`. What follows that is bold, and may begin partway through any row.
fn Page.paragraph(edit self, x: F64, pitch: F64, style: Style, rows: [Text], lead: Str) {
  var done = 0
  for row in rows {
    @y += pitch
    plain = (lead.size + 1 - done).clamp(0, row.size)
    @drawing.text(x, @y, style, row[..plain], row[plain..])
    done += row.size + 1
  }
}

// Keeps a row from ending in the middle of "E = 5".
fn unbroken(text: Str) -> Text { text.replace(" = ", "\u{a0}=\u{a0}") }

// Where a sum's rows and columns go.
type Grid { right: F64, top: F64, cell: F64 }

fn Grid.x(self, place: Int) -> F64 { @right - @cell * (F64(place) + 0.5) }
fn Grid.y(self, row: Int) -> F64 { @top + 1.25 * @cell * F64(row) }

// The last row is the total.
fn Page.addition(edit self, grid: Grid, rows: [Text]) {
  style = Style { size: 0.95 * grid.cell, is_bold: true, anchor: :middle }
  last = rows.size - 1
  for at, row in rows {
    baseline = grid.y(at) + grid.cell * if at == last { 1.3 } else { 1.0 }
    for place, symbol in row.char_list().reversed() {
      @drawing.text(grid.x(place), baseline, style, "{symbol}")
    }
  }

  sign_x = grid.x(rows[last].char_count())
  @drawing.text(sign_x, grid.y(last - 1) + grid.cell, Style { ..style, is_bold: false }, "+")
  rule_y = grid.y(last) + 0.15 * grid.cell
  @drawing.line((sign_x - grid.cell / 2.0, rule_y), (grid.right, rule_y), :ink)
}
