// Reads a file that has a sum on each line, which is either the editor's picks or her used sums.
import unicode
import ./sums { max_addends }
import ./word_sums { WordSum }
import ./words { Word }

pub type TypedSum = WordSum where 2 <= it.addends.size <= max_addends

// `sum` has its addends as they were typed, and is none if the line isn't a sum.
pub data SumLine { line_number: Int, sum: TypedSum? }

// Returns every line, unless it's blank but for a comment.
pub fn parse(text: Str) -> List<SumLine> {
  var all = List<SumLine>()
  for at, line in words.bare_lines(text) {
    typed = unicode.trim(line)
    if not typed.is_empty() {
      all.push(SumLine { line_number: at + 1, sum: sum_of(typed) })
    }
  }

  all
}

fn sum_of(line: Str) -> TypedSum? {
  (left, right) = without_remark(without_number(line)).cut('=')
  total = try trimmed_spelling(try right)
  var addends = List<Word>()
  for entry in left.split('+') { addends.push(try trimmed_spelling(entry)) }
  TypedSum.of(WordSum { addends, total })
}

fn trimmed_spelling(entry: Str) -> Word? { words.spelling_of(unicode.trim(entry)) }

fn without_number(line: Str) -> Str {
  (number, rest) = unicode.split_prefix_where(line, c => c.is_digit())
  if number.is_empty() { line } else { rest.strip_prefix(".") else line }
}

// A remark begins at the bracket that pairs with the last one. Going by the first bracket would
// drop the second of two sums that were pasted on one line.
fn without_remark(line: Str) -> Str {
  if not line.ends_with(")") { return line }
  var depth = 0
  for at, byte in reverse line.bytes {
    if byte == ')' { depth += 1 }
    if byte == '(' { depth -= 1 }
    if depth == 0 { return line[..at] }
  }

  line
}
