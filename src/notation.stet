// How a key writes letters, carries, digits and equations.
import ./boards { Board, Fact, Unknown }
import ./digit_sets { DigitSet }
import ./equations { Equation, Source }
import ./sums { Sum }

const subscripts: List<Char> = "₀₁₂₃₄₅₆₇₈₉".char_list()

pub fn name(sum: Sum, unknown: Unknown) -> Text {
  match unknown {
    :letter(letter) => "{sum.letters[letter]}"
    :carry(place) => "c" + "{place + 1}".bytes.map(byte => "{subscripts[byte - '0']}").join("")
  }
}

// As in "A, B and C".
pub fn listed(items: [Text], conjunction: Str) -> Text {
  require items.size > 0

  last = items[items.size - 1]
  if items.size == 1 { last } else { "{items[..items.size - 1].join(", ")} {conjunction} {last}" }
}

// As in "0, 2–5 or 7".
pub fn digits(set: DigitSet) -> Text {
  all = set.rising().list()
  var parts = List<Text>(), from = 0
  while from < all.size {
    var to = from
    while all.get(to + 1) == all[to] + 1 { to += 1 }
    if to - from < 2 { to = from }
    parts.push(if to == from { "{all[from]}" } else { "{all[from]}–{all[to]}" })
    from = to + 1
  }

  listed(parts, "or")
}

// As in "D = 7 and E is 5 or 6", with what's settled first.
pub fn facts(sum: Sum, all: [Fact]) -> Text {
  in_order = all.sorted_by(fact => (fact.digits.count() > 1, fact.unknown is :carry(_)))
  phrases = in_order.map(fact => {
    verb = if fact.digits.count() == 1 { "=" } else { "is" }
    "{name(sum, fact.unknown)} {verb} {digits(fact.digits)}"
  })

  listed(phrases, "and")
}

pub fn source(of: Source) -> Text {
  match of {
    :column(place) => "Column {place + 1}"
    :added(high, low) => "Cols {high + 1} + {low + 1}"
    :subtracted(high, low) => "Cols {high + 1} − {low + 1}"
  }
}

// A single column is written out as it stands, and two are written with all canceled that can be.
// Carries that are known become numbers.
pub fn equation(sum: Sum, board: Board, of: Equation) -> Text {
  terms = if of.source is :column(place) { equations.column_terms(sum, place) } else { of.terms }
  left = side(sum, board, terms, 1)
  right = side(sum, board, terms, -1)
  canceled = if of.source is :column(_) { 0 } else { min(left.constant, right.constant) }
  "{left.written_less(canceled)} = {right.written_less(canceled)}"
}

type Side { unknowns: List<Text> = [], constant: Int = 0 }

fn side(sum: Sum, board: Board, terms: [equations.Term], sign: Int) -> Side {
  var found = Side {}
  for term in terms.sorted_by(each => each.unknown is :carry(_)) {
    factor = sign * term.factor
    if factor < 0 { continue }
    if term.unknown is :carry(_) and board.digits(term.unknown).only() is some(carry) {
      found.constant += factor * carry
    } else {
      times = if factor == 1 { "" } else { "{factor}×" }
      found.unknowns.push(times + name(sum, term.unknown))
    }
  }

  found
}

fn Side.written_less(self, canceled: Int) -> Text {
  var parts = copy @unknowns
  if @constant > canceled or parts.is_empty() { parts.push("{@constant - canceled}") }
  parts.join(" + ")
}
