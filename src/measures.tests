// Finds where each text of an SVG page begins and ends. It goes by the file and by real fonts, and
// shares nothing with the estimate that the page was laid out by.

// The characters that were measured: those of ASCII that print, and then these.
const measured: List<Char> =
  List.filled_by(95, at => Char(u8(at + 32))) + "\u{a0}×−–₀₁₂₃₄₅₆₇₈₉ßÉØŒΔЖИМНШЩЮı".char_list()

fn widths_in(thousandths: Str) -> Map<Char, F64> {
  all = thousandths.words().filter_map(width => width.to_float())
  Map.of_pairs(List.filled_by(measured.size, at => (measured[at], all[at] / 1000.0)))
}

// Liberation Sans, whose widths are Arial's. Liberation has no subscripts, so those are DejaVu's.
const sans = widths_in("""
  278 278 355 556 556 889 667 191 333 333 389 584 278 333 278 278 556 556 556 556 556 556 556 556
  556 556 278 278 584 584 584 556 1015 667 667 722 722 667 611 778 722 278 500 667 556 833 722 778
  667 778 722 667 611 722 667 944 667 667 611 278 278 278 469 556 333 556 556 500 556 556 278 556
  556 222 222 500 222 833 556 556 556 556 333 500 278 556 500 722 500 500 500 334 260 334 584 278
  584 584 556 401 401 401 401 401 401 401 401 401 401 611 667 778 1000 668 923 719 833 722 917 938
  1010 278
  """)

const bold_sans = widths_in("""
  278 333 474 556 556 889 722 238 333 333 389 584 278 333 278 278 556 556 556 556 556 556 556 556
  556 556 333 333 584 584 584 611 975 722 722 722 722 667 611 778 722 278 556 722 611 833 722 778
  667 778 722 667 611 722 667 944 667 667 611 333 278 333 584 556 333 556 611 556 611 556 333 611
  611 278 278 556 278 889 611 611 611 611 389 556 333 611 556 778 556 556 500 389 280 389 584 278
  584 584 556 438 438 438 438 438 438 438 438 438 438 611 667 778 1000 719 904 719 833 722 1005
  1019 1031 278
  """)

// Liberation Serif Bold, which the page names for a viewer without Georgia.
const bold_serif = widths_in("""
  250 333 555 500 500 1000 833 278 333 333 500 570 250 333 250 278 500 500 500 500 500 500 500 500
  500 500 333 333 570 570 570 500 930 722 667 722 722 667 611 778 778 389 500 778 667 944 722 778
  611 778 722 556 667 722 722 1000 722 722 667 333 278 333 581 500 333 500 556 444 556 444 333 500
  556 278 333 556 278 833 556 500 556 556 444 389 333 556 500 722 500 500 444 394 220 394 520 250
  570 570 500 438 438 438 438 438 438 438 438 438 438 556 667 778 1000 627 989 778 944 778 1098
  1098 1126 278
  """)

fn width_of(text: Str, font: Map<Char, F64>) -> F64 {
  var width = 0.0
  for c in text.chars {
    width += font.get(c) else panic("a sample's characters were measured")
  }

  width
}

const bold_tag = "<tspan font-weight='bold'>"

fn quoted(tag: Str, name: Str) -> Str {
  (tag.cut_text(" {name}=\"").1 else panic("no such attribute")).cut('"').0
}

pub fn attribute(tag: Str, name: Str) -> F64 {
  quoted(tag, name).to_float() else panic("not a number")
}

// A text element, as the file has it. `strong` is the end of the text, if that's in bold.
pub data Label {
  x: F64,
  y: F64,
  size: F64,
  anchor: Text,
  is_serif: Bool,
  is_bold: Bool,
  text: Text,
  strong: Text,
}

fn label_of(element: Str) -> Label {
  (tag, rest) = element.cut('>')
  inside = (rest else "").cut_text("</text>").0.replace("</tspan>", "").replace("&#39;", "'")
  Label {
    x: attribute(tag, "x"),
    y: attribute(tag, "y"),
    size: attribute(tag, "font-size"),
    anchor: quoted(tag, "text-anchor"),
    is_serif: not quoted(tag, "font-family").ends_with("sans-serif"),
    is_bold: quoted(tag, "font-weight") == "bold",
    text: inside.replace(bold_tag, ""),
    strong: inside.cut_text(bold_tag).1 else "",
  }
}

// In the file's order.
pub fn labels(page: Str) -> List<Label> {
  page.split_text("<text").list()[1..].map(element => label_of(element))
}

// A text, and how far it reaches to each side.
pub data Span { text: Text, size: F64, y: F64, left: F64, right: F64 }

fn span_of(label: Label) -> Span {
  Label { x, y, size, text, strong, .. } = label
  font = if label.is_serif { bold_serif } else if label.is_bold { bold_sans } else { sans }
  width = size * (width_of(text.trim_suffix(strong), font) + width_of(strong, bold_sans))
  (left, right) = match label.anchor {
    "start" => (x, x + width)
    "middle" => (x - width / 2.0, x + width / 2.0)
    "end" => (x - width, x)
    else => panic("no such anchor")
  }

  Span { text, size, y, left, right }
}

// From the top down, and then from left to right.
pub fn spans(page: Str) -> List<Span> {
  labels(page).map(label => span_of(label)).sorted_by(span => (span.y, span.left))
}

// No text is cut off at any edge of the page, or runs into the next one on its row.
pub fn expect_all_whole(page: Str) {
  (width, height) = (attribute(page, "width"), attribute(page, "height"))
  expect quoted(page, "viewBox") == "0 0 {quoted(page, "width")} {quoted(page, "height")}"
  all = spans(page)
  expect not all.is_empty()
  for at, span in all {
    expect 0.0 <= span.left < span.right <= width
    expect span.size <= span.y <= height - span.size / 2.0
    if all.get(at + 1) is some(next) and next.y == span.y { expect span.right <= next.left }
  }
}
