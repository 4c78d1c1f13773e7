// Finds where each text of an SVG page begins and ends. It goes by the file and by real fonts, and
// shares nothing with the estimate that the page was laid out by.

// The characters that were measured: those of ASCII that print, and then these.
const measured: List<Char> =
  List.filled_by(95, at => Char(u8(at + 32))) + "\u{a0}×−–₀₁₂₃₄₅₆₇₈₉ßÉØŒΔЖИМНШЩЮı".char_list()

fn widths_in(thousandths: Str) -> Map<Char, F64> {
  all = thousandths.words().filter_map(width => width.to_float())
  Map.of_pairs(List.filled_by(measured.size, at => (measured[at], all[at] / 1000.0)))
}

// Liberation Sans, whose widths are Arial's. It has no subscripts, so those are from DejaVu Sans.
const sans = widths_in("""
  278 278 355 556 556 889 667 191 333 333 389 584 278 333 278 278 556 556 556 556 556 556 556 556
  556 556 278 278 584 584 584 556 1015 667 667 722 722 667 611 778 722 278 500 667 556 833 722 778
  667 778 722 667 611 722 667 944 667 667 611 278 278 278 469 556 333 556 556 500 556 556 278 556
  556 222 222 500 222 833 556 556 556 556 333 500 278 556 500 722 500 500 500 334 260 334 584 278
  584 584 556 401 401 401 401 401 401 401 401 401 401 611 667 778 1000 668 923 719 833 722 917 938
  1010 278
  """)

const bold_sans = widths_in("""
  278 333 474 556 556 889 722 238 333 333 389 584 278 333 278 278 556 556 556 556 556 556 556 556
  556 556 333 333 584 584 584 611 975 722 722 722 722 667 611 778 722 278 556 722 611 833 722 778
  667 778 722 667 611 722 667 944 667 667 611 333 278 333 584 556 333 556 611 556 611 556 333 611
  611 278 278 556 278 889 611 611 611 611 389 556 333 611 556 778 556 556 500 389 280 389 584 278
  584 584 556 438 438 438 438 438 438 438 438 438 438 611 667 778 1000 719 904 719 833 722 1005
  1019 1031 278
  """)

// DejaVu Serif Bold, a wide font that a viewer without Georgia may fall back on.
const bold_serif = widths_in("""
  348 439 521 838 696 950 903 306 473 473 523 838 348 415 348 365 696 696 696 696 696 696 696 696
  696 696 369 369 838 838 838 586 1000 776 845 796 867 762 710 854 945 468 473 869 703 1107 914 871
  752 871 831 722 744 872 776 1123 776 714 730 473 365 473 838 500 500 648 699 609 699 636 430 699
  727 380 362 693 380 1058 727 667 699 699 527 563 462 727 581 861 596 581 568 643 364 643 838 348
  838 838 500 438 438 438 438 438 438 438 438 438 438 760 762 871 1180 776 1312 945 1107 945 1268
  1293 1287 380
  """)

fn width_of(text: Str, font: Map<Char, F64>) -> F64 {
  var width = 0.0
  for c in text.chars {
    width += font.get(c) else panic("a sample's characters were measured")
  }

  width
}

pub const bold_tag = "<tspan font-weight='bold'>"

fn quoted(tag: Str, name: Str) -> Str {
  (tag.cut_text(" {name}=\"").1 else panic("no such attribute")).cut('"').0
}

pub fn attribute(tag: Str, name: Str) -> F64 {
  quoted(tag, name).to_float() else panic("not a number")
}

pub data Span { text: Text, is_heading: Bool, size: F64, y: F64, left: F64, right: F64 }

fn span_of(element: Str) -> Span {
  (tag, rest) = element.cut('>')
  inside = (rest else "").cut_text("</text>").0.replace("</tspan>", "").replace("&#39;", "'")
  (plain, strong) = inside.cut_text(bold_tag)
  is_heading = not quoted(tag, "font-family").ends_with("sans-serif")
  is_bold = quoted(tag, "font-weight") == "bold"
  font = if is_heading { bold_serif } else if is_bold { bold_sans } else { sans }
  (x, size) = (attribute(tag, "x"), attribute(tag, "font-size"))
  width = size * (width_of(plain, font) + width_of(strong else "", bold_sans))
  (left, right) = match quoted(tag, "text-anchor") {
    "start" => (x, x + width)
    "middle" => (x - width / 2.0, x + width / 2.0)
    "end" => (x - width, x)
    else => panic("no such anchor")
  }

  Span { text: inside.replace(bold_tag, ""), is_heading, size, y: attribute(tag, "y"), left, right }
}

// From the top down, and then from left to right.
pub fn spans(page: Str) -> List<Span> {
  all = page.split_text("<text").list()[1..].map(element => span_of(element))
  all.sorted_by(span => (span.y, span.left))
}

// No text is cut off at any edge of the page, or runs into the next one on its row.
pub fn expect_all_whole(page: Str) {
  (width, height) = (attribute(page, "width"), attribute(page, "height"))
  expect quoted(page, "viewBox") == "0 0 {quoted(page, "width")} {quoted(page, "height")}"
  all = spans(page)
  expect not all.is_empty()
  for at, span in all {
    expect 0.0 <= span.left < span.right <= width
    expect span.size <= span.y <= height - span.size / 2.0
    if all.get(at + 1) is some(next) and next.y == span.y { expect span.right <= next.left }
  }
}
