import ./samples { puzzle_of }

type Label { x: F64, y: F64, text: Text }

fn attribute(tag: Str, name: Str) -> F64 {
  rest = tag.cut_text(" {name}=\"").1 else panic("no such attribute")
  rest.cut('"').0.to_float() else panic("not a number")
}

fn labels(page: Str) -> List<Label> {
  page.split_text("<text").list()[1..].map(element => {
    (tag, rest) = element.cut('>')
    inside = (rest else "").cut_text("</text>").0
    text = inside.replace("<tspan font-weight='bold'>", "").replace("</tspan>", "")
    Label { x: attribute(tag, "x"), y: attribute(tag, "y"), text: text.replace("&#39;", "'") }
  })
}

// Reads the single symbols that are drawn straight below the first one that matches.
fn column_below(all: [Label], symbol: Str) -> Text {
  top = all.first_where(label => label.text == symbol) else panic("no such symbol")
  all
    .filter(label => label.x == top.x)
    .sorted_by(label => label.y)
    .map(label => label.text)
    .join("")
}

test "a sum's letters line up in columns" {
  all = labels(render("Classics", [Key(puzzle_of("send more money"))]))
  expect ["S", "E", "N", "D"].map(top => column_below(all, top)) == ["SMO", "EON", "NRE", "DEY"]
}

test "everything is on the page, however many sums there are and however long" {
  long = "{"a".repeat(40)} b b{"c".repeat(40)}"
  key = Key(puzzle_of(each("forty ten ten sixty", "donald gerald robert", long)))
  page = render("", List.filled(each(1..=5), key))
  height = attribute(page, "height")
  for label in labels(page) {
    expect margin <= label.x <= page_width - margin and margin <= label.y <= height - margin
  }
}

test "the answer is drawn between its carries and its columns' numbers" {
  all = labels(render("", [Key(puzzle_of("send more money"))]))
  expect ["7", "6", "9"].map(top => column_below(all, top)) == ["7521", "16852", "9104"]
}

test "every line of a key is drawn whole" {
  key = Key(puzzle_of("forty ten ten sixty"))
  drawn = labels(render("", [key])).map(label => label.text).join(" ").replace("\u{a0}", " ")
  expect drawn.ends_with(wording.lines(key).map(line => "{line.label} {line.sentence()}").join(" "))
}
