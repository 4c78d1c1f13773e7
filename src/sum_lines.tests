import ./samples { word }

// The last word is the total, as in "thaw hat north".
fn sum_line(line_number: Int, text: Str) -> SumLine {
  all = text.words().map(entry => word(entry))
  SumLine { line_number, sum: WordSum { addends: all[..all.size - 1], total: all[all.size - 1] } }
}

test "a sum may be typed in any case and with any spaces, or pasted from a page" {
  number = each("", "3. ", " 586.", "07.\t")
  sum = each("hat+thaw=north", "HAT + THAW = NORTH", "\u{a0}Hat\t+thaw \u{3000}=  North ")
  remark = each("", "  (medium, 1 trial)", "()", " (a + b = c (no#1)) ")
  comment = each("", " # ice + ski = skis (easy)", ",#")
  expect parse(number + sum + remark + comment) == [sum_line(1, "hat thaw north")]
}

test "a sum adds from two to ten words" {
  addends = List.filled(each(1..=11), "ten")
  [only] = parse("{addends.join(" + ")} = sixty") else panic("there's one line")
  expect only.sum?.addends.size == if addends.size is 2..=10 { some(addends.size) } else { none }
}

test "anything else isn't a sum, and no part of it is taken for one" {
  line = each(
    "thaw hat north",
    "thaw + hat",
    "north = thaw + hat",
    "thaw + hat =",
    "thaw + + hat = north",
    "+ thaw + hat = north",
    "thaw + hat = north = north",
    "thaw + hat = north pole",
    "thaw, hat = north",
    "thaw + hat = north,",
    "thaw + hat = nor-th",
    "thaw + hat = north#1",
    "9647 + 649 = 10296",
    "3 thaw + hat = north",
    ". thaw + hat = north",
    "3. 4. thaw + hat = north",
    "3.",
    "(easy, no trials)",
    "(easy) thaw + hat = north",
    "thaw + hat = north (easy",
    "thaw + hat = north easy)",
    "thaw + hat = north (easy) (cover)",
    "thaw + hat = north (see #3)",
    "1. ICE + SKI = SKIS is 982 + 109 = 1091",
    "1. ICE + SKI = SKIS  (easy, no trials) 2. THAW + HAT = NORTH  (easy, no trials)",
  )

  expect parse(line) == [SumLine { line_number: 1, sum: none }]
}

test "blank lines and comments count as lines, whatever ends them" {
  end = each("\n", "\r\n", "\r", "\u{b}", "\u{c}", "\u{85}", "\u{2028}", "\u{2029}")
  lines = ["\u{feff}# January", "a + b = c", "", " \t\u{a0}", "\u{feff}d + e = f # g", "oops", ""]
  expect parse(lines.join(end))
    == [sum_line(2, "a b c"), sum_line(5, "d e f"), SumLine { line_number: 6, sum: none }]
  expect parse("") == []
}

test "whatever is written in a comment changes no line" (lines: List<(Text, Bool, Text)>) {
  var bare = "", noted = ""
  for (drawn, is_sum, note) in lines {
    line = if is_sum { "ice + ski = skis (easy)" } else { drawn }
    bare.add("{line} \n")
    noted.add("{line} #{unicode.words(note).join(" ")}\n")
  }

  expect parse(noted) == parse(bare)
}

test "an accent is joined to its letter, as in the list" {
  expect parse("noe\u{308}l + kış = straße") == [sum_line(1, "NOËL KıŞ STRAßE")]
}
