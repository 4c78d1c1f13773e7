import ./samples { puzzle_of, used }

test "a sum is used in any case and any order of its addends, typed or pasted" {
  line = each(
    "forty + ten + ten = sixty",
    "Ten+Forty+Ten=Sixty  # the cover",
    "f\u{43e}rty + ten + ten = sixty",  // with a Cyrillic O
    "2. TEN + TEN + FORTY = SIXTY  (medium, 1 trial)",
  )

  expect used("a + b = c\n\n{line}").has(puzzle_of("forty ten ten sixty"))
}

test "a sum that's only like a used one isn't used" {
  line = each(
    "",
    "# forty + ten + ten = sixty",
    "a + b = c (forty + ten + ten = sixty)",
    "forty + ten = sixty",
    "forty + forty + ten = sixty",
    "forty + ten + ten + ten = sixty",
    "sixty + ten + ten = forty",
    "forty + tenten = sixty",
    "forty + net + net = sixty",
    "forty + tén + tén = sixty",
  )

  expect not used(line).has(puzzle_of("forty ten ten sixty"))
}

test "every line that isn't a sum is refused, and no other" {
  expect used(
    "# January\nthaw + hat north\nsnow + ice = frost\n\noops\na + b = north\noops"
  ) fails NotSums { line_numbers: [2, 5, 7] }
}
