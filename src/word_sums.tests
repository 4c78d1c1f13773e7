import ./sum_lines

test "sums that differ only in how often a word is added, or in their total, are different" {
  all = sum_lines.parse(
    "a + a + a + b = c\na + a + b + b = c\na + a + a + b = d\nb + a + a + a = c"
  )
  fixed = all.filter_map(line => line.sum).map(sum => in_fixed_order(sum))
  expect fixed.map(sum => fixed.find(sum)) == [0, 1, 2, 0]
}
