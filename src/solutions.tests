import ./samples { Numbers, disguised, sum_of }

fn verdict(text: Str) -> Text {
  sum = sum_of(text)
  match find(sum) {
    :impossible => "impossible"
    :one(digits) => sum.in_digits(digits)
    :several(_, _) => "several"
  }
}

test "well-known sums have their well-known answers" {
  expect verdict("send more money") == "9567 + 1085 = 10652"
  expect verdict("cross roads danger") == "96233 + 62513 = 158746"
  expect verdict("donald gerald robert") == "526485 + 197485 = 723970"
  expect verdict("forty ten ten sixty") == "29786 + 850 + 850 = 31486"
  expect verdict("two two four") == "several"
}

test "a sum that needs a leading zero or a shared digit is impossible" {
  expect verdict("ab c ab") == "impossible"
  expect verdict("aa bb cd") == "impossible"
}

test "words may be too long for a machine's integers" {
  expect verdict("{"a".repeat(40)} b b{"c".repeat(40)}")
    == "{"9".repeat(40)} + 1 = 1{"0".repeat(40)}"
}

// Tries every way to give the remaining letters digits, and reads the sum as it would be printed.
fn count_plainly(sum: Sum, digits: List<Digit>) -> Int {
  if digits.size < sum.letters.size {
    var count = 0
    for digit in 0..10 {
      if not digits.has(digit) { count += count_plainly(sum, digits + [digit]) }
    }

    return count
  }

  written = sum.in_digits(digits)
  if written.words().any(part => part.starts_with("0")) { return 0 }
  numbers = written.words().filter_map(part => part.to_int())
  Int(numbers[..numbers.size - 1].sum() == numbers.last())
}

fn expect_plain_count(sum: Sum) {
  count = match find(sum) {
    :impossible => 0
    :one(_) => 1
    :several(_, _) => 2
  }

  expect count == min(count_plainly(sum, []), 2)
}

test "every short sum of three letters is counted as plain trial counts it" {
  short = [1, 2, 11, 12, 21, 23]
  total = disguised(each(11, 12, 21, 22, 23, 31, 32, 33, 122, 133, 211, 233, 311, 312, 321))
  expect_plain_count(sum_of("{disguised(each(short))} {disguised(each(short))} {total}"))
}

test "a true sum in disguise is never impossible" (numbers: Numbers) {
  expect find(numbers.sum()) is not :impossible
}
