import ./samples { sum_of, word }

test "a sum is written in letters or in digits" {
  sum = sum_of("send more money")
  expect words.text_of(sum.letters) == "MSOENRDY"
  expect sum.in_letters() == "SEND + MORE = MONEY"
  expect sum.in_digits([1, 9, 0, 5, 6, 8, 7, 2]) == "9567 + 1085 = 10652"
  expect sum.carries([1, 9, 0, 5, 6, 8, 7, 2]) == [0, 1, 1, 0, 1]
  expect sum.begins_a_word(0) and sum.begins_a_word(1) and not sum.begins_a_word(2)
}

test "a sum may have ten letters, but not eleven" {
  expect Sum.of([word("abc"), word("def")], word("ghij")) is not none
  expect Sum.of([word("abck"), word("def")], word("ghij")) is none
}
