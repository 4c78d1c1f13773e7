test "a page shows the counts and grades that were asked for, in order" {
  list = words.parse("snow ice sleet frost storm skates tea toast roast trees star season").words
  grade = each(none, some(Grade.easy), some(Grade.medium), some(Grade.hard))
  shown = Selection(list, Request { most_addends: 3, grade, count: 3 }).keys
  expect shown.map(key => key.grade) == Grade.all.map(other => grade else other)
  expect shown.map(key => key.trial_count).is_sorted()
  expect Set.of(shown.map(key => key.puzzle.sum.in_letters())).size == 3
}
