import ./samples { ten_winter_words, twelve_winter_words }

test "a page shows the counts and grades that were asked for, in order" {
  list = words.parse(twelve_winter_words).words
  grade = each(none, some(Grade.easy), some(Grade.medium), some(Grade.hard))
  shown = Selection(list, Request { most_addends: 3, grade, count: 3 }).keys
  expect shown.map(key => key.grade) == Grade.all.map(other => grade else other)
  expect shown.map(key => key.trial_count).is_sorted()
  expect Set.of(shown.map(key => key.puzzle.sum.in_letters())).size == 3
}

fn used_in(lines: [Text]) -> UsedSums { samples.used(lines.join("\n")) }
fn sums_of(all: [Key]) -> List<Text> { all.map(key => key.puzzle.sum.in_letters()) }

test "a used sum doesn't hold back the next best, though they share words" {
  list = words.parse("ice ski skis toast star deer skate").words
  request = Request { most_addends: 2, grade: :easy, count: 2 }
  expect sums_of(Selection(list, request).keys) == ["ICE + SKI = SKIS", "STAR + DEER = SKATE"]
  expect sums_of(
    Selection(list, Request { ..request, count: 1 }, used_in(["ice + ski = skis"])).keys
  ) == ["SKIS + SKI = TOAST"]
}

test "page after page shows every sum once, with the key that it always had" {
  set_time_limit(120s)
  list = words.parse(ten_winter_words).words
  request = Request { most_addends: 2, grade: each(none, some(Grade.medium)), count: 3 }
  whole = Selection(list, Request { ..request, count: 1000 })
  expect whole.keys.size > request.count

  var printed = List<Key>()
  while printed.size < whole.keys.size {
    page = Selection(list, request, used_in(sums_of(printed)))
    expect page.found == whole.found and page.used_count() == printed.size
    expect page.keys.size == min(request.count, whole.keys.size - printed.size)
    expect page.keys.all(key => whole.keys.has(key) and not printed.has(key))
    printed.extend(page.keys)
  }

  expect Selection(list, request, used_in(sums_of(printed))).keys == []
}
