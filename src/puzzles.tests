import random
import ./samples { Width, disguised, drawn_numbers, sum_of }

fn found_in(text: Str, most_addends: AddendCount) -> List<Text> {
  search(words.parse(text).words, most_addends).puzzles.map(puzzle => puzzle.sum.in_letters())
}

test "a list yields its true sums" {
  expect found_in("send more money", 2) == ["SEND + MORE = MONEY"]
  expect found_in("ten forty sixty", 2) == []
  expect found_in("ten forty sixty", 3).has("FORTY + TEN + TEN = SIXTY")
}

test "sums with no answer or several are discarded" {
  expect search(words.parse("two four").words, 2) == Harvest { tried: 1 }
  expect search(words.parse("aa bc").words, 2).puzzles
    .all(p => p.sum.in_letters() != "AA + AA = BC")
  expect search([], 3) == Harvest {}
}

// Every choice of exactly so many words, each in the list's order.
fn choices(list: [Word], size: Int) -> List<List<Word>> {
  if size == 0 { return [[]] }
  var all = List<List<Word>>()
  for at, word in list {
    for rest in choices(list[at..], size - 1) { all.push([word] + rest) }
  }

  all
}

// Tries every choice of words, however short they are and whatever their letters.
fn found_plainly(text: Str, most_addends: AddendCount) -> List<Text> {
  list = words.parse(text).words
  var found = List<Text>()
  for total in list {
    shorter = list.filter(word => word.size <= total.size).sorted_by(word => -word.size)
    for size in 2..=most_addends {
      for addends in choices(shorter, size) {
        sum = Sum.of(addends, total) else continue
        if solutions.find(sum) is :one(_) { found.push(sum.in_letters()) }
      }
    }
  }

  found
}

type Entry = Int where 0 <= it <= 1200

test "no sum is overlooked or found twice" (entries: [Entry; 5]) {
  list = Set.of(entries.map(entry => disguised(entry))).keys()
  expect found_in(list.join(" "), 3).sorted() == found_plainly(list.join(" "), 3).sorted()
}

// The words of a true sum, and two near misses that bring in other letters.
fn drawn_list(seed: u64, addends: AddendCount, width: Width) -> Text {
  var rng = random.new(seed)
  var list = drawn_numbers(edit rng, addends, 2, width).map(number => disguised(number))
  list.push("K" + list[addends][1..])
  list.push("ÉßЖ" + list[1][min(3, list[1].size)..])
  rng.shuffle(edit list)
  list.join(" ")
}

test "nor is one with long words or many addends, among other letters" (
  seed: u64,
  addends: AddendCount,
  width: Width,
) {
  set_time_limit(120s)
  list = drawn_list(seed, addends, width)
  expect found_in(list, addends).sorted() == found_plainly(list, addends).sorted()
}

test "such lists have an eleventh letter, and a long puzzle with each number of addends" {
  addends = AddendCount(each(2..=10))
  list = words.parse(drawn_list(1, addends, 16)).words
  expect Set.of(list.flat_map(word => word)).size > 10
  expect search(list, addends).puzzles.any(puzzle => puzzle.sum.addends.size == addends)
}

test "an eleventh letter rules out only the sums that have it" {
  list = "abcdefghijk zonald donald geraxd gerald robert"
  found = found_in(list, 3)
  expect found.has("DONALD + GERALD = ROBERT") and found.sorted() == found_plainly(list, 3).sorted()
}

test "a sum of very long words is found" {
  (nines, zeros) = ("A".repeat(300), "C".repeat(300))
  expect found_in("b b{zeros} {nines}", 2) == ["{nines} + B = B{zeros}"]
}

test "a sum may use all ten digits" {
  expect found_in("donald gerald robert quiz", 2).has("DONALD + GERALD = ROBERT")
}

// The first word begins with a Latin c, which is on the same key as the Cyrillic one.
test "a sum isn't a puzzle if two of its letters look the same" {
  expect found_in("cнег снега", 2) == []
  expect found_in("xнег снега", 2) == ["XНЕГ + XНЕГ = СНЕГА"]
  expect found_in("cнег снега send more money", 2).has("SEND + MORE = MONEY")
}
