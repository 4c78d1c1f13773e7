import ./samples { disguised, sum_of }

fn found_in(text: Str, most_addends: AddendCount) -> List<Text> {
  search(words.parse(text).words, most_addends).puzzles.map(puzzle => puzzle.sum.in_letters())
}

test "a list yields its true sums" {
  expect found_in("send more money", 2) == ["SEND + MORE = MONEY"]
  expect found_in("ten forty sixty", 2) == []
  expect found_in("ten forty sixty", 3).has("FORTY + TEN + TEN = SIXTY")
}

test "sums with no answer or several are discarded" {
  expect search(words.parse("two four").words, 2) == Harvest { tried: 1 }
  expect search(words.parse("aa bc").words, 2).puzzles
    .all(p => p.sum.in_letters() != "AA + AA = BC")
  expect search([], 3) == Harvest {}
}

// Tries every choice of two or three words, however short they are.
fn found_plainly(list: [Text]) -> List<Text> {
  var found = List<Text>()
  for total in list {
    shorter = list.filter(word => word.size <= total.size).sorted_by(word => -word.size)
    for i, first in shorter {
      for j, second in shorter[i..] {
        for third in shorter[i + j..] + [""] {
          sum = sum_of("{first} {second} {third} {total}")
          if solutions.find(sum) is :one(_) { found.push(sum.in_letters()) }
        }
      }
    }
  }

  found
}

type Entry = Int where 0 <= it <= 1200

test "no sum is overlooked or found twice" (entries: [Entry; 5]) {
  list = Set.of(entries.map(entry => disguised(entry))).keys()
  expect found_in(list.join(" "), 3).sorted() == found_plainly(list).sorted()
}

test "a sum may use all ten digits" {
  expect found_in("donald gerald robert quiz", 2).has("DONALD + GERALD = ROBERT")
}
