// Why the search comes to each good sum exactly once.
part of puzzles

spec fn is_longest_first(list: [Word]) -> Bool {
  every i in 0..list.size {
    every j in 0..i { list[j].size >= list[i].size and list[j] != list[i] }
  }
}

// The part of a draft that decides which sums it leads to.
spec data Plan { total: Word, most_addends: AddendCount, addends: List<Word> }

spec fn Draft.plan(self) -> Plan {
  Plan { total: @total, most_addends: @most_addends, addends: @addends }
}

spec fn Plan.adding(self, word: Word) -> Plan { Plan { ..self, addends: @addends + [word] } }

spec fn Plan.has_letters(self, letters: [Char]) -> Bool {
  all_differ(letters) and every letter in letters { sums.appears_in(letter, @addends, @total) }
}

// Whether `whole` is the addends so far and any number of candidates, in some order.
spec fn leads_to(addends: [Word], candidates: [Word], whole: [Word]) -> Bool {
  every word: Word {
    addends.count_of(word) == whole.count_of(word)
      or (addends.count_of(word) < whole.count_of(word) and candidates.has(word))
  }
}

// It's 1 if the sum is a good one that the plan leads to, and otherwise 0.
spec fn Plan.yields(self, candidates: [Word], sum: WordSum) -> Int {
  opaque
  Int(
    sum.total == @total
      and 2 <= sum.addends.size <= @most_addends
      and is_puzzle(sum.addends, sum.total)
      and leads_to(@addends, candidates, sum.addends)
  )
}

// The harvest has gained all that the candidates yield, except what the rest of them still will.
spec fn has_gained(
  before: Harvest,
  now: Harvest,
  plan: Plan,
  candidates: [Word],
  rest: [Word],
) -> Bool {
  every sum: WordSum {
    now.copies_of(sum) + plan.yields(rest, sum)
      == before.copies_of(sum) + plan.yields(candidates, sum)
  }
}

// How many copies of the sum the search for one total should find.
spec fn share(total: Word, list: [Word], most_addends: Int, sum: WordSum) -> Int {
  Int(
    sum.total == total
      and is_choice(sum.addends, list, most_addends)
      and is_puzzle(sum.addends, sum.total)
  )
}

// A sum has either one more of this candidate, or no more of it.
proof fn with_or_without(plan: Plan, candidates: [Word], at: Int) {
  require is_longest_first(candidates), 0 <= at < candidates.size
  claim every sum: WordSum {
    plan.yields(candidates[at..], sum)
      == plan.adding(candidates[at]).yields(candidates[at..], sum)
        + plan.yields(candidates[at + 1..], sum)
  }
}

proof fn no_room_for_more(addends: [Word], whole: [Word]) {
  require whole.size <= addends.size
  require every word: Word { addends.count_of(word) <= whole.count_of(word) }
  claim every word: Word { addends.count_of(word) == whole.count_of(word) }

  if addends.last() is some(last) {
    if whole.find_where(word => word == last) is some(at) {
      no_room_for_more(addends[..addends.size - 1], whole.without(at))
    }
  }
}

// One word isn't a sum yet, and a full draft can't grow.
proof fn as_it_stands(plan: Plan, candidates: [Word]) {
  claim every sum: WordSum {
    if plan.addends.size < 2 { plan.yields([], sum) == 0 }
  } by {
    permutation_size(plan.addends, sum.addends)
  }

  claim every sum: WordSum {
    if plan.addends.size == plan.most_addends {
      plan.yields(candidates, sum) == plan.yields([], sum)
    }
  } by {
    if plan.yields(candidates, sum) == 1 { no_room_for_more(plan.addends, sum.addends) }
  }
}

proof fn one_order_is_enough(plan: Plan) {
  require 2 <= plan.addends.size <= plan.most_addends
  claim every sum: WordSum {
    plan.yields([], sum) == Int(
      sum.total == plan.total
        and is_permutation(plan.addends, sum.addends)
        and is_puzzle(plan.addends, plan.total)
    )
  } by {
    if is_permutation(plan.addends, sum.addends) {
      ciphers.order_is_ignored(plan.addends, sum.addends, plan.total)
    }
  }
}

proof fn crowded_out(plan: Plan, candidates: [Word], letters: [Char]) {
  require plan.has_letters(letters), letters.size > 10
  claim every sum: WordSum { plan.yields(candidates, sum) == 0 } by {
    if leads_to(plan.addends, candidates, sum.addends) {
      ciphers.too_many_letters(sum.addends, plan.total, letters)
    }
  }
}

proof fn rest_are_too_short(plan: Plan, rest: [Word]) {
  require plan.addends.is_empty(), every word in rest { word.size < plan.total.size - 1 }
  claim every sum: WordSum { plan.yields(rest, sum) == 0 and plan.yields([], sum) == 0 } by {
    if plan.yields(rest, sum) == 1 { ciphers.too_short(sum.addends, plan.total) }
  }
}

proof fn nothing_is_filtered_out(plan: Plan, list: [Word], candidates: [Word]) {
  require plan.addends.is_empty()
  require candidates == list.filter(word => word.size <= plan.total.size and word != plan.total)
  claim every sum: WordSum { plan.yields([], sum) == 0 } by { as_it_stands(plan, candidates) }
  claim every sum: WordSum {
    plan.yields(candidates, sum) == share(plan.total, list, plan.most_addends, sum)
  } by {
    if share(plan.total, list, plan.most_addends, sum) == 1 {
      ciphers.no_addend_is_too_long(sum.addends, sum.total)
    }
  }
}

proof fn same_choices(addends: [Word], list: [Word], reordered: [Word], most_addends: Int) {
  require is_permutation(reordered, list)
  claim is_choice(addends, list, most_addends) == is_choice(addends, reordered, most_addends)
}

proof fn parts_add_up(
  parts: [Harvest],
  totals: [Word],
  list: [Word],
  most_addends: Int,
  sum: WordSum,
) {
  require all_differ(totals), parts.size == totals.size
  require every at, total in totals {
    parts[at].copies_of(sum) == share(total, list, most_addends, sum)
  }

  claim parts.flat_map(part => part.puzzles).count(puzzle => puzzle.poses(sum))
    == if totals.has(sum.total) { share(sum.total, list, most_addends, sum) } else { 0 }

  if parts.size > 0 {
    parts_add_up(parts[..parts.size - 1], totals[..parts.size - 1], list, most_addends, sum)
  }
}

proof fn only_good_sums(harvest: Harvest, list: [Word], most_addends: Int) {
  require every sum: WordSum {
    harvest.copies_of(sum) == Int(sum.is_good_for(list, most_addends))
  }

  claim every puzzle in harvest.puzzles {
    list.has(puzzle.sum.total_word()) and is_choice(puzzle.sum.addend_words(), list, most_addends)
  } by {
    spec own = WordSum { addends: puzzle.sum.addend_words(), total: puzzle.sum.total_word() }
    prove puzzle.poses(own) and harvest.copies_of(own) > 0
  }
}
