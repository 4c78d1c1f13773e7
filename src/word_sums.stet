// A sum of words as it's written, and when two are the same sum: they have the same total, and the
// same addends in any order. For used sums, used_sums.stet also lets some letters count as one.
import ./ciphers { is_puzzle }
import ./words { Word }

// Any sum of words at all, true or not.
pub data WordSum { addends: List<Word>, total: Word }

// Whether these words make the same sum as this one.
pub spec fn WordSum.is_made_of(self, addends: [Word], total: Word) -> Bool {
  total == @total and is_permutation(addends, @addends)
}

pub spec fn is_in_order(sum: WordSum) -> Bool { sum.addends.sorted((a, b) => a < b) }

// It's the same for every order of the same addends, so it can be compared with == or put in a Set.
pub fn in_fixed_order(sum: WordSum) -> WordSum {
  claim sum.is_made_of(result.addends, result.total) and is_in_order(result)
  claim every other: WordSum {
    if sum.is_made_of(other.addends, other.total) and is_in_order(other) { other == result }
  }

  WordSum { ..sum, addends: sum.addends.sorted() }
}

// A word may be added more than once, as in FORTY + TEN + TEN.
pub spec fn is_choice(addends: [Word], list: [Word], most_addends: Int) -> Bool {
  2 <= addends.size <= most_addends and every word in addends { list.has(word) }
}

pub spec fn WordSum.is_good_for(self, list: [Word], most_addends: Int) -> Bool {
  list.has(@total) and is_choice(@addends, list, most_addends) and is_puzzle(@addends, @total)
}
