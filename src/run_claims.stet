// The terms in which main.stet's claims tie a run's page, or its lack of one, to what it read.
import ./command_line { Options }
import ./keys { Key }
import ./picking
import ./reading { read_list, read_picks, read_used }
import ./selection { Selection }
import ./word_sums { WordSum }

// These are all the keys that were selected for these files and options, and there are some.
pub spec fn is_selected(all: [Key], options: Options) -> Bool {
  all.size > 0 and any read_list returned list {
    any read_used returned used {
      any Selection.new returned selected {
        selected.list == list.words
          and selected.used.lines == used.lines
          and selected.request == options.request()
          and selected.keys == all
      }
    }
  }
}

// These are the keys for the picks, the list and the used sums that were read, and there are some.
pub spec fn is_picked(all: [Key]) -> Bool {
  all.size > 0 and any read_list returned list {
    any read_picks returned picked {
      any read_used returned used {
        any picking.keys_for(given, listed, avoided) returned worked {
          given == picked and listed == list.words and avoided.lines == used.lines and worked == all
        }
      }
    }
  }
}

pub spec fn has_no_good_sum(options: Options) -> Bool {
  any read_list returned list {
    every sum: WordSum {
      not sum.is_good_for(list.words, options.request().most_addends)
    }
  }
}

pub spec fn has_only_used_sums(options: Options) -> Bool {
  any read_list returned list {
    any read_used returned used {
      every sum: WordSum {
        if sum.is_good_for(list.words, options.request().most_addends) { used.lists_sum(sum) }
      }
    }
  }
}

pub spec fn has_no_used_sum(all: [Key]) -> Bool {
  any read_used returned used {
    every key in all { not used.lists_puzzle(key.puzzle) }
  }
}

pub spec fn is_wanted(all: [Key], options: Options) -> Bool {
  if options.sums is none { is_selected(all, options) } else { is_picked(all) }
}
