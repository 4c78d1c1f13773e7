// The command: reads a word list, and prints or saves a page of the puzzles that it yields.
import cli
import io
import ./command_line { Options }
import ./keys
import ./messages { BadLines, Failure, tell }
import ./picking { BadLine }
import ./run_files { Input, Inputs }
import ./selection { Selection }
import ./sum_lines { SumLine }
import ./svg_page
import ./text_page
import ./used_sums { NotSums, UsedSums }
import ./word_sums { WordSum }
import ./words

fn read_list(inputs: Inputs) -> words.WordList {
  list = words.parse(inputs.list.read())
  for entry, flaw in list.left_out { tell("left out \"{entry}\", which {flaw.description}") }
  list
}

fn read_picks(input: Input) -> List<SumLine> {
  all = sum_lines.parse(input.read())
  if all.is_empty() { fail Failure.bad_input("the file of picks has no sum") }
  all
}

fn read_used_file(input: Input) -> List<SumLine> {
  claim if succeeds {
    any sum_lines.parse returned parsed { result == parsed }
  }

  sum_lines.parse(input.read())
}

spec fn is_included(input: Input, used: UsedSums) -> Bool {
  any read_used_file(named) returned lines {
    identical(named, input) and every line in lines { used.lines.has(line) }
  }
}

spec fn was_read(line: SumLine, inputs: Inputs) -> Bool {
  any read_used_file(named) returned lines {
    lines.has(line) and any input in inputs.used { identical(named, input) }
  }
}

fn read_used(inputs: Inputs) -> UsedSums {
  // It has every line of every file, and no other.
  claim if succeeds {
    every input in inputs.used { is_included(input, result) }
  }

  claim if succeeds {
    every line in result.lines { was_read(line, inputs) }
  }

  var used = UsedSums.empty(), bad = BadLines()
  for at, input in inputs.used {
    invariant if bad.count == 0 {
      every earlier in inputs.used[..at] { is_included(earlier, used) }
    }

    used.add(read_used_file(input)) catch NotSums { line_numbers } {
      bad.report(input.naming, line_numbers.map(number => BadLine { number, fault: :not_a_sum }))
    }
  }

  if bad.count > 0 { fail Failure.bad_input(bad.summary()) }
  used
}

// These are all the keys that were selected for these files and options, and there are some.
spec fn is_selected(all: [keys.Key], options: Options) -> Bool {
  all.size > 0 and any read_list returned list {
    any read_used returned used {
      any Selection.new returned selected {
        selected.list == list.words
          and selected.used.lines == used.lines
          and selected.request == options.request()
          and selected.keys == all
      }
    }
  }
}

// These are the keys for the picks, the list and the used sums that were read, and there are some.
spec fn is_picked(all: [keys.Key]) -> Bool {
  all.size > 0 and any read_list returned list {
    any read_picks returned picked {
      any read_used returned used {
        any picking.keys_for(given, listed, avoided) returned worked {
          given == picked and listed == list.words and avoided.lines == used.lines and worked == all
        }
      }
    }
  }
}

spec fn has_no_good_sum(options: Options) -> Bool {
  any read_list returned list {
    every sum: WordSum {
      not sum.is_good_for(list.words, options.request().most_addends)
    }
  }
}

spec fn has_only_used_sums(options: Options) -> Bool {
  any read_list returned list {
    any read_used returned used {
      every sum: WordSum {
        if sum.is_good_for(list.words, options.request().most_addends) { used.lists_sum(sum) }
      }
    }
  }
}

spec fn has_no_used_sum(all: [keys.Key]) -> Bool {
  any read_used returned used {
    every key in all { not used.lists_puzzle(key.puzzle) }
  }
}

spec fn is_wanted(all: [keys.Key], options: Options) -> Bool {
  if options.sums is none { is_selected(all, options) } else { is_picked(all) }
}

fn searched_keys(inputs: Inputs, options: Options) -> List<keys.Key> {
  claim if succeeds { is_selected(result, options) and has_no_used_sum(result) }
  claim if fails :nothing_found(_) and options.grade is none { has_no_good_sum(options) }
  claim if fails :all_used(_) and options.grade is none { has_only_used_sums(options) }

  used = read_used(inputs)
  list = read_list(inputs)
  messages.tell_look_alikes(list.words)
  request = options.request()
  selected = Selection(list.words, request, used)
  tell(
    messages.search_summary(list.words.size, selected, has_used_files: not options.used.is_empty())
  )
  if selected.keys.is_empty() {
    kind = options.grade.map(grade => "{grade.name} puzzle") else "puzzle"
    advice = "More words or a larger --addends may help"
    if selected.found.any(each => request.wants(each.grade())) {
      fail Failure.all_used("every {kind} that this list yields is already used. {advice}")
    }

    fail Failure.nothing_found("this list yields no {kind}. {advice}")
  }

  selected.keys
}

fn picked_keys(picks: Input, inputs: Inputs) -> List<keys.Key> {
  claim if succeeds { is_picked(result) and has_no_used_sum(result) }
  claim never fails :nothing_found(_)
  claim never fails :all_used(_)

  used = read_used(inputs)
  picked = read_picks(picks)
  list = read_list(inputs)
  all = picking.keys_for(picked, list.words, used) catch refusal {
    var bad = BadLines()
    bad.report(picks.naming, refusal.bad_lines)
    fail Failure.bad_input(bad.summary())
  }

  tell(messages.picks_summary(list.words.size, all))
  all
}

fn run(options: Options) {
  claim before svg_page.render(_, all, _) { is_wanted(all, options) }
  claim before text_page.render(_, all, _) { is_wanted(all, options) }

  // Whether the sums were searched for or picked, none that's in a file of used sums is drawn.
  claim before svg_page.render(_, all, _) { has_no_used_sum(all) }
  claim before text_page.render(_, all, _) { has_no_used_sum(all) }

  // A bad pick, or any other input that's refused, makes no page.
  claim if fails :bad_input(_) { io.save_or_print never called }

  // If it says that the list yields no puzzle, that's true, and it makes no page.
  claim if fails :nothing_found(_) { io.save_or_print never called }
  claim if fails :nothing_found(_) and options.grade is none { has_no_good_sum(options) }

  // So it is if it says that every puzzle is used.
  claim if fails :all_used(_) { io.save_or_print never called }
  claim if fails :all_used(_) and options.grade is none { has_only_used_sums(options) }

  // Nothing is said until it's known that standard error isn't an input.
  claim before tell(_) { Inputs.new returned _ }

  inputs = Inputs(options)
  if options.clash() is some(why) { fail Failure.bad_input(why) }
  all = if inputs.picks is some(picks) {
    picked_keys(picks, inputs)
  } else {
    searched_keys(inputs, options)
  }

  page = match options.format {
    :svg => svg_page.render(options.title, all, options.part)
    :text => text_page.render(options.title, all, options.part)
  }

  run_files.save_page(options.out?.path(), page)
}

pub fn main() -> u8 {
  options = cli.read<Options>("wordsums") catch e { return cli.report(e) }
  run(options) catch failure {
    (exit_code, message) = match failure {
      :nothing_found(why) | :all_used(why) => (u8(1), why)
      :bad_input(why) => (u8(2), why)
      :write_failed(why) => (u8(3), why)
      :stderr_is_input => return 2
    }

    tell(message)
    return exit_code
  }

  0
}
