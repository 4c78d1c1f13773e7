// The command: reads a word list, and prints or saves a page of the puzzles that it yields.
import cli
import io
import ./command_line { Options }
import ./keys { Key }
import ./messages { BadLines, Failure, tell }
import ./picking
import ./reading { read_list, read_picks, read_used }
import ./run_claims {
  has_no_good_sum, has_no_used_sum, has_only_used_sums, is_picked, is_selected, is_wanted,
}
import ./run_files { Input, Inputs }
import ./selection { Selection }
import ./svg_page
import ./text_page

fn searched_keys(inputs: Inputs, options: Options) -> List<Key> {
  claim if succeeds { is_selected(result, options) and has_no_used_sum(result) }
  claim if fails :nothing_found(_) and options.grade is none { has_no_good_sum(options) }
  claim if fails :all_used(_) and options.grade is none { has_only_used_sums(options) }

  used = read_used(inputs)
  list = read_list(inputs)
  messages.tell_look_alikes(list.words)
  request = options.request()
  selected = Selection(list.words, request, used)
  has_used_files = not inputs.used.is_empty()
  tell(messages.search_summary(list.words.size, selected, has_used_files))
  if selected.keys.is_empty() {
    kind = options.grade.map(grade => "{grade.name} puzzle") else "puzzle"
    advice = "More words or a larger --addends may help"
    if selected.found.any(each => request.wants(each.grade())) {
      fail Failure.all_used("every {kind} that this list yields is already used. {advice}")
    }

    fail Failure.nothing_found("this list yields no {kind}. {advice}")
  }

  selected.keys
}

fn picked_keys(picks: Input, inputs: Inputs) -> List<Key> {
  claim if succeeds { is_picked(result) and has_no_used_sum(result) }
  claim never fails :nothing_found(_)
  claim never fails :all_used(_)

  used = read_used(inputs)
  picked = read_picks(picks)
  list = read_list(inputs)
  all = picking.keys_for(picked, list.words, used) catch refusal {
    var bad = BadLines()
    for line in refusal.bad_lines {
      bad.report(picks.naming, line.number, line.fault.description())
    }

    fail Failure.bad_input(bad.summary())
  }

  tell(messages.picks_summary(list.words.size, all))
  all
}

fn run(options: Options) {
  claim before svg_page.render(_, all, _) { is_wanted(all, options) }
  claim before text_page.render(_, all, _) { is_wanted(all, options) }

  // Whether the sums were searched for or picked, none that's in a file of used sums is drawn.
  claim before svg_page.render(_, all, _) { has_no_used_sum(all) }
  claim before text_page.render(_, all, _) { has_no_used_sum(all) }

  // A bad pick, or any other input that's refused, makes no page.
  claim if fails :bad_input(_) { io.save_or_print never called }

  // If it says that the list yields no puzzle, that's true, and it makes no page.
  claim if fails :nothing_found(_) { io.save_or_print never called }
  claim if fails :nothing_found(_) and options.grade is none { has_no_good_sum(options) }

  // So it is if it says that every puzzle is used.
  claim if fails :all_used(_) { io.save_or_print never called }
  claim if fails :all_used(_) and options.grade is none { has_only_used_sums(options) }

  // Nothing is said until it's known that standard error isn't an input.
  claim before tell(_) { Inputs.new returned _ }

  inputs = Inputs(options)
  if options.clash() is some(why) { fail Failure.bad_input(why) }
  all = if inputs.picks is some(picks) {
    picked_keys(picks, inputs)
  } else {
    searched_keys(inputs, options)
  }

  page = match options.format {
    :svg => svg_page.render(options.title, all, options.part)
    :text => text_page.render(options.title, all, options.part)
  }

  run_files.save_page(options.out?.path(), page)
}

pub fn main() -> u8 {
  options = cli.read<Options>("wordsums") catch e { return cli.report(e) }
  run(options) catch failure {
    (exit_code, message) = match failure {
      :nothing_found(why) | :all_used(why) => (u8(1), why)
      :bad_input(why) => (u8(2), why)
      :write_failed(why) => (u8(3), why)
      :stderr_is_input => return 2
    }

    tell(message)
    return exit_code
  }

  0
}
