// The command: reads a word list, and prints or saves a page of the puzzles that it yields.
import cli
import io
import ./command_line { Options }
import ./keys
import ./messages { BadLines, Failure, Naming, tell }
import ./picking { BadLine }
import ./selection { Selection }
import ./sum_lines { SumLine }
import ./svg_page
import ./text_page
import ./used_sums { NotSums, UsedSums }
import ./word_sums { WordSum }
import ./words

// The input's file may be named, or else standard input may be redirected from it.
fn is_read_from(input: Path?, target: io.Stat) -> Bool {
  if input is some(path) {
    io.stat(path) is some(source) and source.is_same_file(target)
  } else {
    Stdin.stat_file() is :ok(source) and source.is_same_file(target)
  }
}

fn written_file(path: Path) -> io.Stat? {
  io.stat(path) catch e { fail Failure.write_failed("{e}") }
}

// Returns none for a terminal or a pipe, which can't be spoiled.
fn file_behind(stream: Path) -> io.Stat? {
  found = try written_file(stream)
  if found.kind is :file { found } else { none }
}

fn would_overwrite(input: Path?, options: Options) -> Bool {
  target = if options.out is some(out) {
    written_file(out.path())
  } else {
    file_behind("/dev/stdout")
  }

  target is some(file) and is_read_from(input, file)
}

fn would_tell_into_input(options: Options) -> Bool {
  target = file_behind("/dev/stderr") else return false
  var inputs = [options.list?.path()] + options.used.map(file => some(file.path()))
  if options.sums is some(file) { inputs.push(file.path()) }

  // An input that can't be looked at is reported when it's read.
  inputs.any(input => is_read_from(input, target) catch _ { false })
}

fn read_input(input: Path?, naming: Naming, options: Options) -> Text {
  contents = {
    if would_overwrite(input, options) {
      fail Failure.bad_input("the page would overwrite {naming.file}")
    }

    io.reader_or_stdin(input).read_all()
  } catch io.Error(e) {
    fail Failure.bad_input("{e}")
  }

  contents.into_text() else fail Failure.bad_input("{naming.file} isn't UTF-8 text")
}

fn read_list(options: Options) -> words.WordList {
  list = words.parse(read_input(options.list?.path(), messages.list_naming, options))
  for entry, flaw in list.left_out { tell("left out \"{entry}\", which {flaw.description}") }
  list
}

fn read_picks(path: Path, options: Options) -> List<SumLine> {
  all = sum_lines.parse(read_input(path, messages.picks_naming, options))
  if all.is_empty() { fail Failure.bad_input("the file of picks has no sum") }
  all
}

fn read_used_file(file: cli.File, naming: Naming, options: Options) -> List<SumLine> {
  claim if succeeds {
    any sum_lines.parse returned parsed { result == parsed }
  }

  sum_lines.parse(read_input(file.path(), naming, options))
}

spec fn is_included(file: cli.File, used: UsedSums) -> Bool {
  any read_used_file(named, _, _) returned lines {
    identical(named, file) and every line in lines { used.lines.has(line) }
  }
}

spec fn was_read(line: SumLine, options: Options) -> Bool {
  any read_used_file(named, _, _) returned lines {
    lines.has(line) and any file in options.used { identical(named, file) }
  }
}

fn read_used(options: Options) -> UsedSums {
  // It has every line of every file, and no other.
  claim if succeeds {
    every file in options.used { is_included(file, result) }
  }

  claim if succeeds {
    every line in result.lines { was_read(line, options) }
  }

  var used = UsedSums.empty(), bad = BadLines()
  for at, file in options.used {
    invariant if bad.count == 0 {
      every earlier in options.used[..at] { is_included(earlier, used) }
    }

    naming = messages.used_naming(file.text(), options.used.size)
    used.add(read_used_file(file, naming, options)) catch NotSums { line_numbers } {
      bad.report(naming, line_numbers.map(number => BadLine { number, fault: :not_a_sum }))
    }
  }

  if bad.count > 0 { fail Failure.bad_input(bad.summary()) }
  used
}

// These are all the keys that were selected for these files and options, and there are some.
spec fn is_selected(all: [keys.Key], options: Options) -> Bool {
  all.size > 0 and any read_list returned list {
    any read_used returned used {
      any Selection.new returned selected {
        selected.list == list.words
          and selected.used.lines == used.lines
          and selected.request == options.request()
          and selected.keys == all
      }
    }
  }
}

// These are the keys for the picks, the list and the used sums that were read, and there are some.
spec fn is_picked(all: [keys.Key]) -> Bool {
  all.size > 0 and any read_list returned list {
    any read_picks returned picked {
      any read_used returned used {
        any picking.keys_for(given, listed, avoided) returned worked {
          given == picked and listed == list.words and avoided.lines == used.lines and worked == all
        }
      }
    }
  }
}

spec fn has_no_good_sum(options: Options) -> Bool {
  any read_list returned list {
    every sum: WordSum {
      not sum.is_good_for(list.words, options.request().most_addends)
    }
  }
}

spec fn has_only_used_sums(options: Options) -> Bool {
  any read_list returned list {
    any read_used returned used {
      every sum: WordSum {
        if sum.is_good_for(list.words, options.request().most_addends) { used.lists_sum(sum) }
      }
    }
  }
}

spec fn has_no_used_sum(all: [keys.Key]) -> Bool {
  any read_used returned used {
    every key in all { not used.lists_puzzle(key.puzzle) }
  }
}

spec fn is_wanted(all: [keys.Key], options: Options) -> Bool {
  if options.sums is none { is_selected(all, options) } else { is_picked(all) }
}

fn searched_keys(options: Options) -> List<keys.Key> {
  claim if succeeds { is_selected(result, options) and has_no_used_sum(result) }
  claim if fails :nothing_found(_) and options.grade is none { has_no_good_sum(options) }
  claim if fails :all_used(_) and options.grade is none { has_only_used_sums(options) }

  used = read_used(options)
  list = read_list(options)
  messages.tell_look_alikes(list.words)
  request = options.request()
  selected = Selection(list.words, request, used)
  tell(
    messages.search_summary(list.words.size, selected, has_used_files: not options.used.is_empty())
  )
  if selected.keys.is_empty() {
    kind = options.grade.map(grade => "{grade.name} puzzle") else "puzzle"
    advice = "More words or a larger --addends may help"
    if selected.found.any(each => request.wants(each.grade())) {
      fail Failure.all_used("every {kind} that this list yields is already used. {advice}")
    }

    fail Failure.nothing_found("this list yields no {kind}. {advice}")
  }

  selected.keys
}

fn picked_keys(path: Path, options: Options) -> List<keys.Key> {
  claim if succeeds { is_picked(result) and has_no_used_sum(result) }
  claim never fails :nothing_found(_)
  claim never fails :all_used(_)

  used = read_used(options)
  picked = read_picks(path, options)
  list = read_list(options)
  all = picking.keys_for(picked, list.words, used) catch refusal {
    var bad = BadLines()
    bad.report(messages.picks_naming, refusal.bad_lines)
    fail Failure.bad_input(bad.summary())
  }

  tell(messages.picks_summary(list.words.size, all))
  all
}

fn run(options: Options) {
  claim before svg_page.render(_, all, _) { is_wanted(all, options) }
  claim before text_page.render(_, all, _) { is_wanted(all, options) }

  // Whether the sums were searched for or picked, none that's in a file of used sums is drawn.
  claim before svg_page.render(_, all, _) { has_no_used_sum(all) }
  claim before text_page.render(_, all, _) { has_no_used_sum(all) }

  // A bad pick, or any other input that's refused, makes no page.
  claim if fails :bad_input(_) { io.save_or_print never called }

  // If it says that the list yields no puzzle, that's true, and it makes no page.
  claim if fails :nothing_found(_) { io.save_or_print never called }
  claim if fails :nothing_found(_) and options.grade is none { has_no_good_sum(options) }

  // So it is if it says that every puzzle is used.
  claim if fails :all_used(_) { io.save_or_print never called }
  claim if fails :all_used(_) and options.grade is none { has_only_used_sums(options) }

  if options.clash() is some(why) { fail Failure.bad_input(why) }
  all = if options.sums is some(file) {
    picked_keys(file.path(), options)
  } else {
    searched_keys(options)
  }

  page = match options.format {
    :svg => svg_page.render(options.title, all, options.part)
    :text => text_page.render(options.title, all, options.part)
  }

  io.save_or_print(options.out?.path(), add => add(page)) catch e {
    fail Failure.write_failed("{e}")
  }
}

pub fn main() -> u8 {
  options = cli.read<Options>("wordsums") catch e { return cli.report(e) }
  {
    // Even saying why would change that file.
    if would_tell_into_input(options) { return 2 }
    run(options)
  } catch failure {
    (exit_code, message) = match failure {
      :nothing_found(why) | :all_used(why) => (u8(1), why)
      :bad_input(why) => (u8(2), why)
      :write_failed(why) => (u8(3), why)
    }

    tell(message)
    return exit_code
  }

  0
}
