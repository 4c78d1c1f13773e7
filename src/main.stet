// The command: reads a word list, and prints or saves a page of the puzzles that it yields.
import cli
import io
import system
import ./parts { Part }
import ./puzzles { AddendCount, WordSum }
import ./ranking { Grade, PuzzleCount }
import ./selection { Request, Selection }
import ./svg_page
import ./text_page
import ./words
import ./keys

type Format = svg | text

// Finds sums such as SEND + MORE = MONEY in a word list, and makes a page of them with a worked
// key.
data Options {
  list: cli.File?,                        // the word list, or else standard input
  out: cli.File?,                         // save the page here, and don't print it
  format: Format = :svg,                  // what kind of page to make
  part: Part = :all,                      // which part of the page to make
  title: Text = "Sums Spelled in Words",  // the page's heading
  count: PuzzleCount = 6,                 // put up to N sums on the page
  grade: Grade?,                          // use only sums of this grade, and not a mix
  addends: AddendCount = 2,               // add up to N words in a sum
}

Options is cli.Cli {
  list as "WORDS",
  out as "-o --out",
  format as "-f --format",
  part as "--part",
  title as "-t --title",
  count as "-n --count",
  grade as "-g --grade",
  addends as "-a --addends"
}

type Failure = nothing_found(Text) | bad_input(Text) | write_failed(Text)

// The list's file may be named, or standard input may be redirected from it.
fn would_overwrite_list(options: Options) -> Bool {
  out = options.out else return false
  existing = io.stat(out.path()) catch e { fail Failure.write_failed("{e}") }
  target = existing else return false
  if options.list is some(list) {
    io.stat(list.path()) is some(source) and source.is_same_file(target)
  } else {
    Stdin.stat_file() is :ok(source) and source.is_same_file(target)
  }
}

fn read_list(options: Options) -> words.WordList {
  contents = {
    if would_overwrite_list(options) {
      fail Failure.bad_input("the page would overwrite the word list")
    }

    io.reader_or_stdin(options.list?.path()).read_all()
  } catch io.Error(e) {
    fail Failure.bad_input("{e}")
  }

  words.parse(contents.utf8() else fail Failure.bad_input("the word list isn't UTF-8 text"))
}

fn summary(word_count: Int, selected: Selection) -> Text {
  all = selected.found
  grades =
    Grade.all.map(grade => "{all.count(each => each.grade() == grade).with_commas()} {grade.name}")
  tried = "{word_count.with_noun("word", "words")}, {selected.tried.with_noun("sum", "sums")} tried"
  "{tried}, {all.size.with_commas()} with exactly one solution ({grades.join(", ")})"
}

fn Options.request(self) -> Request {
  Request { most_addends: @addends, grade: @grade, count: @count }
}

// These are all the keys that were selected for this list and these options, and there are some.
spec fn is_selected(all: [keys.Key], options: Options) -> Bool {
  all.size > 0 and any read_list returned list {
    any Selection.new returned selected {
      selected.list == list.words and selected.request == options.request() and selected.keys == all
    }
  }
}

fn run(options: Options) {
  claim before svg_page.render(_, all, _) { is_selected(all, options) }
  claim before text_page.render(_, all, _) { is_selected(all, options) }

  // If it says that the list yields no puzzle, that's true, and it makes no page.
  claim if fails :nothing_found(_) { io.save_or_print never called }
  claim if fails :nothing_found(_) and options.grade is none {
    any read_list returned list {
      every sum: WordSum { not sum.is_good_for(list.words, options.addends) }
    }
  }

  list = read_list(options)
  for entry, flaw in list.left_out { tell("left out \"{entry}\", which {flaw.description}") }

  selected = Selection(list.words, options.request())
  tell(summary(list.words.size, selected))
  if selected.keys.is_empty() {
    kind = options.grade.map(grade => "{grade.name} puzzle") else "puzzle"
    fail Failure.nothing_found(
      "this list yields no {kind}. More words or a larger --addends may help"
    )
  }

  page = match options.format {
    :svg => svg_page.render(options.title, selected.keys, options.part)
    :text => text_page.render(options.title, selected.keys, options.part)
  }

  io.save_or_print(options.out?.path(), add => add(page)) catch e {
    fail Failure.write_failed("{e}")
  }
}

fn tell(message: Str) { Log.line("wordsums: {system.unquoted_line(message)}") }

fn main() -> u8 {
  options = cli.read<Options>("wordsums") catch e { return cli.report(e) }
  run(options) catch failure {
    (exit_code, message) = match failure {
      :nothing_found(why) => (u8(1), why)
      :bad_input(why) => (u8(2), why)
      :write_failed(why) => (u8(3), why)
    }

    tell(message)
    return exit_code
  }

  0
}
