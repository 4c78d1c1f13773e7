// The command: reads a word list, and prints or saves a page of the puzzles that it yields.
import cli
import io
import parallel
import system
import ./keys { Key }
import ./puzzles { AddendCount, Harvest }
import ./ranking { Grade, Graded, PuzzleCount }
import ./svg_page
import ./text_page
import ./words

type Format = svg | text

// Finds sums such as SEND + MORE = MONEY in a word list, and makes a page of them with a worked
// key.
data Options {
  list: cli.File?,                        // the word list, or else standard input
  out: cli.File?,                         // save the page here, and don't print it
  format: Format = :svg,                  // what kind of page to make
  title: Text = "Sums Spelled in Words",  // the page's heading
  count: PuzzleCount = 6,                 // put up to N sums on the page
  grade: Grade?,                          // use only sums of this grade, and not a mix
  addends: AddendCount = 2,               // add up to N words in a sum
}

Options is cli.Cli {
  list as "WORDS",
  out as "-o --out",
  format as "-f --format",
  title as "-t --title",
  count as "-n --count",
  grade as "-g --grade",
  addends as "-a --addends"
}

type Failure = nothing_found(Text) | bad_input(Text) | write_failed(Text)

fn read_list(options: Options) -> words.WordList {
  contents = {
    if options.list is some(list)
        and options.out is some(out)
        and io.is_same_file(list.path(), out.path()) {
      fail Failure.bad_input("the page would overwrite the word list")
    }

    io.reader_or_stdin(options.list?.path()).read_all()
  } catch io.Error(e) {
    fail Failure.bad_input("{e}")
  }

  words.parse(contents.utf8() else fail Failure.bad_input("the word list isn't UTF-8 text"))
}

fn summary(word_count: Int, harvest: Harvest, all: [Graded]) -> Text {
  grades =
    Grade.all.map(grade => "{all.count(each => each.grade() == grade).with_commas()} {grade.name}")
  tried = "{word_count.with_noun("word", "words")}, {harvest.tried.with_noun("sum", "sums")} tried"
  "{tried}, {all.size.with_commas()} with exactly one solution ({grades.join(", ")})"
}

fn run(options: Options) {
  list = read_list(options)
  for entry in list.left_out { tell("left out \"{entry}\", which isn't all letters") }

  harvest = puzzles.search(list.words, options.addends)
  all = ranking.grade_all(harvest.puzzles)
  tell(summary(list.words.size, harvest, all))

  wanted = Grade.all.filter(grade => options.grade is none or options.grade == grade)
  chosen = ranking.choose(all, wanted, options.count)
  if chosen.is_empty() {
    kind = options.grade.map(grade => "{grade.name} puzzle") else "puzzle"
    fail Failure.nothing_found(
      "this list yields no {kind}. More words or a larger --addends may help"
    )
  }

  worked = parallel.map(chosen, graded => Key(graded.puzzle))
  page = match options.format {
    :svg => svg_page.render(options.title, worked)
    :text => text_page.render(options.title, worked)
  }

  io.save_or_print(options.out?.path(), add => add(page)) catch e {
    fail Failure.write_failed("{e}")
  }
}

fn tell(message: Str) { Log.line("wordsums: {system.unquoted_line(message)}") }

fn main() -> u8 {
  options = cli.read<Options>("wordsums") catch e { return cli.report(e) }
  run(options) catch failure {
    (exit_code, message) = match failure {
      :nothing_found(why) => (u8(1), why)
      :bad_input(why) => (u8(2), why)
      :write_failed(why) => (u8(3), why)
    }

    tell(message)
    return exit_code
  }

  0
}
