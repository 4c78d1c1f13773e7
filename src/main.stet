// The command: reads a word list, and prints or saves the puzzles that it yields.
import cli
import io
import system
import ./puzzles { AddendCount }
import ./words

// Finds sums such as SEND + MORE = MONEY in a word list.
data Options {
  list: cli.File?,           // the word list, or else standard input
  addends: AddendCount = 2,  // add up to N words in a sum
}

Options is cli.Cli { list as "WORDS", addends as "-a --addends" }

type Failure = nothing_found(Text) | bad_input(Text) | write_failed(Text)

fn read_list(file: cli.File?) -> words.WordList {
  contents = io.reader_or_stdin(file?.path()).read_all() catch e { fail Failure.bad_input("{e}") }
  words.parse(contents.utf8() else fail Failure.bad_input("the word list isn't UTF-8 text"))
}

fn run(options: Options) {
  list = read_list(options.list)
  for entry in list.left_out { tell("left out \"{entry}\", which isn't all letters") }

  harvest = puzzles.search(list.words, options.addends)
  if harvest.puzzles.is_empty() {
    fail Failure.nothing_found("this list yields no sum with exactly one solution")
  }

  lines = harvest.puzzles.map(puzzle => "{puzzle.sum.in_letters()}\n").join("")
  io.with_stdout(add => add(lines)) catch e { fail Failure.write_failed("{e}") }
}

fn tell(message: Str) { Log.line("wordsums: {system.unquoted_line(message)}") }

fn main() -> u8 {
  options = cli.read<Options>("wordsums") catch e { return cli.report(e) }
  run(options) catch failure {
    (exit_code, message) = match failure {
      :nothing_found(why) => (u8(1), why)
      :bad_input(why) => (u8(2), why)
      :write_failed(why) => (u8(3), why)
    }

    tell(message)
    return exit_code
  }

  0
}
