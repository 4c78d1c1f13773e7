// The command's options, and which of them can be given together.
import cli
import ./notation
import ./parts { Part }
import ./puzzles { AddendCount }
import ./ranking { Grade, PuzzleCount }
import ./selection { Request }

pub type Format = svg | text

// Finds sums such as SEND + MORE = MONEY in a word list, and makes a page of them with a worked
// key.
pub data Options {
  list: cli.File?,  // the word list, or else standard input
  out: cli.File?,  // save the page here, and don't print it
  format: Format = :svg,  // what kind of page to make
  part: Part = :all,  // which part of the page to make
  title: Text = "Sums Spelled in Words",  // the page's heading
  sums: cli.File?,  // use the sums in this file, one on each line, and don't search
  used: List<cli.File>,  // keep the sums in this file off the page
  count: PuzzleCount?,  // put up to N sums on the page, 6 by default
  grade: Grade?,  // use only sums of this grade, and not a mix
  addends: AddendCount?,  // add up to N words in a sum, 2 by default
}

pub Options is cli.Cli {
  list as "WORDS",
  out as "-o --out",
  format as "-f --format",
  part as "--part",
  title as "-t --title",
  sums as "--sums",
  used as "--used",
  count as "-n --count",
  grade as "-g --grade",
  addends as "-a --addends"
}

pub fn Options.request(self) -> Request {
  Request { most_addends: @addends else 2, grade: @grade, count: @count else 6 }
}

// Says why these options can't be given together, if they can't.
pub fn Options.clash(self) -> Text? {
  if @sums is none { return none }
  if sums_option_count() > 1 { return "--sums can be given only once" }
  clashing = @search_options()
  if clashing.is_empty() { return none }
  "--sums can't be used with {notation.listed(clashing, "or")}"
}

// Those that were given, of the options that only a search has a use for.
fn Options.search_options(self) -> List<Text> {
  var given = List<Text>()
  if @count is not none { given.push("--count") }
  if @grade is not none { given.push("--grade") }
  if @addends is not none { given.push("--addends") }
  given
}

// cli keeps only the last of a repeated option, and if this one were a List, --help would say that
// it can be repeated. A value can't be mistaken for it, as cli makes that be joined to its name.
fn sums_option_count() -> Int {
  args = Env.args()
  options_end = args.find_where(arg => arg == "--") else args.size
  args[..options_end].count(arg => arg == "--sums" or arg.starts_with("--sums="))
}
