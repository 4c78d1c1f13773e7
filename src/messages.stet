// What the command says on standard error.
import system
import ./keys { Key }
import ./looks
import ./notation
import ./ranking { Grade }
import ./selection { Selection }
import ./words { Word }

// Why a run ends without a page.
pub type Failure =
  | nothing_found(Text)
  | all_used(Text)
  | bad_input(Text)
  | write_failed(Text)
  | stderr_is_input  // It has no message, since even saying why would change that file.

pub fn tell(message: Str) { Log.line("wordsums: {system.unquoted_line(message)}") }

pub fn tell_look_alikes(list: [Word]) {
  for group in looks.look_alikes_in(list) {
    letters = notation.listed(group.map(sighting => sighting.description()), "and")
    tell("these letters look the same, so they can't share a sum: {letters}")
  }
}

pub fn search_summary(word_count: Int, selected: Selection, has_used_files: Bool) -> Text {
  grades = selected.found.map(each => each.grade())
  tried = "{word_count.with_noun("word", "words")}, {selected.tried.with_noun("sum", "sums")} tried"
  used = if has_used_files { ", {selected.used_count().with_commas()} already used" } else { "" }
  "{tried}, {grades.size.with_commas()} with exactly one solution ({tally(grades)}){used}"
}

pub fn picks_summary(word_count: Int, all: [Key]) -> Text {
  counts = "{word_count.with_noun("word", "words")}, {all.size.with_noun("sum", "sums")}"
  "{counts} picked ({tally(all.map(key => key.grade))})"
}

fn tally(all: [Grade]) -> Text {
  Grade.all.map(grade => "{all.count(each => each == grade).with_commas()} {grade.name}").join(", ")
}

// How messages speak of a file that's read.
pub data Naming {
  file: Text,
  line_prefix: Text,  // goes before "line N"
  blame: Text,        // goes before the count of bad lines
}

fn only_file(name: Str) -> Naming { Naming { file: name, line_prefix: "", blame: "{name} has" } }

pub const list_naming = only_file("the word list")
pub const picks_naming = only_file("the file of picks")

// A file of used sums is called by its path only if there are several.
pub fn used_naming(path: Str, file_count: Int) -> Naming {
  if file_count == 1 { return only_file("the file of used sums") }

  Naming {
    file: "the file of used sums \"{path}\"",
    line_prefix: "{path}: ",
    blame: "the files of used sums have",
  }
}

// Reports the bad lines of the picks, or of all the files of used sums, and counts them.
pub type BadLines { pub readonly count: Size, blame: Text }

pub fn BadLines.new() -> BadLines { BadLines { count: 0, blame: "" } }

pub fn BadLines.report(edit self, naming: Naming, number: Int, fault: Str) {
  claim @count == old @count + 1

  tell("{naming.line_prefix}line {number} {fault}")
  if @count == 0 { @blame = naming.blame }
  @count += 1
}

pub fn BadLines.summary(self) -> Text {
  "no page was made, as {@blame} {@count.with_noun("bad line", "bad lines")}"
}
