// The puzzles and their keys as plain text.
import ./keys { Key }
import ./wording

pub fn render(title: Str, all: [Key]) -> Text {
  var page = "{title}\n\n{wording.instructions}\n\n"
  for at, key in all {
    page.add("{at + 1}. {key.puzzle.sum.in_letters()}  ({wording.difficulty(key)})\n")
  }

  page.add("\nKey\n\n{wording.legend}\n")
  for at, key in all {
    sum = key.puzzle.sum
    page.add("\n{at + 1}. {sum.in_letters()} is {sum.in_digits(key.puzzle.answer)}\n")
    for line in wording.lines(key) {
      page.add("{"   ".repeat(line.depth + 1)}{line.label}: {line.sentence()}\n")
    }
  }

  page
}
