// The puzzles and their keys as plain text.
import ./keys { Key }
import ./parts { Part }
import ./wording

pub fn render(title: Str, all: [Key], part: Part = :all) -> Text {
  body = match part {
    :all => "{sums_part(all)}\n{key_part(all)}"
    :sums => sums_part(all)
    :key => key_part(all)
    :answers => answers_part(all)
  }

  "{title}\n\n{body}"
}

fn sums_part(all: [Key]) -> Text {
  var page = "{wording.instructions}\n\n"
  for at, key in all {
    page.add("{at + 1}. {key.puzzle.sum.in_letters()}  ({wording.difficulty(key)})\n")
  }

  page
}

fn key_part(all: [Key]) -> Text {
  var page = "Key\n\n{wording.legend}\n"
  for at, key in all {
    page.add("\n{answer_line(at + 1, key)}")
    for line in wording.lines(key) {
      page.add("{"   ".repeat(line.depth + 1)}{line.label}: {line.sentence()}\n")
    }
  }

  page
}

fn answers_part(all: [Key]) -> Text {
  var page = "Answers\n\n"
  for at, key in all { page.add(answer_line(at + 1, key)) }
  page
}

fn answer_line(number: Int, key: Key) -> Text {
  sum = key.puzzle.sum
  "{number}. {sum.in_letters()} is {sum.in_digits(key.puzzle.answer)}\n"
}
