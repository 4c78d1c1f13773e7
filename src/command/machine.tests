// The tests in this folder run the real main on a simulated machine. This is what they share.
import server/scenarios { CommandResult, read_file, write_file }
import ../main

// The machine starts with these files, and they have to be the same at the end.
pub fn with_files(files: [(Str, Str)], scene: fn()) {
  scenarios.run(main.main, autostart: false, () => {
    for (name, text) in files { write_file(name, text) }
    scene()
    for (name, text) in files { expect read_file(name) == text }
  })
}

pub const one_sum_list = "send\nmore\nmoney\n"

pub const found_one =
  "wordsums: 3 words, 5 sums tried, 1 with exactly one solution (1 easy, 0 medium, 0 hard)\n"

pub const four_sum_list = "thaw hat north ice ski skis boots coat toast\n"

pub const found_four =
  "wordsums: 9 words, 144 sums tried, 4 with exactly one solution (3 easy, 1 medium, 0 hard)"

pub const list_to_pick_from =
  "boots coat forty frost hat ice money more north send sixty ski skis snow ten thaw toast\n"

// January's file ends in a comment with no line end, and both have THAW + HAT = NORTH.
pub const january_used = "hat + thaw = north\ncoat + boots = toast\n# January"

pub const february_used =
  "1. ICE + SKI = SKIS  (easy, no trials)\n2. THAW + HAT = NORTH  (easy, no trials)\n"

pub const advice = "More words or a larger --addends may help"

pub const february_command = "words.txt --used used.txt --format text --title February"
pub const march_options = "--format text --part answers --title March"
pub const march_command = "words.txt --used january.txt --used february.txt {march_options}"

pub fn refused(message: Str) -> CommandResult {
  CommandResult { exit_code: 2, stderr: "wordsums: {message}\n" }
}

pub fn sums_page(title: Str, lines: [Text]) -> Text {
  """
    {title}

    Each letter stands for a digit. Within a sum, different letters are different digits, and no word begins with zero. Every sum has exactly one solution.

    {lines.join("\n")}

    """
}

pub fn answers_page(title: Str, lines: [Text]) -> Text {
  "{title}\n\nAnswers\n\n{lines.join("\n")}\n"
}
