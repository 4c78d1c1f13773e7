// Letters that look the same can't share a sum, count as one in a used sum, and are pointed out.
import server/scenarios { CommandResult, run_command, write_file }
import ../notation
import ../selection { Request, Selection }
import ../text_page
import ../words
import ./machine { advice, answers_page, march_options, with_files }

test "a sum with both a Latin and a Cyrillic O isn't a puzzle" with scenarios {
  with_files([], () => {
    result = run_command("--format text", input: "chill log n\u{43e}rth\n")
    expect result.exit_code == 1 and result.stdout == "" and result.stderr.contains("yields")
  })
}

// The first word has a comma below its t, and the second has a cedilla.
test "a sum with both forms of a Romanian letter isn't a puzzle" with scenarios {
  with_files([], () => {
    result = run_command(march_options, input: "ra\u{21b}ă \u{163}ară\n")
    expect result.exit_code == 1 and result.stdout == "" and result.stderr.contains("yields")
  })
}

// The first word begins with a hiragana, and the others with a katakana.
test "a pick with both of the Japanese letters he is a bad line" with scenarios {
  picked = "\u{3078}や + \u{30d8}ア + \u{30d8}ア = \u{30d8}アー\n"
  with_files([("picks.txt", picked)], () => {
    list = "\u{3078}や \u{30d8}ア \u{30d8}アー\n"
    expect run_command("--sums picks.txt {march_options}", input: list) == CommandResult {
      exit_code: 2,
      stderr: """
        wordsums: line 1 has letters that look the same
        wordsums: no page was made, as the file of picks has 1 bad line

        """,
    }
  })
}

// Each has a list, one of its sums as it's retyped, and that sum as a page shows it.
table Retyped | list: Str               | line: Str                              | shown: Str {
  dots        | "BERE KIŞ SICAK"        | "bere + kış = sıcak"                   | "BERE + KIŞ = SICAK"
  commas      | "\u{163}ară fa\u{163}ă" | "\u{21b}ară + \u{21b}ară = fa\u{21b}ă" | "\u{162}ARĂ + \u{162}ARĂ = FA\u{162}Ă"
  cyrillic    | "send more money"       | "send + m\u{43e}re = money"            | "SEND + MORE = MONEY"
}

test "a used sum that's retyped in letters that look the same is still used" with scenarios {
  retyped = each(Retyped.all)
  with_files([("used.txt", retyped.line)], () => {
    expect run_command(march_options, input: retyped.list).stdout.contains(retyped.shown)
    searched = run_command("--used used.txt {march_options}", input: retyped.list)
    expect not searched.stdout.contains(retyped.shown)
    expect searched.stderr.contains(", 1 already used\n")

    write_file("picks.txt", retyped.shown)
    picked = run_command("--used used.txt --sums picks.txt", input: retyped.list)
    expect picked.exit_code == 2 and picked.stderr.starts_with("wordsums: line 1 is already used\n")
  })
}

test "a pick's words still have to be spelled as in the list" with scenarios {
  retyped = each(Retyped.all)
  with_files([("picks.txt", retyped.line)], () => {
    result = run_command("--sums picks.txt", input: retyped.list)
    expect result.exit_code == 2 and result.stderr.contains(", which isn't in the list\n")
  })
}

// The used sums have commas, and the list has cedillas.
test "the page keeps the list's spelling, whatever the used sums have" with scenarios {
  used = "kış + bere = sıcak\n\u{21b}ară + \u{21b}ară = fa\u{21b}ă\n"
  with_files([("used.txt", used)], () => {
    list = "BERE KIŞ SICAK \u{163}ară fa\u{163}ă\n"
    result = run_command("--used used.txt {march_options}", input: list)
    expect result.exit_code == 0 and result.stderr.ends_with(", 2 already used\n")
    expect result.stdout
      == answers_page("March", ["1. FA\u{162}Ă + FA\u{162}Ă = \u{162}ARĂ is 3970 + 3970 = 7940"])
  })
}

const same_looks = "wordsums: these letters look the same, so they can't share a sum:"

// The second word has a Cyrillic O.
test "a stray letter is pointed out when it loses a puzzle" with scenarios {
  with_files([], () => {
    expect run_command("", input: "send m\u{43e}re money") == CommandResult {
      exit_code: 1,
      stderr: """
        {same_looks} \u{41e} (U+041E) in M\u{41e}RE and O (U+004F) in MONEY
        wordsums: 3 words, 5 sums tried, 0 with exactly one solution (0 easy, 0 medium, 0 hard)
        wordsums: this list yields no puzzle. {advice}

        """,
    }

    expect run_command("", input: "ra\u{21b}ă \u{163}ară").stderr.starts_with(
      "{same_looks} \u{21a} (U+021A) in RA\u{21a}Ă and \u{162} (U+0162) in \u{162}ARĂ\n"
    )
  })
}

test "a stray letter changes no page, and isn't pointed out when sums are picked" with scenarios {
  picked = "thaw + hat = north\n"
  with_files([("picks.txt", picked)], () => {
    list = "thaw hat north m\u{43e}on\n"
    page = answers_page("March", ["1. THAW + HAT = NORTH is 9647 + 649 = 10296"])
    result = run_command(march_options, input: list)
    expect result.exit_code == 0 and result.stdout == page
    expect result.stderr.starts_with(
      "{same_looks} O (U+004F) in NORTH and \u{41e} (U+041E) in M\u{41e}ON\nwordsums: 4 words, "
    )

    expect run_command("--sums picks.txt {march_options}", input: list) == CommandResult {
      stdout: page,
      stderr: "wordsums: 4 words, 1 sum picked (1 easy, 0 medium, 0 hard)\n",
    }
  })
}

test "a letter in a comment, or in an entry that's left out, isn't pointed out" with scenarios {
  with_files([], () => {
    result = run_command("", input: "send more money m\u{43e}on's # m\u{43e}on")
    expect result.exit_code == 0 and not result.stderr.contains("look the same")
  })
}

// Letters with one `look` look the same. A dot or an accent makes another look.
table Drawn   | typed: Str  | shown: Str  | code: Str | look: Int {
  small_o     | "o"         | "O"         | "004F"    | 1
  capital_o   | "O"         | "O"         | "004F"    | 1
  greek_o     | "\u{3bf}"   | "\u{39f}"   | "039F"    | 1
  cyrillic_o  | "\u{43e}"   | "\u{41e}"   | "041E"    | 1
  styled_o    | "\u{1d40e}" | "\u{1d40e}" | "1D40E"   | 1
  comma_s     | "s\u{326}"  | "\u{218}"   | "0218"    | 2
  cedilla_s   | "\u{15f}"   | "\u{15e}"   | "015E"    | 2
  hiragana_be | "\u{3079}"  | "\u{3079}"  | "3079"    | 3
  katakana_be | "\u{30d9}"  | "\u{30d9}"  | "30D9"    | 3
  katakana_he | "\u{30d8}"  | "\u{30d8}"  | "30D8"    | 4
  plain_i     | "i"         | "I"         | "0049"    | 5
  dotted_i    | "İ"         | "İ"         | "0130"    | 6
  dotless_i   | "ı"         | "ı"         | "0131"    | 7
  accented_o  | "ó"         | "Ó"         | "00D3"    | 8
}

type DrawnWord = List<Drawn> where 1 <= it.size <= 4
type DrawnList = List<DrawnWord> where it.size <= 6

fn expected_warnings(list: DrawnList) -> List<Text> {
  var named = Map<Int, List<Text>>()
  for letter in list.flat_map(word => word) {
    first = list.first_where(word => word.any(other => other.shown == letter.shown))
    in_capitals = (first else panic("it's from the list")).map(other => other.shown).join("")
    named.get_or_insert(letter.look, [])
      .push_unique("{letter.shown} (U+{letter.code}) in {in_capitals}")
  }

  named.values()
    .filter(group => group.size > 1)
    .map(group => "{same_looks} {notation.listed(group, "and")}")
}

test "each group of look-alikes in any list gets one line, and nothing else changes" (
  list: DrawnList,
) with scenarios {
  typed = list.map(word => word.map(letter => letter.typed).join("")).join(" ")
  all = Selection(words.parse(typed).words, Request { most_addends: 2, grade: none, count: 6 }).keys
  with_files([], () => {
    result = run_command(march_options, input: typed)
    warnings = result.stderr.lines().filter(line => line.contains("look"))
    expect warnings.join("\n") == expected_warnings(list).join("\n")
    expect result.exit_code == Int(all.is_empty())
    expect result.stdout
      == if all.is_empty() { "" } else { text_page.render("March", all, :answers) }
  })
}
