// These tests run the real main on a simulated machine.
import server/scenarios { CommandResult, read_file, run_command, write_file }
import ./command/machine {
  advice, answers_page, february_command, february_used, found_four, four_sum_list, january_used,
  march_command, march_options, sums_page, with_files,
}

test "a sum with both a Latin and a Cyrillic O isn't a puzzle" with scenarios {
  with_files([], () => {
    result = run_command("--format text", input: "chill log n\u{43e}rth\n")
    expect result.exit_code == 1 and result.stdout == "" and result.stderr.contains("yields")
  })
}

test "a used sum is passed over, and its words can be in other sums" with scenarios {
  used = "1. ICE + SKI = SKIS  (easy, no trials)\n"
  with_files([("words.txt", four_sum_list), ("used.txt", used)], () => {
    expect run_command("{february_command} --part sums") == CommandResult {
      stdout: sums_page("February", [
        "1. THAW + HAT = NORTH  (easy, no trials)",
        "2. SKIS + SKI = TOAST  (easy, no trials)",
        "3. BOOTS + COAT = TOAST  (medium, 1 trial)",
      ]),
      stderr: "{found_four}, 1 already used\n",
    }
  })
}

test "a used sum counts once, however often and in whatever order it's written" with scenarios {
  used = "# January\nhat+thaw=north  # the cover\n\nSki + Ice = Skis\nICE + SKI = SKIS\n"
  with_files([("words.txt", four_sum_list), ("used.txt", used)], () => {
    expect run_command("{february_command} --count 2 --part answers") == CommandResult {
      stdout: answers_page("February", [
        "1. SKIS + SKI = TOAST is 9629 + 962 = 10591",
        "2. BOOTS + COAT = TOAST is 28830 + 9873 = 38703",
      ]),
      stderr: "{found_four}, 2 already used\n",
    }
  })
}

test "a used sum is counted whatever its grade" with scenarios {
  used = "ski + ice = skis\ncoat + boots = toast\n"
  with_files([("words.txt", four_sum_list), ("used.txt", used)], () => {
    expect run_command("{february_command} --grade easy --count 1 --part answers")
      == CommandResult {
        stdout: answers_page("February", ["1. THAW + HAT = NORTH is 9647 + 649 = 10296"]),
        stderr: "{found_four}, 2 already used\n",
      }
  })
}

test "a used sum that wasn't found is neither reported nor counted" with scenarios {
  used = "send + more = money\nsnow + ice = frost\nice + skis = ski\n# thaw + hat = north\n"
  with_files([("words.txt", four_sum_list), ("used.txt", used)], () => {
    expect run_command("{february_command} --part sums") == CommandResult {
      stdout: sums_page("February", [
        "1. ICE + SKI = SKIS  (easy, no trials)",
        "2. THAW + HAT = NORTH  (easy, no trials)",
        "3. SKIS + SKI = TOAST  (easy, no trials)",
        "4. BOOTS + COAT = TOAST  (medium, 1 trial)",
      ]),
      stderr: "{found_four}, 0 already used\n",
    }
  })
}

test "a sum that adds a word more often than a used one is another sum" with scenarios {
  list = "forty ten sixty send more money\n"
  used = "ten + forty + ten = sixty\nmore + ten = forty\n"
  with_files([("words.txt", list), ("used.txt", used)], () => {
    result = run_command("{february_command} --addends 3 --part sums")
    expect result.exit_code == 0 and result.stderr.ends_with(", 1 already used\n")
    expect result.stdout == sums_page("February", [
      "1. SEND + MORE = MONEY  (easy, no trials)",
      "2. SIXTY + TEN + TEN = FORTY  (medium, 1 trial)",
      "3. MORE + TEN + TEN = FORTY  (medium, 3 trials)",
    ])
  })
}

test "a file of used sums may have no sum" with scenarios {
  used = each("", "\n  # ice + ski = skis\n")
  with_files([("words.txt", four_sum_list), ("used.txt", used)], () => {
    expect run_command("{february_command} --count 2 --part answers") == CommandResult {
      stdout: answers_page("February", [
        "1. ICE + SKI = SKIS is 982 + 109 = 1091",
        "2. BOOTS + COAT = TOAST is 28830 + 9873 = 38703",
      ]),
      stderr: "{found_four}, 0 already used\n",
    }
  })
}

test "every part, in either format, is as if the unused sums had been picked" with scenarios {
  used = "ski + ice = skis\nski + skis = toast\n"
  picked = "thaw + hat = north\nboots + coat = toast\n"
  with_files([("words.txt", four_sum_list), ("used.txt", used), ("picks.txt", picked)], () => {
    options =
      "words.txt --part {each(Part.all, :sums, :key, :answers).name} -f {each("svg", "text")}"
    expect run_command("{options} --used used.txt -o page").exit_code == 0
    expect read_file("page") == run_command("{options} --sums picks.txt").stdout
  })
}

test "if every sum is used there's no page, and the list isn't said to yield none" with scenarios {
  all = "ice + ski = skis\nthaw + hat = north\nskis + ski = toast\nboots + coat = toast\n"
  with_files([("words.txt", four_sum_list), ("used.txt", all)], () => {
    (option, message) = each(
      ("", "every puzzle that this list yields is already used"),
      ("-g medium", "every medium puzzle that this list yields is already used"),
      ("-g hard", "this list yields no hard puzzle"),
    )

    expect run_command("{february_command} {option} -o page") == CommandResult {
      exit_code: 1,
      stderr: "{found_four}, 4 already used\nwordsums: {message}. {advice}\n",
    }

    expect read_file("page") is none
  })
}

test "each used line that isn't a sum is reported, and an earlier page is kept" with scenarios {
  used = "# January\nice + ski = skis\nthaw + hat north\n\nFebruary\n"
  with_files([("words.txt", four_sum_list), ("used.txt", used)], () => {
    write_file("page", "January")
    expect run_command("{february_command} {each("", "-o page")}") == CommandResult {
      exit_code: 2,
      stderr: """
        wordsums: line 3 isn't a sum
        wordsums: line 5 isn't a sum
        wordsums: no page was made, as the file of used sums has 2 bad lines

        """,
    }

    expect read_file("page") == "January"
  })
}

test "a pick that's already used is a bad line, unless it has another fault" with scenarios {
  used = "ice + ski = skis\ncoat + hat = boots\n"
  picked = "thaw + hat = north\nSki + Ice = Skis\ncoat + hat = boots\n"
  with_files([("words.txt", four_sum_list), ("used.txt", used), ("picks.txt", picked)], () => {
    expect run_command("{february_command} --sums picks.txt") == CommandResult {
      exit_code: 2,
      stderr: """
        wordsums: line 2 is already used
        wordsums: line 3 has no solution
        wordsums: no page was made, as the file of picks has 2 bad lines

        """,
    }
  })
}

test "picks that aren't used make the page that they always did" with scenarios {
  used = "ice + ski = skis\n"
  picked = "thaw + hat = north\nskis + ski = toast\n"
  with_files([("words.txt", four_sum_list), ("used.txt", used), ("picks.txt", picked)], () => {
    result = run_command("words.txt --sums picks.txt --used used.txt")
    expect result.exit_code == 0 and result == run_command("words.txt --sums picks.txt")
  })
}

test "every file of used sums counts, and a sum that's in two counts once" with scenarios {
  files = [
    ("words.txt", four_sum_list),
    ("january.txt", january_used),
    ("february.txt", february_used),
  ]
  with_files(files, () => {
    expect run_command(march_command) == CommandResult {
      stdout: answers_page("March", ["1. SKIS + SKI = TOAST is 9629 + 962 = 10591"]),
      stderr: "{found_four}, 3 already used\n",
    }
  })
}

test "with several files of used sums, each bad line's report names its file" with scenarios {
  with_files([("words.txt", four_sum_list)], () => {
    write_file("february.txt", february_used)
    write_file("january.txt", "hat + thaw = north\ncoat + boots\n")
    expect run_command(march_command) == CommandResult {
      exit_code: 2,
      stderr: """
        wordsums: january.txt: line 2 isn't a sum
        wordsums: no page was made, as the files of used sums have 1 bad line

        """,
    }

    write_file("february.txt", "February\n\nice + ski\n")
    expect run_command(march_command) == CommandResult {
      exit_code: 2,
      stderr: """
        wordsums: january.txt: line 2 isn't a sum
        wordsums: february.txt: line 1 isn't a sum
        wordsums: february.txt: line 3 isn't a sum
        wordsums: no page was made, as the files of used sums have 3 bad lines

        """,
    }
  })
}

// The four sums of `four_sum_list`.
table Found | line: Str              | shown: Str {
  ice       | "ski + ice = skis"     | "ICE + SKI = SKIS"
  thaw      | "thaw + hat = north"   | "THAW + HAT = NORTH"
  skis      | "Skis+Ski=Toast"       | "SKIS + SKI = TOAST"
  boots     | "coat + boots = toast" | "BOOTS + COAT = TOAST"
}

table Ending | typed: Str {
  bare       | ""
  line       | "\n"
  comment    | "\n# that's all"
}

type Month = List<Found> where it.size <= 3
type Months = List<(Month, Ending)> where 1 <= it.size <= 5

test "a sum is passed over just when some file has it, and every file is kept" (months: Months)
    with scenarios {
  with_files([("words.txt", four_sum_list)], () => {
    texts = months.map(((sums, end)) => sums.map(sum => sum.line).join("\n") + end.typed)
    var command = "words.txt {march_options}"
    for at, text in texts {
      write_file("month{at}", text)
      command.add(" --used month{at}")
    }

    unused = Found.all.filter(sum => not months.any(((sums, _)) => sums.has(sum)))
    result = run_command(command)
    expect Found.all.filter(sum => result.stdout.contains(sum.shown)) == unused
    expect result.stderr.contains(", {4 - unused.size} already used\n")
    for at, text in texts {
      expect run_command("{command} --out month{at}").exit_code == 2
      expect read_file("month{at}") == text
    }
  })
}

// The first word has a comma below its t, and the second has a cedilla.
test "a sum with both forms of a Romanian letter isn't a puzzle" with scenarios {
  with_files([], () => {
    result = run_command(march_options, input: "ra\u{21b}ă \u{163}ară\n")
    expect result.exit_code == 1 and result.stdout == "" and result.stderr.contains("yields")
  })
}

// The first word begins with a hiragana, and the others with a katakana.
test "a pick with both of the Japanese letters he is a bad line" with scenarios {
  picked = "\u{3078}や + \u{30d8}ア + \u{30d8}ア = \u{30d8}アー\n"
  with_files([("picks.txt", picked)], () => {
    list = "\u{3078}や \u{30d8}ア \u{30d8}アー\n"
    expect run_command("--sums picks.txt {march_options}", input: list) == CommandResult {
      exit_code: 2,
      stderr: """
        wordsums: line 1 has letters that look the same
        wordsums: no page was made, as the file of picks has 1 bad line

        """,
    }
  })
}

// Each has a list, one of its sums as it's retyped, and that sum as a page shows it.
table Retyped | list: Str               | line: Str                              | shown: Str {
  dots        | "BERE KIŞ SICAK"        | "bere + kış = sıcak"                   | "BERE + KIŞ = SICAK"
  commas      | "\u{163}ară fa\u{163}ă" | "\u{21b}ară + \u{21b}ară = fa\u{21b}ă" | "\u{162}ARĂ + \u{162}ARĂ = FA\u{162}Ă"
  cyrillic    | "send more money"       | "send + m\u{43e}re = money"            | "SEND + MORE = MONEY"
}

test "a used sum that's retyped in letters that look the same is still used" with scenarios {
  retyped = each(Retyped.all)
  with_files([("used.txt", retyped.line)], () => {
    expect run_command(march_options, input: retyped.list).stdout.contains(retyped.shown)
    searched = run_command("--used used.txt {march_options}", input: retyped.list)
    expect not searched.stdout.contains(retyped.shown)
    expect searched.stderr.contains(", 1 already used\n")

    write_file("picks.txt", retyped.shown)
    picked = run_command("--used used.txt --sums picks.txt", input: retyped.list)
    expect picked.exit_code == 2 and picked.stderr.starts_with("wordsums: line 1 is already used\n")
  })
}

test "a pick's words still have to be spelled as in the list" with scenarios {
  retyped = each(Retyped.all)
  with_files([("picks.txt", retyped.line)], () => {
    result = run_command("--sums picks.txt", input: retyped.list)
    expect result.exit_code == 2 and result.stderr.contains(", which isn't in the list\n")
  })
}

// The used sums have commas, and the list has cedillas.
test "the page keeps the list's spelling, whatever the used sums have" with scenarios {
  used = "kış + bere = sıcak\n\u{21b}ară + \u{21b}ară = fa\u{21b}ă\n"
  with_files([("used.txt", used)], () => {
    list = "BERE KIŞ SICAK \u{163}ară fa\u{163}ă\n"
    result = run_command("--used used.txt {march_options}", input: list)
    expect result.exit_code == 0 and result.stderr.ends_with(", 2 already used\n")
    expect result.stdout
      == answers_page("March", ["1. FA\u{162}Ă + FA\u{162}Ă = \u{162}ARĂ is 3970 + 3970 = 7940"])
  })
}

const same_looks = "wordsums: these letters look the same, so they can't share a sum:"

// The second word has a Cyrillic O.
test "a stray letter is pointed out when it loses a puzzle" with scenarios {
  with_files([], () => {
    expect run_command("", input: "send m\u{43e}re money") == CommandResult {
      exit_code: 1,
      stderr: """
        {same_looks} \u{41e} (U+041E) in M\u{41e}RE and O (U+004F) in MONEY
        wordsums: 3 words, 5 sums tried, 0 with exactly one solution (0 easy, 0 medium, 0 hard)
        wordsums: this list yields no puzzle. {advice}

        """,
    }

    expect run_command("", input: "ra\u{21b}ă \u{163}ară").stderr.starts_with(
      "{same_looks} \u{21a} (U+021A) in RA\u{21a}Ă and \u{162} (U+0162) in \u{162}ARĂ\n"
    )
  })
}

test "a stray letter changes no page, and isn't pointed out when sums are picked" with scenarios {
  picked = "thaw + hat = north\n"
  with_files([("picks.txt", picked)], () => {
    list = "thaw hat north m\u{43e}on\n"
    page = answers_page("March", ["1. THAW + HAT = NORTH is 9647 + 649 = 10296"])
    result = run_command(march_options, input: list)
    expect result.exit_code == 0 and result.stdout == page
    expect result.stderr.starts_with(
      "{same_looks} O (U+004F) in NORTH and \u{41e} (U+041E) in M\u{41e}ON\nwordsums: 4 words, "
    )

    expect run_command("--sums picks.txt {march_options}", input: list) == CommandResult {
      stdout: page,
      stderr: "wordsums: 4 words, 1 sum picked (1 easy, 0 medium, 0 hard)\n",
    }
  })
}

test "a letter in a comment, or in an entry that's left out, isn't pointed out" with scenarios {
  with_files([], () => {
    result = run_command("", input: "send more money m\u{43e}on's # m\u{43e}on")
    expect result.exit_code == 0 and not result.stderr.contains("look the same")
  })
}

// Letters with one `look` look the same. A dot or an accent makes another look.
table Drawn   | typed: Str  | shown: Str  | code: Str | look: Int {
  small_o     | "o"         | "O"         | "004F"    | 1
  capital_o   | "O"         | "O"         | "004F"    | 1
  greek_o     | "\u{3bf}"   | "\u{39f}"   | "039F"    | 1
  cyrillic_o  | "\u{43e}"   | "\u{41e}"   | "041E"    | 1
  styled_o    | "\u{1d40e}" | "\u{1d40e}" | "1D40E"   | 1
  comma_s     | "s\u{326}"  | "\u{218}"   | "0218"    | 2
  cedilla_s   | "\u{15f}"   | "\u{15e}"   | "015E"    | 2
  hiragana_be | "\u{3079}"  | "\u{3079}"  | "3079"    | 3
  katakana_be | "\u{30d9}"  | "\u{30d9}"  | "30D9"    | 3
  katakana_he | "\u{30d8}"  | "\u{30d8}"  | "30D8"    | 4
  plain_i     | "i"         | "I"         | "0049"    | 5
  dotted_i    | "İ"         | "İ"         | "0130"    | 6
  dotless_i   | "ı"         | "ı"         | "0131"    | 7
  accented_o  | "ó"         | "Ó"         | "00D3"    | 8
}

type DrawnWord = List<Drawn> where 1 <= it.size <= 4
type DrawnList = List<DrawnWord> where it.size <= 6

fn expected_warnings(list: DrawnList) -> List<Text> {
  var named = Map<Int, List<Text>>()
  for letter in list.flat_map(word => word) {
    first = list.first_where(word => word.any(other => other.shown == letter.shown))
    in_capitals = (first else panic("it's from the list")).map(other => other.shown).join("")
    named.get_or_insert(letter.look, [])
      .push_unique("{letter.shown} (U+{letter.code}) in {in_capitals}")
  }

  named.values()
    .filter(group => group.size > 1)
    .map(group => "{same_looks} {notation.listed(group, "and")}")
}

test "each group of look-alikes in any list gets one line, and nothing else changes" (
  list: DrawnList,
) with scenarios {
  typed = list.map(word => word.map(letter => letter.typed).join("")).join(" ")
  all = Selection(words.parse(typed).words, Request { most_addends: 2, grade: none, count: 6 }).keys
  with_files([], () => {
    result = run_command(march_options, input: typed)
    warnings = result.stderr.lines().filter(line => line.contains("look"))
    expect warnings.join("\n") == expected_warnings(list).join("\n")
    expect result.exit_code == Int(all.is_empty())
    expect result.stdout
      == if all.is_empty() { "" } else { text_page.render("March", all, :answers) }
  })
}
