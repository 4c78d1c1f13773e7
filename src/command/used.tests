// With --used, a sum that's in one of the files is never on the page, and no other is passed over.
import server/scenarios { CommandResult, read_file, run_command, write_file }
import ../parts { Part }
import ./machine {
  advice, answers_page, february_command, february_used, found_four, four_sum_list, january_used,
  march_command, march_options, sums_page, with_files,
}

test "a used sum is passed over, and its words can be in other sums" with scenarios {
  used = "1. ICE + SKI = SKIS  (easy, no trials)\n"
  with_files([("words.txt", four_sum_list), ("used.txt", used)], () => {
    expect run_command("{february_command} --part sums") == CommandResult {
      stdout: sums_page("February", [
        "1. THAW + HAT = NORTH  (easy, no trials)",
        "2. SKIS + SKI = TOAST  (easy, no trials)",
        "3. BOOTS + COAT = TOAST  (medium, 1 trial)",
      ]),
      stderr: "{found_four}, 1 already used\n",
    }
  })
}

test "a used sum counts once, however often and in whatever order it's written" with scenarios {
  used = "# January\nhat+thaw=north  # the cover\n\nSki + Ice = Skis\nICE + SKI = SKIS\n"
  with_files([("words.txt", four_sum_list), ("used.txt", used)], () => {
    expect run_command("{february_command} --count 2 --part answers") == CommandResult {
      stdout: answers_page("February", [
        "1. SKIS + SKI = TOAST is 9629 + 962 = 10591",
        "2. BOOTS + COAT = TOAST is 28830 + 9873 = 38703",
      ]),
      stderr: "{found_four}, 2 already used\n",
    }
  })
}

test "a used sum is counted whatever its grade" with scenarios {
  used = "ski + ice = skis\ncoat + boots = toast\n"
  with_files([("words.txt", four_sum_list), ("used.txt", used)], () => {
    expect run_command("{february_command} --grade easy --count 1 --part answers")
      == CommandResult {
        stdout: answers_page("February", ["1. THAW + HAT = NORTH is 9647 + 649 = 10296"]),
        stderr: "{found_four}, 2 already used\n",
      }
  })
}

test "a used sum that wasn't found is neither reported nor counted" with scenarios {
  used = "send + more = money\nsnow + ice = frost\nice + skis = ski\n# thaw + hat = north\n"
  with_files([("words.txt", four_sum_list), ("used.txt", used)], () => {
    expect run_command("{february_command} --part sums") == CommandResult {
      stdout: sums_page("February", [
        "1. ICE + SKI = SKIS  (easy, no trials)",
        "2. THAW + HAT = NORTH  (easy, no trials)",
        "3. SKIS + SKI = TOAST  (easy, no trials)",
        "4. BOOTS + COAT = TOAST  (medium, 1 trial)",
      ]),
      stderr: "{found_four}, 0 already used\n",
    }
  })
}

test "a sum that adds a word more often than a used one is another sum" with scenarios {
  list = "forty ten sixty send more money\n"
  used = "ten + forty + ten = sixty\nmore + ten = forty\n"
  with_files([("words.txt", list), ("used.txt", used)], () => {
    result = run_command("{february_command} --addends 3 --part sums")
    expect result.exit_code == 0 and result.stderr.ends_with(", 1 already used\n")
    expect result.stdout == sums_page("February", [
      "1. SEND + MORE = MONEY  (easy, no trials)",
      "2. SIXTY + TEN + TEN = FORTY  (medium, 1 trial)",
      "3. MORE + TEN + TEN = FORTY  (medium, 3 trials)",
    ])
  })
}

test "a file of used sums may have no sum" with scenarios {
  used = each("", "\n  # ice + ski = skis\n")
  with_files([("words.txt", four_sum_list), ("used.txt", used)], () => {
    expect run_command("{february_command} --count 2 --part answers") == CommandResult {
      stdout: answers_page("February", [
        "1. ICE + SKI = SKIS is 982 + 109 = 1091",
        "2. BOOTS + COAT = TOAST is 28830 + 9873 = 38703",
      ]),
      stderr: "{found_four}, 0 already used\n",
    }
  })
}

test "every part, in either format, is as if the unused sums had been picked" with scenarios {
  used = "ski + ice = skis\nski + skis = toast\n"
  picked = "thaw + hat = north\nboots + coat = toast\n"
  with_files([("words.txt", four_sum_list), ("used.txt", used), ("picks.txt", picked)], () => {
    options =
      "words.txt --part {each(Part.all, :sums, :key, :answers).name} -f {each("svg", "text")}"
    expect run_command("{options} --used used.txt -o page").exit_code == 0
    expect read_file("page") == run_command("{options} --sums picks.txt").stdout
  })
}

test "if every sum is used there's no page, and the list isn't said to yield none" with scenarios {
  all = "ice + ski = skis\nthaw + hat = north\nskis + ski = toast\nboots + coat = toast\n"
  with_files([("words.txt", four_sum_list), ("used.txt", all)], () => {
    (option, message) = each(
      ("", "every puzzle that this list yields is already used"),
      ("-g medium", "every medium puzzle that this list yields is already used"),
      ("-g hard", "this list yields no hard puzzle"),
    )

    command = each("words.txt --used used.txt", "{february_command} -o page")
    expect run_command("{command} {option}") == CommandResult {
      exit_code: 1,
      stderr: "{found_four}, 4 already used\nwordsums: {message}. {advice}\n",
    }

    expect read_file("page") is none
  })
}

test "each used line that isn't a sum is reported, and an earlier page is kept" with scenarios {
  used = "# January\nice + ski = skis\nthaw + hat north\n\nFebruary\n"
  with_files([("words.txt", four_sum_list), ("used.txt", used)], () => {
    write_file("page", "January")
    expect run_command("{february_command} {each("", "-o page")}") == CommandResult {
      exit_code: 2,
      stderr: """
        wordsums: line 3 isn't a sum
        wordsums: line 5 isn't a sum
        wordsums: no page was made, as the file of used sums has 2 bad lines

        """,
    }

    expect read_file("page") == "January"
  })
}

test "a pick that's already used is a bad line, unless it has another fault" with scenarios {
  used = "ice + ski = skis\ncoat + hat = boots\n"
  picked = "thaw + hat = north\nSki + Ice = Skis\ncoat + hat = boots\n"
  with_files([("words.txt", four_sum_list), ("used.txt", used), ("picks.txt", picked)], () => {
    expect run_command("{february_command} --sums picks.txt") == CommandResult {
      exit_code: 2,
      stderr: """
        wordsums: line 2 is already used
        wordsums: line 3 has no solution
        wordsums: no page was made, as the file of picks has 2 bad lines

        """,
    }
  })
}

test "one used pick is enough to stop the page" with scenarios {
  used = "ice + ski = skis\n"
  picked = "thaw + hat = north\nSki + Ice = Skis\n"
  with_files([("words.txt", four_sum_list), ("used.txt", used), ("picks.txt", picked)], () => {
    expect run_command("words.txt --sums picks.txt --used used.txt") == CommandResult {
      exit_code: 2,
      stderr: """
        wordsums: line 2 is already used
        wordsums: no page was made, as the file of picks has 1 bad line

        """,
    }
  })
}

test "picks that aren't used make the page that they always did" with scenarios {
  used = "ice + ski = skis\n"
  picked = "thaw + hat = north\nskis + ski = toast\n"
  with_files([("words.txt", four_sum_list), ("used.txt", used), ("picks.txt", picked)], () => {
    result = run_command("words.txt --sums picks.txt --used used.txt")
    expect result.exit_code == 0 and result == run_command("words.txt --sums picks.txt")
  })
}

test "every file of used sums counts, and a sum that's in two counts once" with scenarios {
  files = [
    ("words.txt", four_sum_list),
    ("january.txt", january_used),
    ("february.txt", february_used),
  ]
  with_files(files, () => {
    expect run_command(march_command) == CommandResult {
      stdout: answers_page("March", ["1. SKIS + SKI = TOAST is 9629 + 962 = 10591"]),
      stderr: "{found_four}, 3 already used\n",
    }
  })
}

test "with several files of used sums, each bad line's report names its file" with scenarios {
  with_files([("words.txt", four_sum_list)], () => {
    write_file("february.txt", february_used)
    write_file("january.txt", "hat + thaw = north\ncoat + boots\n")
    expect run_command(march_command) == CommandResult {
      exit_code: 2,
      stderr: """
        wordsums: january.txt: line 2 isn't a sum
        wordsums: no page was made, as the files of used sums have 1 bad line

        """,
    }

    write_file("february.txt", "February\n\nice + ski\n")
    expect run_command(march_command) == CommandResult {
      exit_code: 2,
      stderr: """
        wordsums: january.txt: line 2 isn't a sum
        wordsums: february.txt: line 1 isn't a sum
        wordsums: february.txt: line 3 isn't a sum
        wordsums: no page was made, as the files of used sums have 3 bad lines

        """,
    }
  })
}

// The four sums of `four_sum_list`.
table Found | line: Str              | shown: Str {
  ice       | "ski + ice = skis"     | "ICE + SKI = SKIS"
  thaw      | "thaw + hat = north"   | "THAW + HAT = NORTH"
  skis      | "Skis+Ski=Toast"       | "SKIS + SKI = TOAST"
  boots     | "coat + boots = toast" | "BOOTS + COAT = TOAST"
}

table Ending | typed: Str {
  bare       | ""
  line       | "\n"
  comment    | "\n# that's all"
}

type Month = List<Found> where it.size <= 3
type Months = List<(Month, Ending)> where 1 <= it.size <= 5

test "a sum is passed over just when some file has it, and every file is kept" (months: Months)
    with scenarios {
  with_files([("words.txt", four_sum_list)], () => {
    texts = months.map(((sums, end)) => sums.map(sum => sum.line).join("\n") + end.typed)
    var command = "words.txt {march_options}"
    for at, text in texts {
      write_file("month{at}", text)
      command.add(" --used month{at}")
    }

    unused = Found.all.filter(sum => not months.any(((sums, _)) => sums.has(sum)))
    result = run_command(command)
    expect Found.all.filter(sum => result.stdout.contains(sum.shown)) == unused
    expect result.stderr.contains(", {4 - unused.size} already used\n")
    for at, text in texts {
      expect run_command("{command} --out month{at}").exit_code == 2
      expect read_file("month{at}") == text
    }
  })
}
