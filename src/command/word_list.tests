// Where the list comes from, which of its entries are used, and what happens if it yields nothing.
import server/scenarios { CommandResult, read_file, run_command, write_file }
import ./machine { advice, found_one, march_options, one_sum_list, with_files }

test "the list comes from a file or from standard input" with scenarios {
  with_files([("list", one_sum_list)], () => {
    result = run_command("list")
    expect result.exit_code == 0 and result.stderr == found_one
    expect result.stdout.starts_with("<svg ")
    expect run_command("list -f text").stdout.contains("SEND + MORE = MONEY")
    expect run_command("", input: "Send, more, MONEY") == result
  })
}

test "a list that's typed at a terminal has its page printed there" with scenarios {
  with_files([], () => {
    result = run_command(march_options, input: "send more money\n", has_terminal: true)
    expect result.exit_code == 0 and result.stdout.contains("1. SEND + MORE = MONEY is ")
  })
}

test "a list that can't be read is refused" with scenarios {
  with_files([], () => {
    expect run_command("x")
      == CommandResult { exit_code: 2, stderr: "wordsums: \"x\": no such file or folder\n" }
    write_file("latin", [u8(0xe9)])
    expect run_command("latin")
      == CommandResult { exit_code: 2, stderr: "wordsums: the word list isn't UTF-8 text\n" }
  })
}

test "a word that can't be drawn as it's spelled is reported, and makes no sum" with scenarios {
  with_files([], () => {
    list = each("אבגד הוזב הוגבח", "\u{fb01}re tree", "sen\u{3164} more money")
    result = run_command("", input: list)
    expect result.exit_code == 1 and result.stderr.starts_with("wordsums: left out ")
  })
}

test "a note beside a word makes no sum" with scenarios {
  with_files([], () => {
    result = run_command("--format text", input: "thaw hat  # not north, we had it last year\n")
    expect result == CommandResult {
      exit_code: 1,
      stderr: """
        wordsums: 2 words, 1 sum tried, 0 with exactly one solution (0 easy, 0 medium, 0 hard)
        wordsums: this list yields no puzzle. {advice}

        """,
    }
  })
}

test "the words before a note are used, and so are those on the next line" with scenarios {
  with_files([], () => {
    (noted, bare, sum) = each(
      (
        "# Winter\nthaw hat  # not last, we had it before\nnorth\t#cold\n",
        "thaw hat north",
        "THAW + HAT = NORTH is 9647 + 649 = 10296",
      ),
      (
        "ice,#thaw hat north\r\nski ## send, more, money\r\nskis # no line end",
        "ice ski skis",
        "ICE + SKI = SKIS is 982 + 109 = 1091",
      ),
    )

    write_file("noted", noted)
    result = run_command("noted --format text")
    expect result == run_command("--format text", input: bare) and result.stdout.contains(sum)
  })
}

test "a # inside an entry or at its end begins no comment" with scenarios {
  with_files([("list", one_sum_list)], () => {
    expect run_command("--format text", input: "send no#1 more C# money\n") == CommandResult {
      stdout: run_command("list --format text").stdout,
      stderr: """
        wordsums: left out "no#1", which isn't all letters
        wordsums: left out "C#", which isn't all letters
        {found_one}
        """,
    }

    result = run_command("--format text", input: "ice ski skis#2\n")
    expect result.exit_code == 1 and result.stdout == "" and result.stderr.contains("skis#2")
  })
}

test "a list that yields nothing makes no page, and no spelling is bent to help it" with scenarios {
  with_files([], () => {
    expect run_command("-o page", input: "send more mon-ey") == CommandResult {
      exit_code: 1,
      stderr: """
        wordsums: left out "mon-ey", which isn't all letters
        wordsums: 2 words, 2 sums tried, 0 with exactly one solution (0 easy, 0 medium, 0 hard)
        wordsums: this list yields no puzzle. {advice}

        """,
    }

    expect read_file("page") is none
    expect run_command("", input: "").exit_code == 1
  })
}

test "no other grade stands in for the one that was asked for" with scenarios {
  with_files([("list", one_sum_list)], () => {
    expect run_command("list --grade easy") == run_command("list")
    expect run_command("list --grade hard") == CommandResult {
      exit_code: 1,
      stderr: "{found_one}wordsums: this list yields no hard puzzle. {advice}\n",
    }
  })
}
