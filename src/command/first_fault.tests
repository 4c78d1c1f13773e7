// Which fault is reported when a run has several.
import server/scenarios { CommandResult, run_command }
import ./machine { four_sum_list, refused, with_files }

test "a second --sums comes before an option of the search, and both before any file"
    with scenarios {
  with_files([("words.txt", four_sum_list), ("picks.txt", "thaw + hat = north\n")], () => {
    command = "words.txt --used no-used.txt --count 3 --sums picks.txt"
    expect run_command("{command} --sums=picks.txt") == refused("--sums can be given only once")
    expect run_command(command) == refused("--sums can't be used with --count")
  })
}

test "a bad used line comes before anything about the picks or the list" with scenarios {
  files = [("words.txt", four_sum_list), ("used.txt", "January\nice + ski = skis\n")]
  with_files(files, () => {
    others = each("no-list.txt --sums no-picks.txt", "words.txt --out words.txt")
    expect run_command("{others} --used used.txt") == CommandResult {
      exit_code: 2,
      stderr: """
        wordsums: line 1 isn't a sum
        wordsums: no page was made, as the file of used sums has 1 bad line

        """,
    }
  })
}

test "a used file that can't be read ends the run after the bad lines before it" with scenarios {
  with_files([("first", "January\n"), ("last", "March\n")], () => {
    expect run_command("--used first --used x --used last") == CommandResult {
      exit_code: 2,
      stderr: """
        wordsums: first: line 1 isn't a sum
        wordsums: "x": no such file or folder

        """,
    }
  })
}

test "the picks are read before the list, and judged after it" with scenarios {
  with_files([("empty", ""), ("bad", "oops\n")], () => {
    expect run_command("x --sums empty") == refused("the file of picks has no sum")
    expect run_command("x --sums bad") == refused("\"x\": no such file or folder")
  })
}
