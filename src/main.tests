// These tests run the real main on a simulated machine.
import server/scenarios { CommandResult, run_command, write_file }

fn with_tool(scene: fn()) {
  scenarios.run(main, autostart: false, files: [("list", "send\nmore\nmoney\n")], scene)
}

test "the list comes from a file or from standard input" with scenarios {
  with_tool(() => {
    expect run_command("list") == CommandResult { stdout: "SEND + MORE = MONEY\n" }
    expect run_command("", input: "Send, more, MONEY") == run_command("list")
  })
}

test "a list that yields nothing is reported, and no spelling is bent to help it" with scenarios {
  with_tool(() => {
    expect run_command("", input: "send more mon-ey") == CommandResult {
      exit_code: 1,
      stderr: """
        wordsums: left out "mon-ey", which isn't all letters
        wordsums: this list yields no sum with exactly one solution

        """,
    }
  })
}

test "a list that can't be read is refused" with scenarios {
  with_tool(() => {
    expect run_command("x")
      == CommandResult { exit_code: 2, stderr: "wordsums: \"x\": no such file or folder\n" }
    write_file("latin", [u8(0xe9)])
    expect run_command("latin")
      == CommandResult { exit_code: 2, stderr: "wordsums: the word list isn't UTF-8 text\n" }
  })
}
