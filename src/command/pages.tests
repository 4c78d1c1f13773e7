// What a searched page has on it, and that it all fits.
import server/scenarios { CommandResult, read_file, run_command }
import ../measures
import ./machine { found_one, with_files }

test "the key can be printed by itself" with scenarios {
  with_files([], () => {
    expect run_command("--part key --format text", input: "send more money\n") == CommandResult {
      stdout: """
        Sums Spelled in Words

        Key

        Columns are numbered from the right, and c₂ is the carry into column 2. Once a letter is known, its digit is crossed off for all the others.

        1. SEND + MORE = MONEY is 9567 + 1085 = 10652
           Start: A carry is 0 or 1. No word begins with 0, so S and M can't be 0.
           Column 5: c₅ = M, where M is 1–9. So M = 1 and c₅ = 1.
           Column 4: S + M + c₄ = O + 10, where M = 1. So O = 0.
           Column 3: E + O + c₃ = N + 10×c₄, where O = 0. So c₃ = 1 and c₄ = 0.
           Column 4: S + M = O + 10, where M = 1 and O = 0. So S = 9.
           Column 2: N + R + c₂ = E + 10, where N is 2–8, R is 2–8 and E is 2–8. So E is 2–6.
           Cols 3 + 2: O + R + c₂ = 9, where O = 0 and R is 2–8. So R = 8 and c₂ = 1.
           Column 1: D + E = Y + 10, where D is 2–7, E is 2–6 and Y is 2–7. So D = 7 and E is 5 or 6.
           Column 3: E + O + 1 = N, where O = 0, E is 5 or 6 and N is 2–6. So E = 5 and N = 6.
           Column 1: D + E = Y + 10, where D = 7 and E = 5. So Y = 2.

        """,
      stderr: found_one,
    }
  })
}

test "every line of a saved page's key ends within the page" with scenarios {
  with_files([], () => {
    result = run_command("--addends 3 --count 1 --out page.svg", input: "forty ten sixty\n")
    expect result.exit_code == 0 and result.stdout == ""
    measures.expect_all_whole(read_file("page.svg") else panic("the page was saved"))
  })
}

test "the whole of a long title is within the saved page" with scenarios {
  with_files([], () => {
    title = "The Little Snoring Parish Newsletter: Winter Sums for All the Family"
    result = run_command("--title '{title}' --out page.svg", input: "send more money\n")
    expect result.exit_code == 0 and result.stdout == ""
    page = read_file("page.svg") else panic("the page was saved")
    measures.expect_all_whole(page)
    expect measures.spans(page)[0].text == title
  })
}
