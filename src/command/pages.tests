// What a searched page has on it, and that it all fits.
import server/scenarios { CommandResult, read_file, run_command }
import ../measures
import ./machine { found_one, with_files }

test "the key can be printed by itself" with scenarios {
  with_files([], () => {
    expect run_command("--part key --format text", input: "send more money\n") == CommandResult {
      stdout: """
        Sums Spelled in Words

        Key

        Columns are numbered from the right, and c₂ is the carry into column 2. Once a letter is known, its digit is crossed off for all the others.

        1. SEND + MORE = MONEY is 9567 + 1085 = 10652
           Start: A carry is 0 or 1. No word begins with 0, so S and M can't be 0.
           Column 5: c₅ = M, where M is 1–9. So M = 1 and c₅ = 1.
           Column 4: S + M + c₄ = O + 10, where M = 1. So O = 0.
           Column 3: E + O + c₃ = N + 10×c₄, where O = 0. So c₃ = 1 and c₄ = 0.
           Column 4: S + M = O + 10, where M = 1 and O = 0. So S = 9.
           Column 2: N + R + c₂ = E + 10, where N is 2–8, R is 2–8 and E is 2–8. So E is 2–6.
           Cols 3 + 2: O + R + c₂ = 9, where O = 0 and R is 2–8. So R = 8 and c₂ = 1.
           Column 1: D + E = Y + 10, where D is 2–7, E is 2–6 and Y is 2–7. So D = 7 and E is 5 or 6.
           Column 3: E + O + 1 = N, where O = 0, E is 5 or 6 and N is 2–6. So E = 5 and N = 6.
           Column 1: D + E = Y + 10, where D = 7 and E = 5. So Y = 2.

        """,
      stderr: found_one,
    }
  })
}

test "every line of a saved page's key ends within the page" with scenarios {
  with_files([], () => {
    result = run_command("--addends 3 --count 1 --out page.svg", input: "forty ten sixty\n")
    expect result.exit_code == 0 and result.stdout == ""
    measures.expect_all_whole(read_file("page.svg") else panic("the page was saved"))
  })
}

test "the whole of a long title is within the saved page" with scenarios {
  with_files([], () => {
    title = "The Little Snoring Parish Newsletter: Winter Sums for All the Family"
    result = run_command("--title '{title}' --out page.svg", input: "send more money\n")
    expect result.exit_code == 0 and result.stdout == ""
    page = read_file("page.svg") else panic("the page was saved")
    measures.expect_all_whole(page)
    expect measures.spans(page)[0].text == title
  })
}

test "a whole page has the sums and then their key, with each trial set in" with scenarios {
  with_files([], () => {
    expect run_command("--format text --title Holly", input: "chill holly\n") == CommandResult {
      stdout: """
        Holly

        Each letter stands for a digit. Within a sum, different letters are different digits, and no word begins with zero. Every sum has exactly one solution.

        1. CHILL + CHILL = HOLLY  (medium, 1 trial)

        Key

        Columns are numbered from the right, and c₂ is the carry into column 2. Once a letter is known, its digit is crossed off for all the others.

        1. CHILL + CHILL = HOLLY is 25499 + 25499 = 50998
           Start: A carry is 0 or 1. No word begins with 0, so C and H can't be 0.
           Column 2: L + L + c₂ = L + 10×c₃. So L is 0 or 9.
           Column 1: L + L = Y + 10×c₂, where L is 0 or 9. So L = 9, Y = 8 and c₂ = 1.
           Column 3: I + I + c₃ = L + 10×c₄, where L = 9. So I = 4 and c₄ = 0.
           Trial: c₅ is 0 or 1. Suppose c₅ = 0.
              Column 5: C + C = H, where H is 1–3 or 5–7. So C is 1 or 3 and H is 2 or 6.
              Column 4: H + H = O, where H is 2 or 6 and O is 0–3 or 5–7. That's impossible.
           One left: All else for c₅ is ruled out, so c₅ = 1.
           Column 5: C + C + 1 = H, where C is 1–3 or 5–7. So H is 3, 5 or 7.
           Column 4: H + H = O + 10, where H is 3, 5 or 7 and O is 0–3 or 5–7. So H = 5 and O = 0.
           Column 5: C + C + 1 = H, where H = 5. So C = 2.

        """,
      stderr: "wordsums: 2 words, 2 sums tried, 1 with exactly one solution (0 easy, 1 medium, 0 hard)\n",
    }
  })
}

test "a long title's size is rounded to a tenth, and a long answer's isn't" with scenarios {
  (a, c) = ("A".repeat(60), "C".repeat(60))
  title = "The Little Snoring Parish Newsletter: Winter Sums"
  with_files([], () => {
    result = run_command("--part answers --title '{title}'", input: "{a} b b{c}\n".lower_ascii())
    expect result.exit_code == 0
    expect result.stdout == """
      <svg xmlns="http://www.w3.org/2000/svg" width="794" height="301"
        viewBox="0 0 794 301">
      <title>{title}</title>
      <rect width="100%" height="100%" fill="#ffffff"/>
      <text x="397" y="80" text-anchor="middle" fill="#22303c"
        font-family="Georgia, &#39;Liberation Serif&#39;, serif" font-size="23.3"
        font-weight="bold">{title}</text>
      <text x="397" y="138" text-anchor="middle" fill="#22303c"
        font-family="Georgia, &#39;Liberation Serif&#39;, serif" font-size="26"
        font-weight="bold">Answers</text>
      <text x="44" y="190" text-anchor="start" fill="#22303c"
        font-family="Helvetica, Arial, &#39;Liberation Sans&#39;, sans-serif" font-size="12.612442"
        font-weight="normal">1. {a} + B =</text>
      <text x="44" y="210" text-anchor="start" fill="#22303c"
        font-family="Helvetica, Arial, &#39;Liberation Sans&#39;, sans-serif" font-size="12.612442"
        font-weight="normal">B{c} is</text>
      <text x="44" y="230" text-anchor="start" fill="#22303c"
        font-family="Helvetica, Arial, &#39;Liberation Sans&#39;, sans-serif" font-size="12.612442"
        font-weight="normal"><tspan font-weight='bold'>{"9".repeat(60)} + 1 =</tspan></text>
      <text x="44" y="250" text-anchor="start" fill="#22303c"
        font-family="Helvetica, Arial, &#39;Liberation Sans&#39;, sans-serif" font-size="12.612442"
        font-weight="normal"><tspan font-weight='bold'>1{"0".repeat(60)}</tspan></text>
      </svg>

      """
  })
}
