import ./samples { puzzle_of }

test "a page has the sums, and then their keys" {
  expect render("Classics", [Key(puzzle_of("send more money"))]) == """
    Classics

    {wording.instructions}

    1. SEND + MORE = MONEY  (easy, no trials)

    Key

    {wording.legend}

    1. SEND + MORE = MONEY is 9567 + 1085 = 10652
       Start: A carry is 0 or 1. No word begins with 0, so S and M can't be 0.
       Column 5: c₅ = M, where M is 1–9. So M = 1 and c₅ = 1.
       Column 4: S + M + c₄ = O + 10, where M = 1. So O = 0.
       Column 3: E + O + c₃ = N + 10×c₄, where O = 0. So c₃ = 1 and c₄ = 0.
       Column 4: S + M = O + 10, where M = 1 and O = 0. So S = 9.
       Column 2: N + R + c₂ = E + 10, where N is 2–8, R is 2–8 and E is 2–8. So E is 2–6.
       Cols 3 + 2: O + R + c₂ = 9, where O = 0 and R is 2–8. So R = 8 and c₂ = 1.
       Column 1: D + E = Y + 10, where D is 2–7, E is 2–6 and Y is 2–7. So D = 7 and E is 5 or 6.
       Column 3: E + O + 1 = N, where O = 0, E is 5 or 6 and N is 2–6. So E = 5 and N = 6.
       Column 1: D + E = Y + 10, where D = 7 and E = 5. So Y = 2.

    """
}

test "a trial is set in, from its guess to its dead end" {
  expect render("", [Key(puzzle_of("chill chill holly"))]).contains("""
       Trial: c₅ is 0 or 1. Suppose c₅ = 0.
          Column 5: C + C = H, where H is 1–3 or 5–7. So C is 1 or 3 and H is 2 or 6.
          Column 4: H + H = O, where H is 2 or 6 and O is 0–3 or 5–7. That's impossible.
       One left: All else for c₅ is ruled out, so c₅ = 1.
    """)
}

test "the sums and the key are the two halves of the page, each under the title" {
  all = ["send more money", "chill chill holly"].map(text => Key(puzzle_of(text)))
  sums = render("Classics", all, :sums)
  expect sums == """
    Classics

    {wording.instructions}

    1. SEND + MORE = MONEY  (easy, no trials)
    2. CHILL + CHILL = HOLLY  (medium, 1 trial)

    """

  key = render("Classics", all, :key)
  expect key.starts_with("Classics\n\nKey\n\n")
  expect sums + key.trim_prefix("Classics\n") == render("Classics", all)
}

test "the answers have only each sum's number, words and digits" {
  all = ["ice ski skis", "forty ten ten sixty"].map(text => Key(puzzle_of(text)))
  expect render("Classics", all, :answers) == """
    Classics

    Answers

    1. ICE + SKI = SKIS is 982 + 109 = 1091
    2. FORTY + TEN + TEN = SIXTY is 29786 + 850 + 850 = 31486

    """
}
