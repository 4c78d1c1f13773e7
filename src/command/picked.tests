// With --sums, the page has every pick and no other sum, or else there's no page and it says why.
import server/scenarios { CommandResult, read_file, run_command, write_file }
import ../parts { Part }
import ../picking
import ../sum_lines
import ../svg_page
import ../text_page
import ../words
import ./machine { answers_page, list_to_pick_from, refused, sums_page, with_files }

const january_picks = """
  # January
  3. BOOTS + COAT = TOAST  (medium, 1 trial)
  hat+thaw=north  # from the cover

  Ski + Ice = Skis
  THAW + HAT = NORTH
  ice + ski = skis

  """

test "the picked sums can be printed this month, and their answers the next" with scenarios {
  with_files([("words.txt", list_to_pick_from), ("picks.txt", january_picks)], () => {
    options = "words.txt --sums picks.txt --format text --title January"
    counted = "wordsums: 17 words, 3 sums picked (2 easy, 1 medium, 0 hard)\n"
    expect run_command("{options} --part sums") == CommandResult {
      stdout: sums_page("January", [
        "1. THAW + HAT = NORTH  (easy, no trials)",
        "2. SKI + ICE = SKIS  (easy, no trials)",
        "3. BOOTS + COAT = TOAST  (medium, 1 trial)",
      ]),
      stderr: counted,
    }

    expect run_command("{options} --part answers") == CommandResult {
      stdout: answers_page("January", [
        "1. THAW + HAT = NORTH is 9647 + 649 = 10296",
        "2. SKI + ICE = SKIS is 109 + 982 = 1091",
        "3. BOOTS + COAT = TOAST is 28830 + 9873 = 38703",
      ]),
      stderr: counted,
    }
  })
}

test "every part of a picked page has the same keys, in either format" with scenarios {
  all = picking.keys_for(sum_lines.parse(january_picks), words.parse(list_to_pick_from).words)
  with_files([("words.txt", list_to_pick_from), ("picks.txt", january_picks)], () => {
    part = each(Part.all, :sums, :key, :answers)
    options = "words.txt --sums picks.txt -t January --part {part.name}"
    expect run_command("{options} -f text").stdout == text_page.render("January", all, part)
    expect run_command("{options} -o page").exit_code == 0
    expect read_file("page") == svg_page.render("January", all, part)
  })
}

test "a pick may add more than two words, and its list may be standard input" with scenarios {
  picked = "ten + forty + ten = sixty\nsend + more = money\n"
  with_files([("picks.txt", picked)], () => {
    options = "--sums picks.txt --part answers --format text"
    expect run_command(options, input: "{list_to_pick_from}4th") == CommandResult {
      stdout: answers_page("Sums Spelled in Words", [
        "1. SEND + MORE = MONEY is 9567 + 1085 = 10652",
        "2. FORTY + TEN + TEN = SIXTY is 29786 + 850 + 850 = 31486",
      ]),
      stderr: """
        wordsums: left out "4th", which isn't all letters
        wordsums: 17 words, 2 sums picked (1 easy, 1 medium, 0 hard)

        """,
    }
  })
}

test "one bad line stops the page, and an earlier page is kept" with scenarios {
  picked = "thaw + hat = north\nsnow + ice = frost\n"
  with_files([("words.txt", list_to_pick_from), ("picks.txt", picked)], () => {
    write_file("page", "December")
    out = each("", "-o page")
    expect run_command("words.txt --sums picks.txt --format text {out}") == CommandResult {
      exit_code: 2,
      stderr: """
        wordsums: line 2 has more than one solution: SNOW + ICE = FROST could be 9634 + 758 = 10392 or 9638 + 754 = 10392
        wordsums: no page was made, as the file of picks has 1 bad line

        """,
    }

    expect read_file("page") == "December"
  })
}

test "every bad line is reported by its number" with scenarios {
  picked = "coat + hat = boots\r\nthaw + hat = norht\r\n\r\nice + ski = skis\r\nsnow\r\n"
  with_files([("words.txt", list_to_pick_from), ("picks.txt", picked)], () => {
    expect run_command("words.txt --sums picks.txt --format text") == CommandResult {
      exit_code: 2,
      stderr: """
        wordsums: line 1 has no solution
        wordsums: line 2 has NORHT, which isn't in the list
        wordsums: line 5 isn't a sum
        wordsums: no page was made, as the file of picks has 3 bad lines

        """,
    }
  })
}

test "a file of picks that can't be read, or has no sum, is refused" with scenarios {
  picked = each("", "\n  # thaw + hat = north\n")
  with_files([("words.txt", list_to_pick_from), ("picks.txt", picked)], () => {
    expect run_command("words.txt --sums picks.txt") == refused("the file of picks has no sum")
    expect run_command("words.txt --sums x") == refused("\"x\": no such file or folder")
    write_file("latin", concat(["thaw + hat = north # ", [u8(0xe9)]]))
    expect run_command("words.txt --sums latin") == refused("the file of picks isn't UTF-8 text")
  })
}
