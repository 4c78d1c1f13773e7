// Which options are accepted, and that each one reaches the page.
import server/scenarios { CommandResult, read_file, run_command, write_file }
import ../parts { Part }
import ../samples
import ../selection { Request, Selection }
import ../svg_page
import ../text_page
import ../words
import ./machine {
  answers_page, february_used, found_one, four_sum_list, january_used, list_to_pick_from,
  march_options, one_sum_list, refused, with_files,
}

test "the options reach a page of several sums, in either format" with scenarios {
  list = samples.ten_winter_words
  request = Request { most_addends: 3, grade: :medium, count: 4 }
  all = Selection(words.parse(list).words, request).keys
  expect all.size == 4
  with_files([], () => {
    options = "-a 3 -g medium -n 4 -t Winter"
    expect run_command(options, input: list).stdout == svg_page.render("Winter", all)
    expect run_command("{options} -f text", input: list).stdout == text_page.render("Winter", all)
  })
}

test "--part chooses what's made, in either format, and is the whole page by default"
    with scenarios {
  all = Selection(words.parse("send more money").words, Request {
    most_addends: 2,
    grade: none,
    count: 6,
  }).keys

  with_files([("list", one_sum_list)], () => {
    for part in [Part.all, :sums, :key, :answers] {
      options = "list -t Winter --part {part.name}"
      expect run_command(options)
        == CommandResult { stdout: svg_page.render("Winter", all, part), stderr: found_one }
      expect run_command("{options} -f text").stdout == text_page.render("Winter", all, part)
    }

    expect run_command("list --part all") == run_command("list")
    result = run_command("list --part solutions")
    expect result.exit_code == 2 and result.stdout == "" and result.stderr.contains("--part")
  })
}

test "a number out of range is refused" with scenarios {
  with_files([("list", one_sum_list)], () => {
    for option in ["-n 0", "-a 1", "-a 11"] { expect run_command("list {option}").exit_code == 2 }
  })
}

test "an option of the search is refused with picks, even at its default" with scenarios {
  picked = "thaw + hat = north\n"
  with_files([("words.txt", list_to_pick_from), ("picks.txt", picked)], () => {
    (options, named) = each(
      ("--count 6", "--count"),
      ("-g easy", "--grade"),
      ("--addends 2", "--addends"),
      ("-a 3 -n 1", "--count or --addends"),
    )

    expect run_command("words.txt --sums picks.txt {options}")
      == refused("--sums can't be used with {named}")
  })
}

test "a second --sums is refused, however it's written" with scenarios {
  files = [
    ("words.txt", four_sum_list),
    ("january.txt", january_used),
    ("february.txt", february_used),
  ]
  with_files(files, () => {
    first = each("--sums january.txt", "--sums=january.txt", "--sums february.txt")
    second = each("--sums february.txt", "--sums=february.txt")
    expect run_command("words.txt {first} {march_options} {second} {each("", "-o page")}")
      == refused("--sums can be given only once")
    expect read_file("page") is none
  })
}

test "any other option that's repeated has its last value" with scenarios {
  picked = "thaw + hat = north\n"
  with_files([("words.txt", list_to_pick_from), ("picks.txt", picked)], () => {
    write_file("--sums", list_to_pick_from)
    once = run_command("words.txt --sums picks.txt {march_options}")
    expect once.exit_code == 0
    expect run_command(
      "words.txt --sums picks.txt -f svg --part key --title=--sums {march_options}"
    ) == once
    expect run_command("--sums picks.txt {march_options} -- --sums") == once
  })
}

test "so do --format, --part and --title when the list is searched" with scenarios {
  with_files([], () => {
    options = "--format svg --part key --title March --format text --part answers --title April"
    expect run_command(options, input: "send שלג more money\n") == CommandResult {
      stdout: answers_page("April", ["1. SEND + MORE = MONEY is 9567 + 1085 = 10652"]),
      stderr: "wordsums: left out \"שלג\", which is written from right to left\n{found_one}",
    }
  })
}
