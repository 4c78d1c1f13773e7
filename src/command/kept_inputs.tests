// The page is saved where --out says, unless that's an input. test/keeps_inputs.sh tries links and
// redirected streams on the built program.
import server/scenarios { CommandResult, read_file, run_command, write_file }
import ./machine {
  february_command, february_used, found_one, four_sum_list, january_used, list_to_pick_from,
  march_command, one_sum_list, refused, with_files,
}

test "the page can be saved, but not over the list" with scenarios {
  with_files([("list", one_sum_list)], () => {
    expect run_command("list -o page") == CommandResult { stderr: found_one }
    expect read_file("page") == run_command("list").stdout
    expect run_command("list -o list") == CommandResult {
      exit_code: 2,
      stderr: "wordsums: the page would overwrite the word list\n",
    }

    expect read_file("list") == "send\nmore\nmoney\n"
    expect run_command("list -o missing/page").exit_code == 3
  })
}

test "a page that can't be written isn't blamed on the list" with scenarios {
  with_files([("list", one_sum_list)], () => {
    write_file("locked/page", "")
    scenarios.main_host().edit_disk(disk => disk.denied.push("locked/page"))
    list = each("list", "")
    out = each("locked/page", "missing/page", "list/page", "locked", "x".repeat(300))
    result = run_command("{list} -o {out}", input: "send more money")
    expect result.exit_code == 3 and result.stderr.contains(out)
  })
}

test "a picked page isn't saved over the picks or the list" with scenarios {
  picked = "thaw + hat = north\n"
  with_files([("words.txt", list_to_pick_from), ("picks.txt", picked)], () => {
    expect run_command("words.txt --sums picks.txt --out picks.txt")
      == refused("the page would overwrite the file of picks")
    expect run_command("words.txt --sums picks.txt --out words.txt")
      == refused("the page would overwrite the word list")
    expect read_file("picks.txt") == "thaw + hat = north\n"
      and read_file("words.txt") == list_to_pick_from
  })
}

test "a file of used sums that can't be read, or would be overwritten, is refused" with scenarios {
  used = "ice + ski = skis\n"
  with_files([("words.txt", four_sum_list), ("used.txt", used)], () => {
    expect run_command("{february_command} --out used.txt")
      == refused("the page would overwrite the file of used sums")
    expect run_command("words.txt --used x --out x") == refused("\"x\": no such file or folder")
    expect read_file("x") is none
    write_file("latin", concat(["ice + ski = skis # ", [u8(0xe9)]]))
    expect run_command("words.txt --used latin")
      == refused("the file of used sums isn't UTF-8 text")
  })
}

test "the file of used sums is checked and kept when sums are picked, too" with scenarios {
  used = "oops\n"
  picked = "thaw + hat = north\n"
  with_files([("words.txt", four_sum_list), ("used.txt", used), ("picks.txt", picked)], () => {
    expect run_command("{february_command} --sums picks.txt --out used.txt")
      == refused("the page would overwrite the file of used sums")
    result = run_command("{february_command} --sums picks.txt")
    expect result.exit_code == 2 and result.stdout == ""
    expect result.stderr.contains("line 1 isn't a sum")
  })
}

test "any file of used sums that would be overwritten or can't be read is named" with scenarios {
  with_files([("words.txt", four_sum_list)], () => {
    write_file("january.txt", january_used)
    write_file("february.txt", february_used)
    name = each("january.txt", "february.txt")
    before = read_file(name)
    expect run_command("{march_command} --out {name}")
      == refused("the page would overwrite the file of used sums \"{name}\"")
    expect read_file(name) == before
    write_file(name, [u8(0xe9)])
    expect run_command(march_command)
      == refused("the file of used sums \"{name}\" isn't UTF-8 text")
  })
}
