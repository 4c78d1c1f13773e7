// Reads the word list, the picks and the used sums, and reports what's wrong with them.
import ./messages { BadLines, Failure, tell }
import ./run_files { Input, Inputs }
import ./sum_lines { SumLine }
import ./used_sums { NotSums, UsedSums }
import ./verdicts { Fault }
import ./words { WordList }

pub fn read_list(inputs: Inputs) -> WordList {
  list = words.parse(inputs.list.read())
  for entry, flaw in list.left_out { tell("left out \"{entry}\", which {flaw.description}") }
  list
}

pub fn read_picks(input: Input) -> List<SumLine> {
  all = sum_lines.parse(input.read())
  if all.is_empty() { fail Failure.bad_input("the file of picks has no sum") }
  all
}

fn read_used_file(input: Input) -> List<SumLine> {
  claim if succeeds {
    any sum_lines.parse returned parsed { result == parsed }
  }

  sum_lines.parse(input.read())
}

spec fn is_included(input: Input, used: UsedSums) -> Bool {
  any read_used_file(named) returned lines {
    identical(named, input) and every line in lines { used.lines.has(line) }
  }
}

spec fn was_read(line: SumLine, inputs: Inputs) -> Bool {
  any read_used_file(named) returned lines {
    lines.has(line) and any input in inputs.used { identical(named, input) }
  }
}

pub fn read_used(inputs: Inputs) -> UsedSums {
  // It has every line of every file, and no other.
  claim if succeeds {
    every input in inputs.used { is_included(input, result) }
  }

  claim if succeeds {
    every line in result.lines { was_read(line, inputs) }
  }

  claim never fails :nothing_found(_)
  claim never fails :all_used(_)

  var used = UsedSums.empty(), bad = BadLines()
  for at, input in inputs.used {
    invariant if bad.count == 0 {
      every earlier in inputs.used[..at] { is_included(earlier, used) }
    }

    used.add(read_used_file(input)) catch NotSums { line_numbers } {
      fault = Fault.not_a_sum.description()
      for number in line_numbers { bad.report(input.naming, number, fault) }
    }
  }

  if bad.count > 0 { fail Failure.bad_input(bad.summary()) }
  used
}
