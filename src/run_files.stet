// The files that a run reads and writes, and the rule that it never changes one that it reads.
// package.stet lets no other module use a file.
import cli
import io
import ./command_line { Options }
import ./messages { Failure, Naming }

// Only `Outputs.guard` makes one, and a file can't be read in any other way. So each is checked
// against standard error when it's made, and against the page when it's read.
pub type Input {
  pub readonly file: cli.File?,  // or else standard input
  pub readonly naming: Naming,
  outputs: Outputs,
}

pub type Inputs {
  pub readonly list: Input,
  pub readonly picks: Input?,
  pub readonly used: List<Input>,
}

// Where a run writes.
type Outputs {
  page: cli.File?,  // or else standard output
  stderr: io.Stat?,
}

// This has to be called before anything is said.
pub fn Inputs.new(options: Options) -> Inputs {
  // They're the files that the options name.
  claim if succeeds {
    identical(result.list.file, options.list)
      and identical(result.picks?.file, options.sums)
      and (result.picks is none) == (options.sums is none)
      and result.used.size == options.used.size
      and every at, file in options.used { identical(result.used[at].file, some(file)) }
  }

  outputs = Outputs { page: options.out, stderr: ordinary_file_at("/dev/stderr") }
  Inputs {
    list: outputs.guard(options.list, messages.list_naming),
    picks: options.sums.map(file => outputs.guard(file, messages.picks_naming)),
    used: options.used.map(file => {
      outputs.guard(file, messages.used_naming(file.text(), options.used.size))
    }),
  }
}

fn Outputs.guard(self, file: cli.File?, naming: Naming) -> Input {
  claim if succeeds { identical(result.file, file) }

  input = Input { file, naming, outputs: self }

  // An input that can't be looked at is reported when it's read.
  gets_messages = input.is_same_file(@stderr) catch _ { false }
  if gets_messages { fail Failure.stderr_is_input }
  input
}

pub fn Input.read(self) -> Text {
  contents = {
    if @is_same_file(@outputs.page_file()) {
      fail Failure.bad_input("the page would overwrite {@naming.file}")
    }

    io.reader_or_stdin(@file?.path()).read_all()
  } catch io.Error(e) {
    fail Failure.bad_input("{e}")
  }

  contents.into_text() else fail Failure.bad_input("{@naming.file} isn't UTF-8 text")
}

// Prints the page if there's no `out`.
pub fn save_page(out: Path?, page: Str) {
  io.save_or_print(out, add => add(page)) catch e { fail Failure.write_failed("{e}") }
}

// The input's file may be named, or else standard input may be redirected from it.
fn Input.is_same_file(self, output: io.Stat?) -> Bool {
  target = output else return false
  if @file is some(file) {
    io.stat(file.path()) is some(source) and source.is_same_file(target)
  } else {
    Stdin.stat_file() is :ok(source) and source.is_same_file(target)
  }
}

fn Outputs.page_file(self) -> io.Stat? {
  if @page is some(file) { anything_at(file.path()) } else { ordinary_file_at("/dev/stdout") }
}

// Returns whatever is at a path that will be written to, even if it's a device or a pipe.
fn anything_at(output: Path) -> io.Stat? {
  io.stat(output) catch e { fail Failure.write_failed("{e}") }
}

// Returns none for a terminal or a pipe, which a standard stream can share with an input unharmed.
fn ordinary_file_at(stream: Path) -> io.Stat? {
  found = try anything_at(stream)
  if found.kind is :file { found } else { none }
}
