// The command line. This is the only module that touches files.
import cli
import file_details
import io
import runtime
import ./archive
import ./footprint
import ./lookup { TermNumber }
import ./report
import ./wire

// Packs tables of whole numbers by finding the recurrences behind them. Any file may be -, for
// standard input or output.
type Command =
  | pack(text: cli.FileOrDash, packed: cli.FileOrDash)    // pack a table, and print its rules
  | unpack(packed: cli.FileOrDash, text: cli.FileOrDash)  // get the table back
  | rules(packed: cli.FileOrDash)                         // print a packed table's rules
  | term(packed: cli.FileOrDash, n: TermNumber)           // print term N

Command is cli.Cli

// Something that's read or written. Through a link or a redirect, any two may be the same file.
type File = named(Path) | stdin | stdout | stderr

fn File.path(self) -> Path {
  match self {
    :named(path) => path
    :stdin => "/dev/stdin"
    :stdout => "/dev/stdout"
    :stderr => "/dev/stderr"
  }
}

fn source(input: cli.FileOrDash) -> File {
  if input.path() is some(path) { :named(path) } else { :stdin }
}

fn target(output: cli.FileOrDash) -> File {
  if output.path() is some(path) { :named(path) } else { :stdout }
}

fn Command.input(self) -> cli.FileOrDash {
  match self {
    :pack(text, _) => text
    :unpack(packed, _) | :rules(packed) | :term(packed, _) => packed
  }
}

// Returns all that the command writes to, apart from standard error.
fn Command.outputs(self) -> List<File> {
  match self {
    :pack(_, packed) => [:stdout, target(packed)]
    :unpack(_, text) => [target(text)]
    :rules(_) | :term(_, _) => [:stdout]
  }
}

table Clash | message: LogLine {
  same_file | "the output would overwrite the input"
  mixed     | "the rules would be printed into the packed file"
}

// Files are only changed by `write`, and only after the output was found not to be the input.
claim never uses files except [files.read, write]
claim before write(output, _) { File.spoils(target(output), _) returned false }

// Whether writing to this file would spoil the other. A terminal or a socket can be read and
// written at once without harm, so that only counts if both are named.
fn File.spoils(self, other: File) -> Bool {
  claim if succeeds and not result {
    io.is_same_file(other.path(), @path()) returned false or is_on_disk(other.path()) returned false
  }

  claim if succeeds and not result and self is :named(to) and other is :named(from) {
    io.is_same_file(from, to) returned false
  }

  io.is_same_file(other.path(), @path())
    and ((self, other) is (:named(_), :named(_)) or is_on_disk(other.path()))
}

fn is_on_disk(path: Path) -> Bool { io.stat(path)?.kind is some(:file | :block_device) }

// Reads the input, unless one of the command's outputs would spoil it.
fn read_input(command: Command) -> List<u8> {
  claim if succeeds {
    every output in command.outputs() {
      File.spoils(output, source(command.input())) returned false
    }
  }

  for output in command.outputs() {
    if output.spoils(source(command.input())) { fail Clash.same_file }
  }

  io.reader_or_stdin(command.input().path()).read_all()
}

// A file is replaced whole or not at all.
fn write(file: cli.FileOrDash, bytes: [u8]) {
  claim never uses files except [io.save_or_print]

  io.save_or_print(file.path(), add => add(bytes))
}

// Whether `write` puts a new file in this one's place, which no redirect leads to.
fn is_replaced(output: cli.FileOrDash) -> Bool {
  file_details.metadata(target(output).path(), follow: false)?.kind is some(:file)
}

// Unlike `spoils`, this counts a pipe or a terminal too.
fn goes_to_stdout(output: cli.FileOrDash) -> Bool {
  output.text() is "-" | "/dev/stdout" | "/dev/fd/1"
    or io.is_same_file(target(output).path(), File.stdout.path())
}

fn pack(text: [u8], output: cli.FileOrDash) {
  claim before write(_, bytes) { archive.pack(text) returned bytes }
  claim if succeeds { write(output, _) returned _ }

  // The rules that are described are those in the bytes that were written.
  claim before report.describe(stretches) {
    any write(_, bytes) returned _ {
      any archive.decode(given) returned stored { given == bytes and stored.terms == stretches }
    }
  }

  takes_stdout = goes_to_stdout(output)
  if takes_stdout and not is_replaced(output) and File.stderr.spoils(target(output)) {
    fail Clash.mixed
  }

  packed = archive.pack(text)
  write(output, packed)

  // The rules are read back from the packed bytes, so that only what was really stored is printed.
  rules = report.describe(archive.decode(packed).terms)
  summary = "{rules}{text.size.with_noun("byte")} packed into {packed.size.with_commas()}"
  if takes_stdout { io.print_error(summary) } else { io.with_stdout(add => add("{summary}\n")) }
}

fn unpack(packed: [u8], output: cli.FileOrDash) {
  claim before write(_, bytes) { archive.unpack(packed, _) returned bytes }
  claim if succeeds { write(output, _) returned _ }

  write(output, archive.unpack(packed, memory()))
}

// This is the machine's memory, or STET_MEMORY if that's set.
fn memory() -> Int? { runtime.read(:memory_limit) }

fn run(command: Command) {
  // There's no way to standard output but those that are checked against the input.
  claim never uses Stdout except [write, io.with_stdout, io.write_stdout]
  claim before write(output, _) {
    File.spoils(target(output), source(command.input())) returned false
  }

  claim before io.write_stdout(_) { File.spoils(:stdout, source(command.input())) returned false }

  // `write` may call this too, which is the only way that `unpack` prints.
  claim before io.with_stdout(_) {
    command is :unpack(_, _) or File.spoils(:stdout, source(command.input())) returned false
  }

  // What's packed or unpacked is the input.
  claim before pack(text, _) { read_input(command) returned text }
  claim before unpack(packed, _) { read_input(command) returned packed }

  // Looking up a term opens no file for writing.
  claim if command is :term(_, _) { write never called }

  input = read_input(command)
  match command {
    :pack(_, output) => pack(input, output)
    :unpack(_, output) => unpack(input, output)
    :rules(_) => io.write_stdout(report.describe(archive.stretches(input, memory())))
    :term(_, number) =>
      io.write_stdout(report.answer_line(number, archive.look_up(input, number, memory())))
  }
}

// A wrong command line has no input, and the limits let none of its files be looked at. But its
// message, or the help, can still be kept out of any packed file.
fn report_usage(problem: cli.Error) -> u8 {
  stream: File = if problem.reason is :help { :stdout } else { :stderr }
  is_packed = holds_packed_table(stream.path()) catch _ { false }
  if is_packed { 2 } else { cli.report(problem) }
}

fn holds_packed_table(path: Path) -> Bool {
  is_on_disk(path) and io.open(path).read_exact(0, archive.signature.size) == archive.signature[..]
}

fn main() -> u8 {
  claim before run(command) {
    File.spoils(:stderr, source(command.input())) returned false
      or File.spoils(:stderr, source(command.input())) failed _
  }

  command = cli.read<Command>("recpack", prints_help: false) catch e { return report_usage(e) }

  // Any run may end with a message, if only a crash's. So this refusal comes first, and has none.
  // A file that can't be looked at can't be read either, which is reported when it's tried.
  is_spoiled = File.stderr.spoils(source(command.input())) catch _ { false }
  if is_spoiled { return 2 }
  run(command) catch e {
    return match e {
      wire.Damage(damage) => io.report(1, "recpack: can't read the input, as {damage.message}")
      footprint.TooLarge(_) => io.report(2, "recpack: the table is too large to hold in memory")
      lookup.Refusal(refusal) => io.report(2, "recpack: {refusal.message}")
      Clash(clash) => io.report(2, "recpack: {clash.message}")
      io.Error(reason) => io.report(2, "recpack: {reason}")
    }
  }

  0
}
