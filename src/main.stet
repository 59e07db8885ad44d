// The command line. This is the only module that touches files.
import cli
import file_details
import io
import runtime
import ./archive
import ./footprint
import ./lookup { TermNumber }
import ./report
import ./wire

// Packs tables of whole numbers by finding the recurrences behind them. Any file may be -, for
// standard input or output.
type Command =
  | pack(text: cli.FileOrDash, packed: cli.FileOrDash)    // pack a table, and print its rules
  | unpack(packed: cli.FileOrDash, text: cli.FileOrDash)  // get the table back
  | rules(packed: cli.FileOrDash)                         // print a packed table's rules
  | term(packed: cli.FileOrDash, n: TermNumber)           // print term N

Command is cli.Cli

fn Command.input(self) -> cli.FileOrDash {
  match self {
    :pack(text, _) => text
    :unpack(packed, _) | :rules(packed) | :term(packed, _) => packed
  }
}

table Clash | message: LogLine {
  same_file | "the output would overwrite the input"
  mixed     | "the rules would be printed into the packed file"
}

// Files are only changed by `write`, and only after the output was found not to be the input.
claim never uses files except [files.read, write]
claim before write(output, _) { read_apart_from(_, output) returned _ }

fn read(file: cli.FileOrDash) -> List<u8> { io.reader_or_stdin(file.path()).read_all() }

// A file is replaced whole or not at all.
fn write(file: cli.FileOrDash, bytes: [u8]) {
  claim never uses files except [io.save_or_print]

  io.save_or_print(file.path(), add => add(bytes))
}

// Reads the input, unless it's the same file as the output. It may be so by a redirect too.
fn read_apart_from(input: cli.FileOrDash, output: cli.FileOrDash) -> List<u8> {
  claim if succeeds and input.path() is some(from) and output.path() is some(to) {
    io.is_same_file(from, to) returned false
  }

  claim if succeeds {
    io.is_same_file(source(input), target(output)) returned false
      or is_stored(source(input)) returned false
  }

  are_named = input.path() is not none and output.path() is not none
  if io.is_same_file(source(input), target(output)) and (are_named or is_stored(source(input))) {
    fail Clash.same_file
  }

  read(input)
}

type Stream = stdout | stderr

fn Stream.path(self) -> Path {
  if self is :stdout { "/dev/stdout" } else { "/dev/stderr" }
}

// Whether what's printed to the stream would be written into this file.
fn prints_into(stream: Stream, file: Path) -> Bool {
  claim if succeeds and not result {
    io.is_same_file(file, stream.path()) returned false or is_stored(file) returned false
  }

  io.is_same_file(file, stream.path()) and is_stored(file)
}

fn source(input: cli.FileOrDash) -> Path { input.path() else "/dev/stdin" }

fn target(output: cli.FileOrDash) -> Path { output.path() else "/dev/stdout" }

// A terminal or a socket can be read and written at once without harm.
fn is_stored(path: Path) -> Bool { io.stat(path)?.kind is some(:file | :block_device) }

fn pack(input: cli.FileOrDash, output: cli.FileOrDash) {
  claim before write(_, bytes) {
    any read_apart_from(_, _) returned text { archive.pack(text) returned bytes }
  }

  claim if succeeds { write(output, _) returned _ }

  // The rules that are described are those in the bytes that were written.
  claim before report.describe(stretches) {
    any write(_, bytes) returned _ {
      any archive.decode(given) returned stored { given == bytes and stored.terms == stretches }
    }
  }

  // They aren't printed into the table.
  claim before io.with_stdout(_) { prints_into(:stdout, source(input)) returned false }

  if prints_into(:stdout, source(input)) { fail Clash.same_file }
  text = read_apart_from(input, output)
  takes_stdout = is_stdout(output)
  if takes_stdout and is_stream(output) and prints_into(:stderr, target(output)) {
    fail Clash.mixed
  }

  packed = archive.pack(text)
  write(output, packed)

  // The rules are read back from the packed bytes, so that only what was really stored is printed.
  rules = report.describe(archive.decode(packed).terms)
  summary = "{rules}{text.size.with_noun("byte")} packed into {packed.size.with_commas()}"
  if takes_stdout { io.print_error(summary) } else { io.with_stdout(add => add("{summary}\n")) }
}

fn unpack(input: cli.FileOrDash, output: cli.FileOrDash) {
  claim before write(_, bytes) {
    any read_apart_from(_, _) returned packed { archive.unpack(packed, _) returned bytes }
  }

  claim if succeeds { write(output, _) returned _ }

  write(output, archive.unpack(read_apart_from(input, output), memory()))
}

fn print_rules(input: cli.FileOrDash) {
  claim before io.write_stdout(_) { prints_into(:stdout, source(input)) returned false }

  if prints_into(:stdout, source(input)) { fail Clash.same_file }
  io.write_stdout(report.describe(archive.stretches(read(input), memory())))
}

fn print_term(input: cli.FileOrDash, number: TermNumber) {
  claim never uses files except [files.read]
  claim before io.write_stdout(_) { prints_into(:stdout, source(input)) returned false }

  if prints_into(:stdout, source(input)) { fail Clash.same_file }
  answer = archive.look_up(read(input), number, memory())
  io.write_stdout(report.answer_line(number, answer))
}

fn is_stdout(file: cli.FileOrDash) -> Bool {
  file.text() is "-" | "/dev/stdout" | "/dev/fd/1" or io.is_same_file(target(file), "/dev/stdout")
}

// A file that's named directly is replaced by a new one, which no redirect leads to.
fn is_stream(file: cli.FileOrDash) -> Bool {
  file_details.metadata(target(file), follow: false)?.kind is not some(:file)
}

// This is the machine's memory, or STET_MEMORY if that's set.
fn memory() -> Int? { runtime.read(:memory_limit) }

fn run(command: Command) {
  // There's no way to standard output but those that are checked against the input.
  claim never uses Stdout except [write, io.with_stdout, io.write_stdout]

  match command {
    :pack(text, packed) => pack(text, packed)
    :unpack(packed, text) => unpack(packed, text)
    :rules(packed) => print_rules(packed)
    :term(packed, number) => print_term(packed, number)
  }
}

// A file that can't be looked at can't be read either, which is reported when it's tried.
fn has_messages_in_input(command: Command) -> Bool {
  claim result
    or prints_into(:stderr, source(command.input())) returned false
    or prints_into(:stderr, source(command.input())) failed _

  prints_into(:stderr, source(command.input())) catch _ { false }
}

// A wrong command line has no input, and the limits let none of its files be looked at. But its
// message, or the help, can still be kept out of any packed file.
fn report_usage(problem: cli.Error) -> u8 {
  stream: Stream = if problem.reason is :help { :stdout } else { :stderr }
  is_packed = holds_packed_table(stream.path()) catch _ { false }
  if is_packed { 2 } else { cli.report(problem) }
}

fn holds_packed_table(path: Path) -> Bool {
  is_stored(path) and io.open(path).read_exact(0, archive.signature.size) == archive.signature[..]
}

fn main() -> u8 {
  claim before run(command) { has_messages_in_input(command) returned false }

  command = cli.read<Command>("recpack", prints_help: false) catch e { return report_usage(e) }

  // Any run may end with a message, if only a crash's. So this refusal comes first, and has none.
  if has_messages_in_input(command) { return 2 }
  run(command) catch e {
    return match e {
      wire.Damage(damage) => io.report(1, "recpack: can't read the input, as {damage.message}")
      footprint.TooLarge(_) => io.report(2, "recpack: the table is too large to hold in memory")
      lookup.Refusal(refusal) => io.report(2, "recpack: {refusal.message}")
      Clash(clash) => io.report(2, "recpack: {clash.message}")
      io.Error(reason) => io.report(2, "recpack: {reason}")
    }
  }

  0
}
