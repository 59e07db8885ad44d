// The command line. This is the only module that touches files.
import cli
import io
import runtime
import ./archive
import ./footprint
import ./lookup { TermNumber }
import ./report
import ./wire

// Packs tables of whole numbers by finding the recurrences behind them. Any file may be -, for
// standard input or output.
type Command =
  | pack(text: cli.FileOrDash, packed: cli.FileOrDash)    // pack a table, and print its rules
  | unpack(packed: cli.FileOrDash, text: cli.FileOrDash)  // get the table back
  | rules(packed: cli.FileOrDash)                         // print a packed table's rules
  | term(packed: cli.FileOrDash, n: TermNumber)           // print term N

Command is cli.Cli

type SameFile {}

// Files are only changed by `write`, and only after the output was found not to be the input.
claim never uses files except [files.read, write]
claim before write(output, _) { read_apart_from(_, output) returned _ }

fn read(file: cli.FileOrDash) -> List<u8> { io.reader_or_stdin(file.path()).read_all() }

// A file is replaced whole or not at all.
fn write(file: cli.FileOrDash, bytes: [u8]) {
  claim never uses files except [io.save_or_print]

  io.save_or_print(file.path(), add => add(bytes))
}

// Reads the input, unless it's the same file as the output. It may be so by a redirect too.
fn read_apart_from(input: cli.FileOrDash, output: cli.FileOrDash) -> List<u8> {
  claim if succeeds and input.path() is some(from) and output.path() is some(to) {
    io.is_same_file(from, to) returned false
  }

  claim if succeeds {
    io.is_same_file(source(input), target(output)) returned false
      or is_stored(source(input)) returned false
  }

  are_named = input.path() is not none and output.path() is not none
  if io.is_same_file(source(input), target(output)) and (are_named or is_stored(source(input))) {
    fail SameFile {}
  }

  read(input)
}

fn source(input: cli.FileOrDash) -> Path { input.path() else "/dev/stdin" }

fn target(output: cli.FileOrDash) -> Path { output.path() else "/dev/stdout" }

// A terminal or a socket can be read and written at once without harm.
fn is_stored(path: Path) -> Bool { io.stat(path)?.kind is some(:file | :block_device) }

fn pack(input: cli.FileOrDash, output: cli.FileOrDash) {
  claim before write(_, bytes) {
    any read_apart_from(_, _) returned text { archive.pack(text) returned bytes }
  }

  claim if succeeds { write(output, _) returned _ }

  // The rules that are described are those in the bytes that were written.
  claim before report.describe(stretches) {
    any write(_, bytes) returned _ {
      any archive.decode(given) returned stored { given == bytes and stored.terms == stretches }
    }
  }

  text = read_apart_from(input, output)
  takes_stdout = is_stdout(output)
  packed = archive.pack(text)
  write(output, packed)

  // The rules are read back from the packed bytes, so that only what was really stored is printed.
  rules = report.describe(archive.decode(packed).terms)
  summary = "{rules}{text.size.with_noun("byte")} packed into {packed.size.with_commas()}"
  if takes_stdout { io.print_error(summary) } else { io.with_stdout(add => add("{summary}\n")) }
}

fn unpack(input: cli.FileOrDash, output: cli.FileOrDash) {
  claim before write(_, bytes) {
    any read_apart_from(_, _) returned packed { archive.unpack(packed, _) returned bytes }
  }

  claim if succeeds { write(output, _) returned _ }

  write(output, archive.unpack(read_apart_from(input, output), memory()))
}

fn print_term(input: cli.FileOrDash, number: TermNumber) {
  claim never uses files except [files.read]

  if io.is_same_file(source(input), "/dev/stdout") and is_stored(source(input)) { fail SameFile {} }
  answer = archive.look_up(read(input), number, memory())
  io.write_stdout(report.answer_line(number, answer))
}

fn is_stdout(file: cli.FileOrDash) -> Bool {
  file.text() is "-" | "/dev/stdout" | "/dev/fd/1" or io.is_same_file(target(file), "/dev/stdout")
}

// This is the machine's memory, or STET_MEMORY if that's set.
fn memory() -> Int? { runtime.read(:memory_limit) }

fn run(command: Command) {
  match command {
    :pack(text, packed) => pack(text, packed)
    :unpack(packed, text) => unpack(packed, text)
    :rules(packed) => io.write_stdout(report.describe(archive.stretches(read(packed), memory())))
    :term(packed, number) => print_term(packed, number)
  }
}

fn main() -> u8 {
  command = cli.read<Command>("recpack") catch e { return cli.report(e) }
  run(command) catch e {
    return match e {
      wire.Damage(damage) => io.report(1, "recpack: can't read the input, as {damage.message}")
      footprint.TooLarge(_) => io.report(2, "recpack: the table is too large to hold in memory")
      lookup.Refusal(refusal) => io.report(2, "recpack: {refusal.message}")
      SameFile(_) => io.report(2, "recpack: the output would overwrite the input")
      io.Error(reason) => io.report(2, "recpack: {reason}")
    }
  }

  0
}
