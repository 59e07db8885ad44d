// The command line. This is the only module that touches files.
import cli
import io
import ./archive
import ./wire

// Packs tables of whole numbers by finding the recurrences behind them. Any file may be -, for
// standard input or output.
type Command =
  | pack(text: cli.FileOrDash, packed: cli.FileOrDash)    // pack a table
  | unpack(packed: cli.FileOrDash, text: cli.FileOrDash)  // get the table back

Command is cli.Cli

type SameFile {}

fn read(file: cli.FileOrDash) -> List<u8> { io.reader_or_stdin(file.path()).read_all() }

// A file is replaced whole or not at all.
fn write(file: cli.FileOrDash, bytes: [u8]) { io.save_or_print(file.path(), add => add(bytes)) }

fn require_different(input: cli.FileOrDash, output: cli.FileOrDash) {
  if input.path() is some(from) and output.path() is some(to) and io.is_same_file(from, to) {
    fail SameFile {}
  }
}

fn run(command: Command) {
  match command {
    :pack(text, packed) => {
      require_different(text, packed)
      write(packed, archive.pack(read(text)))
    }
    :unpack(packed, text) => {
      require_different(packed, text)
      write(text, archive.unpack(read(packed)))
    }
  }
}

fn main() -> u8 {
  command = cli.read<Command>("recpack") catch e { return cli.report(e) }
  run(command) catch e {
    return match e {
      wire.Damage(damage) => io.report(1, "recpack: can't read the input, as {damage.message}")
      SameFile(_) => io.report(2, "recpack: the output would overwrite the input")
      io.Error(reason) => io.report(2, "recpack: {reason}")
    }
  }

  0
}
