// These tests run the real main on a simulated machine.
import server/scenarios { CommandResult, check_all_or_nothing, read_file, run_command, write_file }

const digits_of_pi = "3 1 4 1 5 9 2 6\n"

fn with_tool(scene: fn()) {
  scenarios.run(main, autostart: false, files: [("pi", digits_of_pi)], scene)
}

fn refusal(exit_code: Int, message: Str) -> CommandResult {
  CommandResult { exit_code, stderr: "recpack: {message}\n" }
}

test "a table comes back, through files or standard streams" with scenarios {
  with_tool(() => {
    expect run_command("pack pi packed").exit_code == 0
    expect run_command("unpack packed copy") == CommandResult {}
    expect read_file("copy") == digits_of_pi
    expect run_command("pack - packed", input: "1,2\r\n").exit_code == 0
    expect run_command("unpack packed -") == CommandResult { stdout: "1,2\r\n" }
  })
}

test "pack prints the rules, and `rules` prints them again" with scenarios {
  with_tool(() => {
    write_file("squares", "0 1 4 9 16 25 36 94 64 81 100 121 144 169 196 225 256 289 324 361\n")
    rules = """
      terms 1 to 20: polynomial of degree 2, starting 0, 1, 4
        misprint: term 8 is 94, but the rule gives 49

      """
    expect run_command("pack squares packed")
      == CommandResult { stdout: rules + "66 bytes packed into 35\n" }
    expect run_command("rules packed") == CommandResult { stdout: rules }
    expect run_command("rules squares").exit_code == 1
  })
}

test "each refusal has its exit code, and writes nothing" with scenarios {
  with_tool(() => {
    expect run_command("unpack pi out")
      == refusal(1, "can't read the input, as it isn't a packed table")
    write_file("cut", archive.pack(digits_of_pi)[..10])
    expect run_command("unpack cut out")
      == refusal(1, "can't read the input, as it's damaged: the checksum doesn't match")
    expect run_command("pack missing out") == refusal(2, "\"missing\": no such file or folder")
    expect run_command("pack pi ./pi") == refusal(2, "the output would overwrite the input")
    expect run_command("pack pi").exit_code == 2
    expect read_file("out") is none and read_file("pi") == digits_of_pi
  })
}

test "whatever fails, the output is the old file or the new one" with scenarios {
  with_tool(() => {
    write_file("packed", archive.pack("1 2"))
    check_all_or_nothing("pack pi packed", reads: ["unpack packed -"])
  })
}
