// These tests run the real main on a simulated machine.
import server/scenarios { CommandResult, run_command, write_file }

fn with_tool(scene: fn()) { scenarios.run(main, autostart: false, scene) }

fn printed(lines: Str) -> CommandResult { CommandResult { stdout: "{lines}\n" } }

fn refused(message: Str) -> CommandResult {
  CommandResult { exit_code: 1, stderr: "wlp: {message}\n" }
}

test "count prints the plain counts, and lists the repeats if asked" with scenarios {
  with_tool(() => {
    write_file("text", "Grüße per E-Mail. Bis bald. Bis bald.")
    counts = """
                                 In all  In repeats
      Sentences                       3           1
      Words                           7           2
      Characters with spaces         37           9
      Characters without spaces      31           8
      """
    expect run_command("count text") == printed(counts)
    expect run_command("count text --repeats")
      == printed("{counts}\n\nRepeats  Sentence\n      1  Bis bald.")
  })
}

test "--paragraph-per-line counts no space for a line break" with scenarios {
  with_tool(() => {
    write_file("text", "one\ntwo\n")
    expect run_command("count text").stdout.contains("with spaces          7")
    expect run_command("count text --paragraph-per-line").stdout.contains("with spaces          6")
  })
}

test "a file that's missing or isn't UTF-8 is refused" with scenarios {
  with_tool(() => {
    write_file("latin1", ['c', 'a', 'f', 0xe9])
    write_file("utf16", ['h', 0, 'i', 0])
    expect run_command("count missing") == refused("missing: no such file or folder")
    expect run_command("count latin1") == refused("latin1: this isn't plain text in UTF-8")
    expect run_command("count utf16") == refused("utf16: this isn't plain text in UTF-8")
  })
}

test "a wrong command line exits with 2" with scenarios {
  with_tool(() => {
    expect run_command("count").exit_code == 2
    expect run_command("--help").stdout.contains("usage")
  })
}
