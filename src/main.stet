// Reads the command line and the files, and prints a report. No other module uses a port.
import cli
import io
import system
import ./counting
import ./report

// Measures a translation job in each client's billing unit, and compares their offers.
type Command =
  | count(text: cli.File)  // count a text's words and characters

Command is cli.Cli

// What's wrong with one of the user's files, in her words.
type BadInput { message: Text }

fn read_file(file: cli.File) -> Text {
  not_text = BadInput { message: "{file.text()}: this isn't plain text in UTF-8" }
  text = io.read_text(file.path()) catch e {
    fail if e.reason is :not_utf8 { not_text } else { BadInput { message: e.unquoted() } }
  }

  // UTF-16 can pass for UTF-8, with a zero byte beside each letter.
  if text.has(0) { fail not_text }

  text
}

fn run(command: Command) -> Text {
  match command {
    :count(text) => report.plain_counts(counting.kinds_of(read_file(text)))
  }
}

fn main() -> u8 {
  command = cli.read<Command>("wlp") catch e { return cli.report(e) }
  output = run(command) catch e {
    return io.report(1, "wlp: {system.unquoted_line(e.message)}")
  }

  io.write_stdout(output) catch e { return io.report(3, "wlp: the output is incomplete: {e}") }

  0
}
