// Reads the command line and the files, and prints a report. No other module uses a port.
import cli
import io
import system
import ./billing
import ./comparison { Target }
import ./document { Document }
import ./history { History }
import ./offers { Money }
import ./report

// Measures a translation job in each client's billing unit, and compares their offers.
type Command =
  | count(text: cli.File, CountOptions)      // count a text as a word processor would
  | compare(text: cli.File, CompareOptions)  // rank the offers for a text by hourly earnings

data CountOptions {
  repeats: Bool,             // also list the sentences that are repeated
  paragraph_per_line: Bool,  // end a paragraph at every line break, and not only at a blank line
}

data CompareOptions {
  offers: cli.File,          // each client's rate and counting rules, in JSON
  history: cli.File,         // your past jobs, in CSV
  pair: Text?,               // use only the past jobs in this language pair
  pace_by_client: Bool,      // time each offer by your past jobs for its client, given two or more
  target: Amount?,           // also give the rates that would earn this much an hour
  paragraph_per_line: Bool,  // end a paragraph at every line break, and not only at a blank line
}

Command is cli.Cli
CompareOptions is cli.Cli { target as "--target AMOUNT" }

// A Decimal would also read 1e2, and take 1.000, which may mean a thousand, for 1.
data Amount { hourly: Target }

Amount is Shown {
  fn text(self) -> Text { @hourly.text() }
}

Amount is FromText {
  misfit = "must be an amount above 0, with up to two decimal places"

  fn read(text: Str) -> Amount? {
    (_, places) = text.cut('.')
    if (places else "").size > 2 or text.lower_ascii().has('e') { return none }

    Amount { hourly: try Target.of(try Money.read(text)) }
  }
}

// What's wrong with one of the user's files, in her words.
type BadInput { message: Text }

fn bad_file(file: cli.File, message: Str) -> BadInput {
  BadInput { message: "{file.text()}: {message}" }
}

fn read_bytes(file: cli.File) -> List<u8> {
  io.read(file.path()) catch e { fail BadInput { message: e.unquoted() } }
}

fn as_text(file: cli.File, take bytes: List<u8>) -> Text {
  not_text = bad_file(file, "this isn't plain text in UTF-8")

  // UTF-16 can pass for UTF-8, with a zero byte beside each letter.
  if bytes.has(0) { fail not_text }

  bytes.into_text() else fail not_text
}

fn read_file(file: cli.File) -> Text { as_text(file, read_bytes(file)) }

fn read_document(file: cli.File, paragraph_per_line: Bool) -> Document {
  // This comes before decoding, since RTF needn't be in UTF-8.
  bytes = read_bytes(file)
  if bytes.starts_with(`{\rtf`) or bytes.starts_with("\u{feff}" + `{\rtf`) {
    fail bad_file(file, "this is RTF, so save it as plain text")
  }

  text = as_text(file, bytes)
  Document.read(text, if paragraph_per_line { :paragraph_per_line } else { :wrapped })
}

fn count(file: cli.File, options: CountOptions) -> Text {
  text = read_document(file, options.paragraph_per_line)
  counts = report.plain_counts(text)
  if options.repeats { "{counts}\n{report.repeats(text)}" } else { counts }
}

fn compare(file: cli.File, options: CompareOptions) -> Text {
  text = read_document(file, options.paragraph_per_line)
  offers_text = read_file(options.offers)
  history_text = read_file(options.history)

  {
    offered = offers.read(offers_text)
    past = History.read(history_text, options.pair, options.pace_by_client)
    report.comparison_of(comparison.compare(text, offered, past), options.target?.hourly)
  } catch e {
    fail match e {
      offers.BadOffers(bad) => bad_file(options.offers, bad.message)
      history.BadHistory(bad) => bad_file(options.history, bad.message)
      comparison.NoWords(_) => bad_file(file, "there are no words to translate")
      comparison.UncountableWords(offer) =>
        bad_file(file, "this script's words can't be counted for {offer.client}")
      billing.TooLarge(_) => BadInput {
        message: "a figure is too large: check the offers and the history",
      }
    }
  }
}

fn run(command: Command) -> Text {
  match command {
    :count(text, options) => count(text, options)
    :compare(text, options) => compare(text, options)
  }
}

fn main() -> u8 {
  command = cli.read<Command>("wlp") catch e { return cli.report(e) }
  output = run(command) catch e {
    return io.report(1, "wlp: {system.unquoted_line(e.message)}")
  }

  io.write_stdout(output) catch e { return io.report(3, "wlp: the output is incomplete: {e}") }

  0
}
