// These tests run the real main on a simulated machine. This file tests the command line and the
// reading of files, and has the helpers for the tests in commands/, which has a file for each
// subject.
import server/scenarios { CommandResult, run_command, write_file }

pub fn with_tool(scene: fn()) { scenarios.run(main, autostart: false, scene) }

// Twenty words, of which five are a repeat.
const short_text = "Close the lid firmly now. Press the red switch twice. "
  + "Wait until the light fades. Close the lid firmly now.\n"

// The three files that `compare` reads.
pub data Files {
  text: Text = short_text,
  offers: Text = listed([offer("Alder", `"rate": 0.2`)]),
  jobs: Text = "hours,source_words\n10,1000\n",
}

const example_text: Str = embed "../example/kettle.txt"
const example_offers: Str = embed "../example/offers.json"
const example_jobs: Str = embed "../example/jobs.csv"
pub const example = Files { text: example_text, offers: example_offers, jobs: example_jobs }

// Returns one entry of an offers file. `terms` has its rate and any other fields.
pub fn offer(client: Str, terms: Str, per: Str = "word", of: Str = "source") -> Text {
  "\{\"client\": \"{client}\", \"per\": \"{per}\", \"of\": \"{of}\", {terms}}"
}

pub fn listed(entries: [Text]) -> Text { "[{entries.join(",")}]" }

pub fn write_files(files: Files) {
  write_file("text", files.text)
  write_file("offers", files.offers)
  write_file("jobs", files.jobs)
}

pub fn with_files(files: Files, scene: fn()) {
  with_tool(() => {
    write_files(files)
    scene()
  })
}

pub fn run_compare(more: Str = "") -> CommandResult {
  run_command("compare text --offers offers --history jobs {more}")
}

pub fn printed(lines: Str) -> CommandResult { CommandResult { stdout: "{lines}\n" } }

pub fn refused(message: Str) -> CommandResult {
  CommandResult { exit_code: 1, stderr: "wlp: {message}\n" }
}

// Returns the cells of the tables, whose columns are at least two spaces apart.
pub fn table_cells(output: Str) -> List<Text> {
  (tables, _) = output.cut_text("What the estimates")
  tables.replace("\n", "  ")
    .split_text("  ")
    .map(cell => Text(cell.trim()))
    .filter(cell => cell != "")
}

test "a wrong command line exits with 2" with scenarios {
  with_tool(() => {
    expect run_command("count").exit_code == 2
    expect run_command("--help").stdout.contains("usage")
  })
}

test "a file that's missing or isn't UTF-8 is refused" with scenarios {
  with_tool(() => {
    write_file("latin1", ['c', 'a', 'f', 0xe9])
    write_file("utf16", ['h', 0, 'i', 0])
    expect run_command("count missing") == refused("missing: no such file or folder")
    expect run_command("count latin1") == refused("latin1: this isn't plain text in UTF-8")
    expect run_command("count utf16") == refused("utf16: this isn't plain text in UTF-8")
  })
}

test "compare says which file is wrong, and prints no figures" with scenarios {
  (file, contents, message) = each(
    ("text", " * * *\n", "text: there are no words to translate"),
    ("offers", `[{"client": "A", "rate": 1, "per": "word"}]`, `offers: "[0].of": is needed`),
    ("jobs", "hours,source_words\n", "jobs: there are no past jobs"),
    (
      "offers",
      `[{"client": "A", "rate": 900000000000000, "per": "word", "of": "source"}]`,
      "a figure is too large: check the offers and the history",
    ),
  )
  with_files(example, () => {
    write_file(file, contents)
    expect run_compare() == refused(message)
  })
}

test "an RTF file is refused" with scenarios {
  with_tool(() => {
    write_file("text", `{\rtf1\ansi\deff0 {\fonttbl {\f0 Times;}} Close the lid.\par}` + "\n")
    expect run_command("count text --repeats")
      == refused("text: this is RTF, so save it as plain text")
  })
}

// A word processor may also write bytes that aren't UTF-8, or end the file with a zero.
test "both commands refuse whatever begins as RTF does" (rest: List<u8>) with scenarios {
  mark = each("", "\u{feff}")
  with_files(example, () => {
    write_file("text", concat([mark, `{\rtf`, rest]))
    expect run_command("count text") == refused("text: this is RTF, so save it as plain text")
    expect run_compare() == refused("text: this is RTF, so save it as plain text")
  })
}

test "any other text is counted as it stands, with its markup" with scenarios {
  text = each(`See {\rtf1 here}`, ` {\rtf1 begins it}`, `{\rt is not}`, `<p class="a">Go on.</p>`)
  with_files(example, () => {
    write_file("text", text)
    expect run_command("count text").stdout.contains("\nWords                           3 ")
    expect run_compare().exit_code == 0
  })
}
