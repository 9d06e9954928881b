// These tests run the real main on a simulated machine.
import server/scenarios { CommandResult, run_command, write_file }

fn with_tool(scene: fn()) { scenarios.run(main, autostart: false, scene) }

fn printed(lines: Str) -> CommandResult { CommandResult { stdout: "{lines}\n" } }

fn refused(message: Str) -> CommandResult {
  CommandResult { exit_code: 1, stderr: "wlp: {message}\n" }
}

test "count prints the plain counts, and lists the repeats if asked" with scenarios {
  with_tool(() => {
    write_file("text", "Grüße per E-Mail. Bis bald. Bis bald.")
    counts = """
                                 In all  In repeats
      Sentences                       3           1
      Words                           7           2
      Characters with spaces         37           9
      Characters without spaces      31           8
      """
    expect run_command("count text") == printed(counts)
    expect run_command("count text --repeats")
      == printed("{counts}\n\nRepeats  Sentence\n      1  Bis bald.")
  })
}

test "--paragraph-per-line counts no space for a line break" with scenarios {
  with_tool(() => {
    write_file("text", "one\ntwo\n")
    expect run_command("count text").stdout.contains("with spaces          7")
    expect run_command("count text --paragraph-per-line").stdout.contains("with spaces          6")
  })
}

test "a file that's missing or isn't UTF-8 is refused" with scenarios {
  with_tool(() => {
    write_file("latin1", ['c', 'a', 'f', 0xe9])
    write_file("utf16", ['h', 0, 'i', 0])
    expect run_command("count missing") == refused("missing: no such file or folder")
    expect run_command("count latin1") == refused("latin1: this isn't plain text in UTF-8")
    expect run_command("count utf16") == refused("utf16: this isn't plain text in UTF-8")
  })
}

test "a wrong command line exits with 2" with scenarios {
  with_tool(() => {
    expect run_command("count").exit_code == 2
    expect run_command("--help").stdout.contains("usage")
  })
}

const example_text: [u8] = embed "../example/kettle.txt"
const example_offers: [u8] = embed "../example/offers.json"
const example_jobs: [u8] = embed "../example/jobs.csv"

fn with_example(scene: fn()) {
  with_tool(() => {
    write_file("text", example_text)
    write_file("offers", example_offers)
    write_file("jobs", example_jobs)
    scene()
  })
}

fn run_compare(more: Str = "") -> CommandResult {
  run_command("compare text --offers offers --history jobs {more}")
}

test "compare ranks the example's offers" with scenarios {
  with_example(() => {
    expect run_compare() == printed("""
      Offers by estimated earnings per working hour
      #  Client    Per hour         Fee     Billed  Unit              Rate
      1  Alder   est. 44.58       23.39     146.20  source word       0.16
      2  Birke   est. 41.16       21.60      16.00  source line       1.35
      3  Cedro   est. 39.79  est. 20.88  est. 0.58  translated page  36.00

      Rates that would earn the same
                 Alder, per   Birke, per       Cedro, per
      To match  source word  source line  translated page
      Alder               -       1.4620     est. 40.3311
      Birke          0.1478            -     est. 37.2414
      Cedro     est. 0.1429  est. 1.3050                -

      Counts by each client's rules
      Client  Counted                      In all  In repeats  Discount  Per unit
      Alder   words, split at hyphens         170          34       70%         1
      Birke   characters with spaces          872         178        0%        55
      Cedro   characters without spaces  est. 859    est. 175        0%     1,500

      What the estimates (est.) rest on
      Time: est. 0 h 32 min for 163 source words, at 311 an hour, as in 3 past jobs.
      Length: 119.7% of the source's characters without spaces, as in 3 past jobs.
      """)
  })
}

// Returns the cells of the tables, whose columns are at least two spaces apart.
fn table_cells(output: Str) -> List<Text> {
  (tables, _) = output.cut_text("What the estimates")
  tables.replace("\n", "  ")
    .split_text("  ")
    .map(cell => Text(cell.trim()))
    .filter(cell => cell != "")
}

test "a figure is labeled as an estimate just when another history would change it" with scenarios {
  with_example(() => {
    before = table_cells(run_compare().stdout)
    columns =
      "hours,source_words,source_characters_without_spaces,translated_characters_without_spaces"
    write_file("jobs", "{columns}\n1,500,1000,700")
    after = table_cells(run_compare().stdout)

    expect before.size == after.size
    for at, cell in before { expect cell.starts_with("est. ") == (cell != after[at]) }
  })
}

test "--pair chooses the past jobs" with scenarios {
  with_example(() => {
    expected = run_compare()
    write_file("jobs", concat([example_jobs, "Letter,de-en,1,900,990,6000,5000,5100,4000\n"]))
    expect run_compare() == refused("jobs: choose one of these with --pair: en-de, de-en")
    expect run_compare("--pair en-de") == expected
  })
}

test "compare says which file is wrong, and prints no figures" with scenarios {
  (file, contents, message) = each(
    ("text", " * * *\n", "text: there are no words to translate"),
    ("offers", `[{"client": "A", "rate": 1, "per": "word"}]`, `offers: "[0].of": is needed`),
    ("jobs", "hours,source_words\n", "jobs: there are no past jobs"),
    (
      "offers",
      `[{"client": "A", "rate": 900000000000000, "per": "word", "of": "source"}]`,
      "a figure is too large: check the offers and the history",
    ),
  )
  with_example(() => {
    write_file(file, contents)
    expect run_compare() == refused(message)
  })
}

test "one offer for the source needs only words and hours, and has no rates to match"
    with scenarios {
  with_example(() => {
    write_file("offers", `[{"client": "A", "rate": 100, "per": "word", "of": "source"}]`)
    write_file("jobs", "hours,source_words\n2,163")
    output = run_compare().stdout
    expect output.contains("est. 8,150.00  16,300.00  163.00  source word  100.00")
    expect output.contains("est. 2 h 00 min") and not output.contains("To match")
  })
}
