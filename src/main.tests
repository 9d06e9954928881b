// These tests run the real main on a simulated machine.
import unicode
import server/scenarios { CommandResult, run_command, write_file }

pub fn with_tool(scene: fn()) { scenarios.run(main, autostart: false, scene) }

// Twenty words, of which five are a repeat.
const short_text = "Close the lid firmly now. Press the red switch twice. "
  + "Wait until the light fades. Close the lid firmly now.\n"

// The three files that `compare` reads.
pub data Files {
  text: Text = short_text,
  offers: Text = listed([offer("Alder", `"rate": 0.2`)]),
  jobs: Text = "hours,source_words\n10,1000\n",
}

const example_text: Str = embed "../example/kettle.txt"
const example_offers: Str = embed "../example/offers.json"
const example_jobs: Str = embed "../example/jobs.csv"
const example = Files { text: example_text, offers: example_offers, jobs: example_jobs }

// Returns one entry of an offers file. `terms` has its rate and any other fields.
pub fn offer(client: Str, terms: Str, per: Str = "word", of: Str = "source") -> Text {
  "\{\"client\": \"{client}\", \"per\": \"{per}\", \"of\": \"{of}\", {terms}}"
}

pub fn listed(entries: [Text]) -> Text { "[{entries.join(",")}]" }

pub fn write_files(files: Files) {
  write_file("text", files.text)
  write_file("offers", files.offers)
  write_file("jobs", files.jobs)
}

pub fn with_files(files: Files, scene: fn()) {
  with_tool(() => {
    write_files(files)
    scene()
  })
}

pub fn run_compare(more: Str = "") -> CommandResult {
  run_command("compare text --offers offers --history jobs {more}")
}

fn printed(lines: Str) -> CommandResult { CommandResult { stdout: "{lines}\n" } }

pub fn refused(message: Str) -> CommandResult {
  CommandResult { exit_code: 1, stderr: "wlp: {message}\n" }
}

test "count prints the plain counts, and lists the repeats if asked" with scenarios {
  with_tool(() => {
    write_file("text", "Grüße per E-Mail. Bis bald. Bis bald.")
    counts = """
                                 In all  In repeats
      Sentences                       3           1
      Words                           7           2
      Characters with spaces         37           9
      Characters without spaces      31           8
      """
    expect run_command("count text") == printed(counts)
    expect run_command("count text --repeats")
      == printed("{counts}\n\nRepeats  Sentence\n      1  Bis bald.")
  })
}

test "--paragraph-per-line counts no space for a line break" with scenarios {
  with_tool(() => {
    write_file("text", "one\ntwo\n")
    expect run_command("count text").stdout.contains("with spaces          7")
    expect run_command("count text --paragraph-per-line").stdout.contains("with spaces          6")
    expect run_command("count text --repeats").stdout.ends_with("\n\nNo sentence is repeated.\n")
  })
}

test "a page break inside a sentence doesn't get its start discounted" with scenarios {
  with_tool(() => {
    write_file(
      "text",
      "Please read the\n\n\u{c}manual first.\n\nPlease read the\n\u{c}warranty too.\n",
    )
    expect run_command("count text --repeats") == printed("""
                                 In all  In repeats
      Sentences                       2           0
      Words                          10           0
      Characters with spaces         58           0
      Characters without spaces      50           0

      No sentence is repeated.
      """)
  })
}

test "Chinese and Japanese commas and colons separate words, and end no sentence" with scenarios {
  with_tool(() => {
    write_file("text", "PDF、Word，Excel；Visio：Teams\n")
    expect run_command("count text --repeats") == printed("""
                                 In all  In repeats
      Sentences                       1           0
      Words                           5           0
      Characters with spaces         26           0
      Characters without spaces      26           0

      No sentence is repeated.
      """)
  })
}

test "a file that's missing or isn't UTF-8 is refused" with scenarios {
  with_tool(() => {
    write_file("latin1", ['c', 'a', 'f', 0xe9])
    write_file("utf16", ['h', 0, 'i', 0])
    expect run_command("count missing") == refused("missing: no such file or folder")
    expect run_command("count latin1") == refused("latin1: this isn't plain text in UTF-8")
    expect run_command("count utf16") == refused("utf16: this isn't plain text in UTF-8")
  })
}

test "an RTF file is refused" with scenarios {
  with_tool(() => {
    write_file("text", `{\rtf1\ansi\deff0 {\fonttbl {\f0 Times;}} Close the lid.\par}` + "\n")
    expect run_command("count text --repeats")
      == refused("text: this is RTF, so save it as plain text")
  })
}

test "a wrong command line exits with 2" with scenarios {
  with_tool(() => {
    expect run_command("count").exit_code == 2
    expect run_command("--help").stdout.contains("usage")
  })
}

test "compare ranks the example's offers" with scenarios {
  with_files(example, () => {
    expect run_compare() == printed("""
      Offers by estimated earnings per working hour
      #  Client    Per hour         Fee     Billed  Unit              Rate
      1  Alder   est. 44.58       23.39     146.20  source word       0.16
      2  Birke   est. 41.16       21.60      16.00  source line       1.35
      3  Cedro   est. 39.79  est. 20.88  est. 0.58  translated page  36.00

      Rates that would earn the same
                 Alder, per   Birke, per       Cedro, per
      To match  source word  source line  translated page
      Alder               -       1.4620     est. 40.3311
      Birke          0.1478            -     est. 37.2414
      Cedro     est. 0.1429  est. 1.3050                -

      Counts by each client's rules
      Client  Counted                      In all  In repeats  Discount  Per unit
      Alder   words, split at hyphens         170          34       70%         1
      Birke   characters with spaces          872         178        0%        55
      Cedro   characters without spaces  est. 859    est. 175        0%     1,500

      What the estimates (est.) rest on
      Time: est. 0 h 32 min for 163 source words, at 311 an hour, as in 3 past jobs.
      Length: 119.7% of the source's characters without spaces, as in 3 past jobs.
      """)
  })
}

// Returns the cells of the tables, whose columns are at least two spaces apart.
pub fn table_cells(output: Str) -> List<Text> {
  (tables, _) = output.cut_text("What the estimates")
  tables.replace("\n", "  ")
    .split_text("  ")
    .map(cell => Text(cell.trim()))
    .filter(cell => cell != "")
}

test "a figure is labeled as an estimate just when another history would change it" with scenarios {
  with_files(example, () => {
    before = table_cells(run_compare().stdout)
    columns =
      "hours,source_words,source_characters_without_spaces,translated_characters_without_spaces"
    write_file("jobs", "{columns}\n1,500,1000,700")
    after = table_cells(run_compare().stdout)

    expect before.size == after.size
    for at, cell in before { expect cell.starts_with("est. ") == (cell != after[at]) }
  })
}

test "compare takes --paragraph-per-line too" with scenarios {
  with_files(example, () => {
    write_file("text", "one\ntwo\n")
    write_file("offers", `[{"client": "A", "rate": 1, "per": "character", "of": "source"}]`)
    expect run_compare().stdout.contains("7.00  source character")
    expect run_compare("--paragraph-per-line").stdout.contains("6.00  source character")
  })
}

test "--pair chooses the past jobs" with scenarios {
  with_files(example, () => {
    expected = run_compare()
    write_file("jobs", example.jobs + "Letter,de-en,1,900,990,6000,5000,5100,4000\n")
    expect run_compare() == refused("jobs: choose one of these with --pair: en-de, de-en")
    expect run_compare("--pair en-de") == expected
  })
}

test "compare says which file is wrong, and prints no figures" with scenarios {
  (file, contents, message) = each(
    ("text", " * * *\n", "text: there are no words to translate"),
    ("offers", `[{"client": "A", "rate": 1, "per": "word"}]`, `offers: "[0].of": is needed`),
    ("jobs", "hours,source_words\n", "jobs: there are no past jobs"),
    (
      "offers",
      `[{"client": "A", "rate": 900000000000000, "per": "word", "of": "source"}]`,
      "a figure is too large: check the offers and the history",
    ),
  )
  with_files(example, () => {
    write_file(file, contents)
    expect run_compare() == refused(message)
  })
}

test "one offer for the source needs only words and hours, and has no rates to match"
    with scenarios {
  with_files(example, () => {
    write_file("offers", `[{"client": "A", "rate": 100, "per": "word", "of": "source"}]`)
    write_file("jobs", "hours,source_words\n2,163")
    output = run_compare().stdout
    expect output.contains("est. 8,150.00  16,300.00  163.00  source word  100.00")
    expect output.contains("est. 2 h 00 min") and not output.contains("To match")
  })
}

// A word processor may also write bytes that aren't UTF-8, or end the file with a zero.
test "both commands refuse whatever begins as RTF does" (rest: List<u8>) with scenarios {
  mark = each("", "\u{feff}")
  with_files(example, () => {
    write_file("text", concat([mark, `{\rtf`, rest]))
    expect run_command("count text") == refused("text: this is RTF, so save it as plain text")
    expect run_compare() == refused("text: this is RTF, so save it as plain text")
  })
}

test "any other text is counted as it stands, with its markup" with scenarios {
  text = each(`See {\rtf1 here}`, ` {\rtf1 begins it}`, `{\rt is not}`, `<p class="a">Go on.</p>`)
  with_files(example, () => {
    write_file("text", text)
    expect run_command("count text").stdout.contains("\nWords                           3 ")
    expect run_compare().exit_code == 0
  })
}

// With these 14 words and the one offer, only the history sets the pace.
const paced_text = "Open the lid and add fresh water. Close the lid and press the switch.\n"

fn paid_at(hourly: Str, pace: Str) -> CommandResult {
  printed("""
    Offers by estimated earnings per working hour
    #  Client    Per hour   Fee  Billed  Unit         Rate
    1  Alder   est. {hourly}  2.80   14.00  source word  0.20

    Counts by each client's rules
    Client  Counted  In all  In repeats  Discount  Per unit
    Alder   words        14           0        0%         1

    What the estimates (est.) rest on
    Time: est. 0 h 03 min for 14 source words, at {pace}.
    """)
}

test "a row of totals isn't a job" with scenarios {
  jobs = each(
    "job,hours,source_words\nOven,13.5,4200\nTerms,,11500\nShop,,26500\nTotal,13.5,42200\n",
    "job,pair,hours,source_words\nOven,en-de,13.5,4200\nTerms,en-de,,11500\nShop,en-de,,26500\n"
      + "Total,,13.5,42200\n,,,\n",
  )
  with_files(Files { text: paced_text, jobs }, () => {
    expect run_compare() == paid_at("62.22", "311 an hour, as in 1 past job")
  })
}

test "a last job is kept if only some of its figures are sums" with scenarios {
  jobs = "job,hours,source_words\nOven,4,1000\nTerms,6,2000\nShop,11,3000\n"
  with_files(Files { text: paced_text, jobs }, () => {
    expect run_compare() == paid_at("57.14", "286 an hour, as in 3 past jobs")
  })
}

test "a column headed Language pair keeps the pairs apart" with scenarios {
  jobs = "job,Language pair,hours,source_words\nOven,en-de,10,3000\nShop,en-fr,10,6000\n"
  with_files(Files { text: paced_text, jobs }, () => {
    expect run_compare() == refused("jobs: choose one of these with --pair: en-de, en-fr")
    expect run_compare("--pair en-de") == paid_at("60.00", "300 an hour, as in 1 past job")
  })
}

test "offers that pay the same by the hour share a place, whatever their fees" with scenarios {
  offers = listed([
    offer("Alder", `"rate": 0.2, "repeat_time": 0, "repeat_discount": 100`),
    offer("Birke", `"rate": 0.25, "extra_minutes": 3`),
    offer("Cedro", `"rate": 0.2`),
    offer("Dahl", `"rate": 0.3, "extra_minutes": 12`),
  ])
  with_files(Files { offers }, () => {
    expect run_compare() == printed("""
      Offers by estimated earnings per working hour
      #  Client    Per hour   Fee  Billed  Unit         Rate
      1  Alder   est. 20.00  3.00   15.00  source word  0.20
      1  Birke   est. 20.00  5.00   20.00  source word  0.25
      1  Cedro   est. 20.00  4.00   20.00  source word  0.20
      4  Dahl    est. 15.00  6.00   20.00  source word  0.30

      Rates that would earn the same
                 Alder, per   Birke, per   Cedro, per    Dahl, per
      To match  source word  source word  source word  source word
      Alder               -    est. 0.25    est. 0.20    est. 0.40
      Birke       est. 0.20            -    est. 0.20    est. 0.40
      Cedro       est. 0.20    est. 0.25            -    est. 0.40
      Dahl        est. 0.15  est. 0.1875    est. 0.15            -

      Counts by each client's rules
      Client  Counted  In all  In repeats  Discount  Per unit
      Alder   words        20           5      100%         1
      Birke   words        20           5        0%         1
      Cedro   words        20           5        0%         1
      Dahl    words        20           5        0%         1

      What the estimates (est.) rest on
      Time: est. 0 h 12 min for 20 source words, at 100 an hour, as in 1 past job.
      Time for Alder: est. 0 h 09 min, at 100 an hour, as in 1 past job, with repeats at 0%.
      Time for Birke: est. 0 h 15 min, at 100 an hour, as in 1 past job, including 3 min extra.
      Time for Dahl: est. 0 h 24 min, at 100 an hour, as in 1 past job, including 12 min extra.
      """)
  })
}

test "a time that's out of range is refused, and so is one that's too large" with scenarios {
  (field, message) = each(
    (`"repeat_time": 120`, "repeat_time"),
    (`"extra_minutes": -1`, "extra_minutes"),
    (`"extra_minutes": 9223372036854775807`, "a figure is too large"),
  )
  with_files(Files { offers: listed([offer("Alder", `"rate": 0.2, ` + field)]) }, () => {
    result = run_compare()
    expect result.exit_code == 1 and result.stdout == "" and result.stderr.contains(message)
  })
}

const jobs_by_client = """
  Client,pair,hours,source_words,translated_words
  Alder,en-de,10,1000,1200
  ALDER ,en-de,30,1000,
  Alder,en-fr,1,5000,5000
  Birke,en-de,5,2000,2100
  Birke,en-de,,3000,3300
  ,en-de,5,1000,
  Total,,51,13000,11600
  """

test "--pace-by-client gives a client with two timed jobs in the pair their own pace"
    with scenarios {
  offers = listed([
    offer("Alder", `"rate": 0.3, "repeat_time": 20, "extra_minutes": 6`, of: "translation"),
    offer("Birke", `"rate": 0.2`),
    offer("Cedro", `"rate": 0.18`),
  ])
  with_files(Files { offers }, () => {
    expect run_compare("--pace-by-client")
      == refused("jobs: --pace-by-client needs a column headed client")

    write_file("jobs", jobs_by_client)
    expect run_compare("--pair en-de --pace-by-client") == printed("""
      Offers by estimated earnings per working hour
      #  Client    Per hour        Fee      Billed  Unit             Rate
      1  Birke   est. 20.00       4.00       20.00  source word      0.20
      2  Cedro   est. 18.00       3.60       20.00  source word      0.18
      3  Alder   est. 15.71  est. 6.60  est. 22.00  translated word  0.30

      Rates that would earn the same
                 Birke, per   Cedro, per       Alder, per
      To match  source word  source word  translated word
      Birke               -         0.20      est. 0.3819
      Cedro            0.18            -      est. 0.3437
      Alder     est. 0.1573  est. 0.1573                -

      Counts by each client's rules
      Client  Counted   In all  In repeats  Discount  Per unit
      Birke   words         20           5        0%         1
      Cedro   words         20           5        0%         1
      Alder   words    est. 22      est. 5        0%         1

      What the estimates (est.) rest on
      Time: est. 0 h 12 min for 20 source words, at 100 an hour, as in 4 past jobs.
      Time for Alder: est. 0 h 26 min, at 50 an hour, as in 2 past jobs for them, with repeats at 20%, including 6 min extra.
      Length: 110.0% of the source's words, as in 3 past jobs.
      """)
  })
}

test "without the option, and with the defaults written out, no offer has its own time"
    with scenarios {
  offers = listed([
    offer("Alder", `"rate": 0.3, "extra_minutes": 0, "repeat_time": 100`),
    offer("Birke", `"rate": 0.2`),
  ])
  with_files(Files { offers }, () => {
    write_file("jobs", jobs_by_client)
    expect run_compare("--pair en-de") == printed("""
      Offers by estimated earnings per working hour
      #  Client    Per hour   Fee  Billed  Unit         Rate
      1  Alder   est. 30.00  6.00   20.00  source word  0.30
      2  Birke   est. 20.00  4.00   20.00  source word  0.20

      Rates that would earn the same
                 Alder, per   Birke, per
      To match  source word  source word
      Alder               -         0.30
      Birke            0.20            -

      Counts by each client's rules
      Client  Counted  In all  In repeats  Discount  Per unit
      Alder   words        20           5        0%         1
      Birke   words        20           5        0%         1

      What the estimates (est.) rest on
      Time: est. 0 h 12 min for 20 source words, at 100 an hour, as in 4 past jobs.
      """)
  })
}

test "twenty minutes in a portal put the example's best offer last" with scenarios {
  with_files(example, () => {
    write_file("offers", example.offers.replace(": 70", `: 70, "extra_minutes": 20`))
    expect run_compare("--target 45") == printed("""
      Offers by estimated earnings per working hour
      #  Client    Per hour         Fee     Billed  Unit              Rate
      1  Birke   est. 41.16       21.60      16.00  source line       1.35
      2  Cedro   est. 39.79  est. 20.88  est. 0.58  translated page  36.00
      3  Alder   est. 27.26       23.39     146.20  source word       0.16

      Rates that would earn the same
                 Birke, per       Cedro, per   Alder, per
      To match  source line  translated page  source word
      Birke               -     est. 37.2414  est. 0.2417
      Cedro     est. 1.3050                -  est. 0.2336
      Alder     est. 0.8941     est. 24.6638            -

      Rates that would earn 45.00 an hour
      Client  Unit                     Rate
      Birke   source line       est. 1.4756
      Cedro   translated page  est. 40.7061
      Alder   source word       est. 0.2641

      Counts by each client's rules
      Client  Counted                      In all  In repeats  Discount  Per unit
      Birke   characters with spaces          872         178        0%        55
      Cedro   characters without spaces  est. 859    est. 175        0%     1,500
      Alder   words, split at hyphens         170          34       70%         1

      What the estimates (est.) rest on
      Time: est. 0 h 32 min for 163 source words, at 311 an hour, as in 3 past jobs.
      Time for Alder: est. 0 h 52 min, at 311 an hour, as in 3 past jobs, including 20 min extra.
      Length: 119.7% of the source's characters without spaces, as in 3 past jobs.
      """)
  })
}

test "a rate for the target is enough both before its fee is rounded and after" with scenarios {
  offers =
    listed([offer("Alder", `"rate": 0.2003`), offer("Birke", `"rate": 0.2, "extra_minutes": 1`)])
  with_files(Files { offers }, () => {
    expect run_compare("--target 20.02") == printed("""
      Offers by estimated earnings per working hour
      #  Client    Per hour   Fee  Billed  Unit           Rate
      1  Alder   est. 20.05  4.01   20.00  source word  0.2003
      2  Birke   est. 18.46  4.00   20.00  source word    0.20

      Rates that would earn the same
                 Alder, per   Birke, per
      To match  source word  source word
      Alder               -  est. 0.2173
      Birke     est. 0.1848            -

      Rates that would earn 20.02 an hour
      Client  Unit                Rate
      Alder   source word  est. 0.2003
      Birke   source word  est. 0.2169

      Counts by each client's rules
      Client  Counted  In all  In repeats  Discount  Per unit
      Alder   words        20           5        0%         1
      Birke   words        20           5        0%         1

      What the estimates (est.) rest on
      Time: est. 0 h 12 min for 20 source words, at 100 an hour, as in 1 past job.
      Time for Birke: est. 0 h 13 min, at 100 an hour, as in 1 past job, including 1 min extra.
      """)
  })
}

test "a single offer has a rate for the target, unless that's too large" with scenarios {
  with_files(Files {}, () => {
    expect run_compare("--target 0.01").stdout
      .contains("Alder   source word  est. 0.0003\n\nCounts")

    write_file("jobs", "hours,source_words\n1,1\n")
    expect run_compare("--target 90000000000000000")
      == refused("a figure is too large: check the offers and the history")
  })
}

test "a target that isn't an amount above 0 exits with 2" with scenarios {
  target = each("0", "0.00", "-45", "45.001", "1.000", "1e2", "45,50", "much", "")
  with_files(example, () => {
    result = run_compare("--target {target}")
    expect result.exit_code == 2 and result.stdout == "" and result.stderr.contains("target")
  })
}

// She does 100 words an hour, and a translation has a tenth more of them.
const two_jobs = "hours,source_words,translated_words\n2,300,330\n3,200,220\n"

test "a raised fee is marked, and explained under the ranking" with scenarios {
  offers =
    listed([offer("Birke", `"rate": 1.35, "round_up_to": 1, "minimum_fee": 30`, per: "line")])
  with_files(Files { offers, jobs: two_jobs }, () => {
    expect run_compare() == printed("""
      Offers by estimated earnings per working hour
      #  Client     Per hour         Fee  Billed  Unit         Rate
      1  Birke   est. 150.00  min. 30.00    2.00  source line  1.35
      Minimum for Birke: 2.00 at 1.35 would pay only 2.70.

      Counts by each client's rules
      Client  Counted                 In all  In repeats  Discount  Per unit
      Birke   characters with spaces     107          25        0%        55

      What the estimates (est.) rest on
      Time: est. 0 h 12 min for 20 source words, at 100 an hour, as in 2 past jobs.
      """)
  })
}

test "a minimum is compared with the fee after its discount" with scenarios {
  terms = `"rate": 0.2, "repeat_discount": 70, "minimum_fee": 3.31, "extra_minutes": 18`
  offers = listed([offer("Alder", terms)])
  with_files(Files { offers, jobs: two_jobs }, () => {
    expect run_compare() == printed("""
      Offers by estimated earnings per working hour
      #  Client   Per hour        Fee  Billed  Unit         Rate
      1  Alder   est. 6.62  min. 3.31   16.50  source word  0.20
      Minimum for Alder: 16.50 at 0.20 would pay only 3.30.

      Counts by each client's rules
      Client  Counted  In all  In repeats  Discount  Per unit
      Alder   words        20           5       70%         1

      What the estimates (est.) rest on
      Time: est. 0 h 12 min for 20 source words, at 100 an hour, as in 2 past jobs.
      Time for Alder: est. 0 h 30 min, at 100 an hour, as in 2 past jobs, including 18 min extra.
      """)
  })
}

test "a fee that rounds to its minimum isn't raised" with scenarios {
  offers = listed([offer("Alder", `"rate": 0.1998, "minimum_fee": 4`)])
  with_files(Files { offers, jobs: two_jobs }, () => {
    expect run_compare() == printed("""
      Offers by estimated earnings per working hour
      #  Client    Per hour   Fee  Billed  Unit           Rate
      1  Alder   est. 20.00  4.00   20.00  source word  0.1998

      Counts by each client's rules
      Client  Counted  In all  In repeats  Discount  Per unit
      Alder   words        20           5        0%         1

      What the estimates (est.) rest on
      Time: est. 0 h 12 min for 20 source words, at 100 an hour, as in 2 past jobs.
      """)
  })
}

test "a rate for the target leaves out a minimum that would earn it" with scenarios {
  offers = listed([offer("Alder", `"rate": 0.1234, "minimum_fee": 1250.5`)])
  with_files(Files { offers, jobs: two_jobs }, () => {
    expect run_compare("--target 45") == printed("""
      Offers by estimated earnings per working hour
      #  Client       Per hour            Fee  Billed  Unit           Rate
      1  Alder   est. 6,252.50  min. 1,250.50   20.00  source word  0.1234
      Minimum for Alder: 20.00 at 0.1234 would pay only 2.47.

      Rates that would earn 45.00 an hour
      Client  Unit              Rate
      Alder   source word  est. 0.45

      Counts by each client's rules
      Client  Counted  In all  In repeats  Discount  Per unit
      Alder   words        20           5        0%         1

      What the estimates (est.) rest on
      Time: est. 0 h 12 min for 20 source words, at 100 an hour, as in 2 past jobs.
      """)
  })
}

test "a minimum that's below the fee changes nothing" with scenarios {
  offers = listed([
    offer("Birke", `"rate": 1.35, "round_up_to": 1, "minimum_fee": 0`, per: "line"),
    offer("Alder", `"rate": 0.2, "minimum_fee": 3.99`),
    offer("Cedro", `"rate": 0.15`, of: "translation"),
  ])
  with_files(Files { offers, jobs: two_jobs }, () => {
    expect run_compare("--target 45") == printed("""
      Offers by estimated earnings per working hour
      #  Client    Per hour        Fee      Billed  Unit             Rate
      1  Alder   est. 20.00       4.00       20.00  source word      0.20
      2  Cedro   est. 16.50  est. 3.30  est. 22.00  translated word  0.15
      3  Birke   est. 13.50       2.70        2.00  source line      1.35

      Rates that would earn the same
                 Alder, per       Cedro, per   Birke, per
      To match  source word  translated word  source line
      Alder               -      est. 0.1819         2.00
      Cedro     est. 0.1650                -    est. 1.65
      Birke          0.1350      est. 0.1228            -

      Rates that would earn 45.00 an hour
      Client  Unit                    Rate
      Alder   source word        est. 0.45
      Cedro   translated word  est. 0.4091
      Birke   source line        est. 4.50

      Counts by each client's rules
      Client  Counted                  In all  In repeats  Discount  Per unit
      Alder   words                        20           5        0%         1
      Cedro   words                   est. 22      est. 5        0%         1
      Birke   characters with spaces      107          25        0%        55

      What the estimates (est.) rest on
      Time: est. 0 h 12 min for 20 source words, at 100 an hour, as in 2 past jobs.
      Length: 110.0% of the source's words, as in 2 past jobs.
      """)
  })
}

test "a minimum that's out of range is refused, and so is one that's too large" with scenarios {
  (minimum, message) = each(
    ("-1", "minimum_fee"),
    ("30.005", "minimum_fee"),
    ("90000000000000000", "a figure is too large"),
  )
  offers = listed([offer("Alder", `"rate": 0.2, "minimum_fee": ` + minimum)])
  with_files(Files { offers, jobs: two_jobs }, () => {
    result = run_compare()
    expect result.exit_code == 1 and result.stdout == "" and result.stderr.contains(message)
  })
}

test "minimums reorder the example, and a translation's is still an estimate" with scenarios {
  with_files(example, () => {
    write_file(
      "offers",
      example.offers
        .replace("1.35", `1.35, "minimum_fee": 30`)
        .replace("1500", `1500, "minimum_fee": 35`),
    )
    expect run_compare().stdout.starts_with("""
      Offers by estimated earnings per working hour
      #  Client    Per hour              Fee     Billed  Unit              Rate
      1  Cedro   est. 66.71  est. min. 35.00  est. 0.58  translated page  36.00
      2  Birke   est. 57.18       min. 30.00      16.00  source line       1.35
      3  Alder   est. 44.58            23.39     146.20  source word       0.16
      Minimum for Cedro: est. 0.58 at 36.00 would pay only est. 20.88.
      Minimum for Birke: 16.00 at 1.35 would pay only 21.60.

      Rates that would earn the same
                     Cedro, per   Birke, per   Alder, per
      To match  translated page  source line  source word
      Cedro                   -  est. 2.1875  est. 0.2394
      Birke        est. 51.7242            -       0.2052
      Alder        est. 40.3311       1.4620            -
      """)
  })
}

// Returns the fees in the order of the ranking. A pays nothing for repeats, B has no discount, and
// C pays by the character, with half off for repeats.
fn fees_for(text: Str) -> Text {
  offers = listed([
    offer("A", `"rate": 0.2, "repeat_discount": 100`),
    offer("B", `"rate": 0.15`),
    offer("C", `"rate": 0.03, "repeat_discount": 50`, per: "character"),
  ])
  write_files(Files { text, offers, jobs: "source_words,hours\n1000,4\n" })

  output = run_compare().stdout
  fees = output.lines()[2..5].map(row => {
    [_, client, _, _, fee, ..] = unicode.words(row) else panic("a row of the ranking has a fee")
    "{client} {fee}"
  })

  fees.join(", ")
}

// Returns a paragraph that has the sentence several times.
fn copies(sentence: Str, times: Size) -> Text { "{sentence} ".repeat(times) + "\n\n" }

test "French quotes don't hide repeats" with scenarios {
  text = copies("Cliquez sur « Enregistrer ».", 3)
    + copies("«\u{a0}Fermez la porte.\u{a0}»", 3)
    + copies("Cliquez sur «\u{202f}OK\u{202f}».", 2)
  with_tool(() => { expect fees_for(text) == "C 3.86, B 3.60, A 1.80" })
}

test "signs before a full stop don't hide repeats" with scenarios {
  text = copies("Der Versand kostet 1250 €.", 3)
    + copies("La remise est de 20\u{a0}%.", 2)
    + copies("The discount is 20%.", 2)
  with_tool(() => { expect fees_for(text) == "B 4.50, C 3.56, A 2.60" })
}

test "wrapping at a hyphen changes no fee" with scenarios {
  sentences = [
    "Drücken Sie die „Start“-\nTaste.",
    "Nutzen Sie den 20%-\nRabatt.",
    "Prüfen Sie die Bluetooth®-\nVerbindung.",
    "Starten Sie das C++-\nProgramm.",
    "Buy a U.S.-\nmade kettle.",
  ]
  text = sentences.map(wrapped => "{wrapped.replace("\n", "")}\n\n{wrapped}\n\n").join("")
    + "Das kostet 10,- Euro im Monat.\n\nDas kostet 10,-\nEuro im Monat.\n\n"
    + "Wait - then pour.\n\nWait -\nthen pour.\n"
  with_tool(() => { expect fees_for(text) == "B 8.70, C 8.64, A 5.80" })
}

test "a Roman ordinal in lower case isn't discounted apart from its sentence" with scenarios {
  text = "ii. Open the tap.\n\nii. Close the lid.\n\nxiv. Fill the jug.\n\nxiv. Empty the jug.\n\n"
    + "Keep it civil. Keep it civil.\n\nStir and mix. Stir and mix.\n"
  with_tool(() => { expect fees_for(text) == "A 4.40, B 4.20, C 3.44" })
}

test "the full stops of Japanese, Armenian, Amharic and Georgian end sentences" with scenarios {
  japanese = "ふたを閉める．".repeat(3) + "\n\n" + "水を入れる｡".repeat(2)
  others = copies("Փակեք դուռը։", 3) + copies("በሩን ይዝጉት።", 3) + copies("დახურეთ კარი.", 3)
  with_tool(() => {
    expect fees_for(japanese) == "B 4.20, A 2.20, C 0.69"
    expect fees_for(others) == "B 2.70, C 2.18, A 1.20"
  })
}

test "Chinese questions and quotes don't hide repeats" with scenarios {
  text = "准备好了吗?".repeat(3) + "\n\n快关上窗!快关上窗!\n\n" + "“请关上门。”".repeat(3)
  with_tool(() => { expect fees_for(text) == "B 5.25, A 2.60, C 1.01" })
}

test "a name with a stop in it, or a quote that goes on, gets nothing discounted" with scenarios {
  text = """
    約翰．史密斯来了。約翰．布朗来了。

    约翰.史密斯走了。约翰.布朗走了。

    「雨です。」と言った。「雨です。」と書いた。

    « Fermez la porte ! » Marianne sortit.

    « Fermez la porte ! » Philippe entra.
    """
  with_tool(() => { expect fees_for(text) == "A 10.00, B 7.50, C 3.93" })
}
