// Tests of which past jobs `compare` uses.
import server/scenarios { CommandResult, write_file }
import ../main { Files, example, printed, refused, run_compare, with_files }

test "--pair chooses the past jobs" with scenarios {
  with_files(example, () => {
    expected = run_compare()
    write_file("jobs", example.jobs + "Letter,de-en,1,900,990,6000,5000,5100,4000\n")
    expect run_compare() == refused("jobs: choose one of these with --pair: en-de, de-en")
    expect run_compare("--pair en-de") == expected
  })
}

// With these 14 words and the one offer, only the history sets the pace.
const paced_text = "Open the lid and add fresh water. Close the lid and press the switch.\n"

fn paid_at(hourly: Str, pace: Str) -> CommandResult {
  printed("""
    Offers by estimated earnings per working hour
    #  Client    Per hour   Fee  Billed  Unit         Rate
    1  Alder   est. {hourly}  2.80   14.00  source word  0.20

    Counts by each client's rules
    Client  Counted  In all  In repeats  Discount  Per unit
    Alder   words        14           0        0%         1

    What the estimates (est.) rest on
    Time: est. 0 h 03 min for 14 source words, at {pace}.
    """)
}

test "a row of totals isn't a job" with scenarios {
  jobs = each(
    "job,hours,source_words\nOven,13.5,4200\nTerms,,11500\nShop,,26500\nTotal,13.5,42200\n",
    "job,pair,hours,source_words\nOven,en-de,13.5,4200\nTerms,en-de,,11500\nShop,en-de,,26500\n"
      + "Total,,13.5,42200\n,,,\n",
  )
  with_files(Files { text: paced_text, jobs }, () => {
    expect run_compare() == paid_at("62.22", "311 an hour, as in 1 past job")
  })
}

test "a last job is kept if only some of its figures are sums" with scenarios {
  jobs = "job,hours,source_words\nOven,4,1000\nTerms,6,2000\nShop,11,3000\n"
  with_files(Files { text: paced_text, jobs }, () => {
    expect run_compare() == paid_at("57.14", "286 an hour, as in 3 past jobs")
  })
}

test "a column headed Language pair keeps the pairs apart" with scenarios {
  jobs = "job,Language pair,hours,source_words\nOven,en-de,10,3000\nShop,en-fr,10,6000\n"
  with_files(Files { text: paced_text, jobs }, () => {
    expect run_compare() == refused("jobs: choose one of these with --pair: en-de, en-fr")
    expect run_compare("--pair en-de") == paid_at("60.00", "300 an hour, as in 1 past job")
  })
}

test "a wrong figure is reported on its line, below a blank one and beside other columns"
    with scenarios {
  with_files(Files { jobs: "note,hours,note,source_words\na,2,b,600\n\nc,3,d,many\n" }, () => {
    result = run_compare()
    expect result.exit_code == 1 and result.stdout == "" and result.stderr.contains("line 4")
  })
}
