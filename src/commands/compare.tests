// Tests of the tables that `compare` prints.
import server/scenarios { write_file }
import ../main { example, printed, run_compare, table_cells, with_files }

test "compare ranks the example's offers" with scenarios {
  with_files(example, () => {
    expect run_compare() == printed("""
      Offers by estimated earnings per working hour
      #  Client    Per hour         Fee     Billed  Unit              Rate
      1  Alder   est. 44.58       23.39     146.20  source word       0.16
      2  Birke   est. 41.16       21.60      16.00  source line       1.35
      3  Cedro   est. 39.79  est. 20.88  est. 0.58  translated page  36.00

      Rates that would earn the same
                 Alder, per   Birke, per       Cedro, per
      To match  source word  source line  translated page
      Alder               -       1.4620     est. 40.3311
      Birke          0.1478            -     est. 37.2414
      Cedro     est. 0.1429  est. 1.3050                -

      Counts by each client's rules
      Client  Counted                      In all  In repeats  Discount  Per unit
      Alder   words, split at hyphens         170          34       70%         1
      Birke   characters with spaces          872         178        0%        55
      Cedro   characters without spaces  est. 859    est. 175        0%     1,500

      What the estimates (est.) rest on
      Time: est. 0 h 32 min for 163 source words, at 311 an hour, as in 3 past jobs.
      Length: 119.7% of the source's characters without spaces, as in 3 past jobs.
      """)
  })
}

test "a figure is labeled as an estimate just when another history would change it" with scenarios {
  with_files(example, () => {
    before = table_cells(run_compare().stdout)
    columns =
      "hours,source_words,source_characters_without_spaces,translated_characters_without_spaces"
    write_file("jobs", "{columns}\n1,500,1000,700")
    after = table_cells(run_compare().stdout)

    expect before.size == after.size
    for at, cell in before { expect cell.starts_with("est. ") == (cell != after[at]) }
  })
}

test "compare takes --paragraph-per-line too" with scenarios {
  with_files(example, () => {
    write_file("text", "one\ntwo\n")
    write_file("offers", `[{"client": "A", "rate": 1, "per": "character", "of": "source"}]`)
    expect run_compare().stdout.contains("7.00  source character")
    expect run_compare("--paragraph-per-line").stdout.contains("6.00  source character")
  })
}

test "one offer for the source needs only words and hours, and has no rates to match"
    with scenarios {
  with_files(example, () => {
    write_file("offers", `[{"client": "A", "rate": 100, "per": "word", "of": "source"}]`)
    write_file("jobs", "hours,source_words\n2,163")
    output = run_compare().stdout
    expect output.contains("est. 8,150.00  16,300.00  163.00  source word  100.00")
    expect output.contains("est. 2 h 00 min") and not output.contains("To match")
  })
}
