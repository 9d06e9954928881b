// Tests of the tables that `compare` prints.
import server/scenarios { write_file }
import ../main { Files, example, listed, offer, printed, run_compare, table_cells, with_files }

test "compare ranks the example's offers" with scenarios {
  with_files(example, () => {
    expect run_compare() == printed("""
      Offers by estimated earnings per working hour
      #  Client    Per hour         Fee     Billed  Unit              Rate
      1  Alder   est. 44.58       23.39     146.20  source word       0.16
      2  Birke   est. 41.16       21.60      16.00  source line       1.35
      3  Cedro   est. 39.79  est. 20.88  est. 0.58  translated page  36.00

      Rates that would earn the same
                 Alder, per   Birke, per       Cedro, per
      To match  source word  source line  translated page
      Alder               -       1.4620     est. 40.3311
      Birke          0.1478            -     est. 37.2414
      Cedro     est. 0.1429  est. 1.3050                -

      Counts by each client's rules
      Client  Counted                      In all  In repeats  Discount  Per unit
      Alder   words, split at hyphens         170          34       70%         1
      Birke   characters with spaces          872         178        0%        55
      Cedro   characters without spaces  est. 859    est. 175        0%     1,500

      What the estimates (est.) rest on
      Time: est. 0 h 32 min for 163 source words, at 311 an hour, as in 3 past jobs.
      Length: 119.7% of the source's characters without spaces, as in 3 past jobs.
      """)
  })
}

test "a figure is labeled as an estimate just when another history would change it" with scenarios {
  with_files(example, () => {
    before = table_cells(run_compare().stdout)
    columns =
      "hours,source_words,source_characters_without_spaces,translated_characters_without_spaces"
    write_file("jobs", "{columns}\n1,500,1000,700")
    after = table_cells(run_compare().stdout)

    expect before.size == after.size
    for at, cell in before { expect cell.starts_with("est. ") == (cell != after[at]) }
  })
}

test "compare takes --paragraph-per-line too" with scenarios {
  with_files(example, () => {
    write_file("text", "one\ntwo\n")
    write_file("offers", `[{"client": "A", "rate": 1, "per": "character", "of": "source"}]`)
    expect run_compare().stdout.contains("7.00  source character")
    expect run_compare("--paragraph-per-line").stdout.contains("6.00  source character")
  })
}

test "one offer for the source needs only words and hours, and has no rates to match"
    with scenarios {
  with_files(example, () => {
    write_file("offers", `[{"client": "A", "rate": 100, "per": "word", "of": "source"}]`)
    write_file("jobs", "hours,source_words\n2,163")
    output = run_compare().stdout
    expect output.contains("est. 8,150.00  16,300.00  163.00  source word  100.00")
    expect output.contains("est. 2 h 00 min") and not output.contains("To match")
  })
}

const day_book = "Shut the off-site lid. Now sign the hand-made day-book. Shut the off-site lid.\n"

test "pages and characters are compared from a spreadsheet with notes, totals and clients"
    with scenarios {
  alder = `"rate": 2, "words": 5, "hyphens": "split", "round_up_to": 0.5`
  birke = `"rate": 0.05, "spaces": "ignored", "hyphens": "ignored", "repeat_discount": 50`
  offers = listed([
    offer("Alder", alder, per: "page"),
    offer("Birke", birke, per: "character", of: "translation"),
  ])
  jobs = "note;Client;note;hours;source_words;source_characters_without_spaces;"
    + "translated_characters_without_spaces;translated_words\r\n"
    + "a;Alder;b;2,5;500;2500;3000;\r\n"
    + ";ALDER;;1,5;300;;;\r\n"
    + ";Birke;;4;2000;10000;12000;\r\n"
    + "Total;;;8;2800;12500;15000;0\r\n"
    + ";;;;;;;\r\n"
  with_files(Files { text: day_book, offers, jobs }, () => {
    expect run_compare("--pace-by-client") == printed("""
      Offers by estimated earnings per working hour
      #  Client     Per hour        Fee      Billed  Unit                  Rate
      1  Alder   est. 107.69       7.00        3.50  source page           2.00
      2  Birke    est. 86.15  est. 3.20  est. 64.00  translated character  0.05

      Rates that would earn the same
                 Alder, per            Birke, per
      To match  source page  translated character
      Alder               -           est. 0.0625
      Birke       est. 1.60                     -

      Counts by each client's rules
      Client  Counted                                 In all  In repeats  Discount  Per unit
      Alder   words, split at hyphens                     17           5        0%         5
      Birke   characters without spaces, no hyphens  est. 75     est. 22       50%         1

      What the estimates (est.) rest on
      Time: est. 0 h 03 min for 13 source words, at 350 an hour, as in 3 past jobs.
      Time for Alder: est. 0 h 04 min, at 200 an hour, as in 2 past jobs for them.
      Length: 120.0% of the source's characters without spaces, as in 2 past jobs.
      """)
  })
}

test "every table is printed for two raised fees and a target" with scenarios {
  offers = listed([
    offer("Alder", `"rate": 0.2, "minimum_fee": 5`),
    offer("Cedro", `"rate": 0.1, "minimum_fee": 6`, of: "translation"),
  ])
  jobs = "hours,source_words,translated_words\n5,1300,1560\n"
  with_files(Files { text: day_book, offers, jobs }, () => {
    expect run_compare("--target 45") == printed("""
      Offers by estimated earnings per working hour
      #  Client     Per hour             Fee      Billed  Unit             Rate
      1  Cedro   est. 120.00  est. min. 6.00  est. 16.00  translated word  0.10
      2  Alder   est. 100.00       min. 5.00       13.00  source word      0.20
      Minimum for Cedro: est. 16.00 at 0.10 would pay only est. 1.60.
      Minimum for Alder: 13.00 at 0.20 would pay only 2.60.

      Rates that would earn the same
                     Cedro, per   Alder, per
      To match  translated word  source word
      Cedro                   -  est. 0.4616
      Alder         est. 0.3125            -

      Rates that would earn 45.00 an hour
      Client  Unit                    Rate
      Cedro   translated word  est. 0.1407
      Alder   source word      est. 0.1731

      Counts by each client's rules
      Client  Counted   In all  In repeats  Discount  Per unit
      Cedro   words    est. 16      est. 5        0%         1
      Alder   words         13           4        0%         1

      What the estimates (est.) rest on
      Time: est. 0 h 03 min for 13 source words, at 260 an hour, as in 1 past job.
      Length: 120.0% of the source's words, as in 1 past job.
      """)
  })
}
