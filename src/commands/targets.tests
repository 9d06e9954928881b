// Tests of `--target`.
import server/scenarios { write_file }
import ../main { Files, example, listed, offer, printed, refused, run_compare, with_files }

test "a rate for the target is enough both before its fee is rounded and after" with scenarios {
  offers =
    listed([offer("Alder", `"rate": 0.2003`), offer("Birke", `"rate": 0.2, "extra_minutes": 1`)])
  with_files(Files { offers }, () => {
    expect run_compare("--target 20.02") == printed("""
      Offers by estimated earnings per working hour
      #  Client    Per hour   Fee  Billed  Unit           Rate
      1  Alder   est. 20.05  4.01   20.00  source word  0.2003
      2  Birke   est. 18.46  4.00   20.00  source word    0.20

      Rates that would earn the same
                 Alder, per   Birke, per
      To match  source word  source word
      Alder               -  est. 0.2173
      Birke     est. 0.1848            -

      Rates that would earn 20.02 an hour
      Client  Unit                Rate
      Alder   source word  est. 0.2003
      Birke   source word  est. 0.2169

      Counts by each client's rules
      Client  Counted  In all  In repeats  Discount  Per unit
      Alder   words        20           5        0%         1
      Birke   words        20           5        0%         1

      What the estimates (est.) rest on
      Time: est. 0 h 12 min for 20 source words, at 100 an hour, as in 1 past job.
      Time for Birke: est. 0 h 13 min, at 100 an hour, as in 1 past job, including 1 min extra.
      """)
  })
}

test "a single offer has a rate for the target, unless that's too large" with scenarios {
  with_files(Files {}, () => {
    expect run_compare("--target 0.01").stdout
      .contains("Alder   source word  est. 0.0003\n\nCounts")

    write_file("jobs", "hours,source_words\n1,1\n")
    expect run_compare("--target 90000000000000000")
      == refused("a figure is too large: check the offers and the history")
  })
}

test "a target that isn't an amount above 0 exits with 2" with scenarios {
  target = each("0", "0.00", "-45", "45.001", "1.000", "1e2", "45,50", "much", "")
  with_files(example, () => {
    result = run_compare("--target {target}")
    expect result.exit_code == 2 and result.stdout == "" and result.stderr.contains("target")
  })
}
