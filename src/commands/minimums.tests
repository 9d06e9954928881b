// Tests of minimum fees.
import server/scenarios { write_file }
import ../main { Files, example, listed, offer, printed, run_compare, with_files }

// She does 100 words an hour, and a translation has a tenth more of them.
const two_jobs = "hours,source_words,translated_words\n2,300,330\n3,200,220\n"

test "a raised fee is marked, and explained under the ranking" with scenarios {
  offers =
    listed([offer("Birke", `"rate": 1.35, "round_up_to": 1, "minimum_fee": 30`, per: "line")])
  with_files(Files { offers, jobs: two_jobs }, () => {
    expect run_compare() == printed("""
      Offers by estimated earnings per working hour
      #  Client     Per hour         Fee  Billed  Unit         Rate
      1  Birke   est. 150.00  min. 30.00    2.00  source line  1.35
      Minimum for Birke: 2.00 at 1.35 would pay only 2.70.

      Counts by each client's rules
      Client  Counted                 In all  In repeats  Discount  Per unit
      Birke   characters with spaces     107          25        0%        55

      What the estimates (est.) rest on
      Time: est. 0 h 12 min for 20 source words, at 100 an hour, as in 2 past jobs.
      """)
  })
}

test "a minimum is compared with the fee after its discount" with scenarios {
  terms = `"rate": 0.2, "repeat_discount": 70, "minimum_fee": 3.31, "extra_minutes": 18`
  offers = listed([offer("Alder", terms)])
  with_files(Files { offers, jobs: two_jobs }, () => {
    expect run_compare() == printed("""
      Offers by estimated earnings per working hour
      #  Client   Per hour        Fee  Billed  Unit         Rate
      1  Alder   est. 6.62  min. 3.31   16.50  source word  0.20
      Minimum for Alder: 16.50 at 0.20 would pay only 3.30.

      Counts by each client's rules
      Client  Counted  In all  In repeats  Discount  Per unit
      Alder   words        20           5       70%         1

      What the estimates (est.) rest on
      Time: est. 0 h 12 min for 20 source words, at 100 an hour, as in 2 past jobs.
      Time for Alder: est. 0 h 30 min, at 100 an hour, as in 2 past jobs, including 18 min extra.
      """)
  })
}

test "a fee that rounds to its minimum isn't raised" with scenarios {
  offers = listed([offer("Alder", `"rate": 0.1998, "minimum_fee": 4`)])
  with_files(Files { offers, jobs: two_jobs }, () => {
    expect run_compare() == printed("""
      Offers by estimated earnings per working hour
      #  Client    Per hour   Fee  Billed  Unit           Rate
      1  Alder   est. 20.00  4.00   20.00  source word  0.1998

      Counts by each client's rules
      Client  Counted  In all  In repeats  Discount  Per unit
      Alder   words        20           5        0%         1

      What the estimates (est.) rest on
      Time: est. 0 h 12 min for 20 source words, at 100 an hour, as in 2 past jobs.
      """)
  })
}

test "a rate for the target leaves out a minimum that would earn it" with scenarios {
  offers = listed([offer("Alder", `"rate": 0.1234, "minimum_fee": 1250.5`)])
  with_files(Files { offers, jobs: two_jobs }, () => {
    expect run_compare("--target 45") == printed("""
      Offers by estimated earnings per working hour
      #  Client       Per hour            Fee  Billed  Unit           Rate
      1  Alder   est. 6,252.50  min. 1,250.50   20.00  source word  0.1234
      Minimum for Alder: 20.00 at 0.1234 would pay only 2.47.

      Rates that would earn 45.00 an hour
      Client  Unit              Rate
      Alder   source word  est. 0.45

      Counts by each client's rules
      Client  Counted  In all  In repeats  Discount  Per unit
      Alder   words        20           5        0%         1

      What the estimates (est.) rest on
      Time: est. 0 h 12 min for 20 source words, at 100 an hour, as in 2 past jobs.
      """)
  })
}

test "a minimum that's below the fee changes nothing" with scenarios {
  offers = listed([
    offer("Birke", `"rate": 1.35, "round_up_to": 1, "minimum_fee": 0`, per: "line"),
    offer("Alder", `"rate": 0.2, "minimum_fee": 3.99`),
    offer("Cedro", `"rate": 0.15`, of: "translation"),
  ])
  with_files(Files { offers, jobs: two_jobs }, () => {
    expect run_compare("--target 45") == printed("""
      Offers by estimated earnings per working hour
      #  Client    Per hour        Fee      Billed  Unit             Rate
      1  Alder   est. 20.00       4.00       20.00  source word      0.20
      2  Cedro   est. 16.50  est. 3.30  est. 22.00  translated word  0.15
      3  Birke   est. 13.50       2.70        2.00  source line      1.35

      Rates that would earn the same
                 Alder, per       Cedro, per   Birke, per
      To match  source word  translated word  source line
      Alder               -      est. 0.1819         2.00
      Cedro     est. 0.1650                -    est. 1.65
      Birke          0.1350      est. 0.1228            -

      Rates that would earn 45.00 an hour
      Client  Unit                    Rate
      Alder   source word        est. 0.45
      Cedro   translated word  est. 0.4091
      Birke   source line        est. 4.50

      Counts by each client's rules
      Client  Counted                  In all  In repeats  Discount  Per unit
      Alder   words                        20           5        0%         1
      Cedro   words                   est. 22      est. 5        0%         1
      Birke   characters with spaces      107          25        0%        55

      What the estimates (est.) rest on
      Time: est. 0 h 12 min for 20 source words, at 100 an hour, as in 2 past jobs.
      Length: 110.0% of the source's words, as in 2 past jobs.
      """)
  })
}

test "minimums reorder the example, and a translation's is still an estimate" with scenarios {
  with_files(example, () => {
    write_file(
      "offers",
      example.offers
        .replace("1.35", `1.35, "minimum_fee": 30`)
        .replace("1500", `1500, "minimum_fee": 35`),
    )
    expect run_compare().stdout.starts_with("""
      Offers by estimated earnings per working hour
      #  Client    Per hour              Fee     Billed  Unit              Rate
      1  Cedro   est. 66.71  est. min. 35.00  est. 0.58  translated page  36.00
      2  Birke   est. 57.18       min. 30.00      16.00  source line       1.35
      3  Alder   est. 44.58            23.39     146.20  source word       0.16
      Minimum for Cedro: est. 0.58 at 36.00 would pay only est. 20.88.
      Minimum for Birke: 16.00 at 1.35 would pay only 21.60.

      Rates that would earn the same
                     Cedro, per   Birke, per   Alder, per
      To match  translated page  source line  source word
      Cedro                   -  est. 2.1875  est. 0.2394
      Birke        est. 51.7242            -       0.2052
      Alder        est. 40.3311       1.4620            -
      """)
  })
}

test "a minimum that's out of range is refused, and so is one that's too large" with scenarios {
  (minimum, message) = each(
    ("-1", "minimum_fee"),
    ("30.005", "minimum_fee"),
    ("90000000000000000", "a figure is too large"),
  )
  offers = listed([offer("Alder", `"rate": 0.2, "minimum_fee": ` + minimum)])
  with_files(Files { offers, jobs: two_jobs }, () => {
    result = run_compare()
    expect result.exit_code == 1 and result.stdout == "" and result.stderr.contains(message)
  })
}
