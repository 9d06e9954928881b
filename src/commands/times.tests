// Tests of an offer's own time, which comes from its fields or from `--pace-by-client`.
import server/scenarios { write_file }
import ../main { Files, example, listed, offer, printed, refused, run_compare, with_files }

test "offers that pay the same by the hour share a place, whatever their fees" with scenarios {
  offers = listed([
    offer("Alder", `"rate": 0.2, "repeat_time": 0, "repeat_discount": 100`),
    offer("Birke", `"rate": 0.25, "extra_minutes": 3`),
    offer("Cedro", `"rate": 0.2`),
    offer("Dahl", `"rate": 0.3, "extra_minutes": 12`),
  ])
  with_files(Files { offers }, () => {
    expect run_compare() == printed("""
      Offers by estimated earnings per working hour
      #  Client    Per hour   Fee  Billed  Unit         Rate
      1  Alder   est. 20.00  3.00   15.00  source word  0.20
      1  Birke   est. 20.00  5.00   20.00  source word  0.25
      1  Cedro   est. 20.00  4.00   20.00  source word  0.20
      4  Dahl    est. 15.00  6.00   20.00  source word  0.30

      Rates that would earn the same
                 Alder, per   Birke, per   Cedro, per    Dahl, per
      To match  source word  source word  source word  source word
      Alder               -    est. 0.25    est. 0.20    est. 0.40
      Birke       est. 0.20            -    est. 0.20    est. 0.40
      Cedro       est. 0.20    est. 0.25            -    est. 0.40
      Dahl        est. 0.15  est. 0.1875    est. 0.15            -

      Counts by each client's rules
      Client  Counted  In all  In repeats  Discount  Per unit
      Alder   words        20           5      100%         1
      Birke   words        20           5        0%         1
      Cedro   words        20           5        0%         1
      Dahl    words        20           5        0%         1

      What the estimates (est.) rest on
      Time: est. 0 h 12 min for 20 source words, at 100 an hour, as in 1 past job.
      Time for Alder: est. 0 h 09 min, at 100 an hour, as in 1 past job, with repeats at 0%.
      Time for Birke: est. 0 h 15 min, at 100 an hour, as in 1 past job, including 3 min extra.
      Time for Dahl: est. 0 h 24 min, at 100 an hour, as in 1 past job, including 12 min extra.
      """)
  })
}

test "twenty minutes in a portal put the example's best offer last" with scenarios {
  with_files(example, () => {
    write_file("offers", example.offers.replace(": 70", `: 70, "extra_minutes": 20`))
    expect run_compare("--target 45") == printed("""
      Offers by estimated earnings per working hour
      #  Client    Per hour         Fee     Billed  Unit              Rate
      1  Birke   est. 41.16       21.60      16.00  source line       1.35
      2  Cedro   est. 39.79  est. 20.88  est. 0.58  translated page  36.00
      3  Alder   est. 27.26       23.39     146.20  source word       0.16

      Rates that would earn the same
                 Birke, per       Cedro, per   Alder, per
      To match  source line  translated page  source word
      Birke               -     est. 37.2414  est. 0.2417
      Cedro     est. 1.3050                -  est. 0.2336
      Alder     est. 0.8941     est. 24.6638            -

      Rates that would earn 45.00 an hour
      Client  Unit                     Rate
      Birke   source line       est. 1.4756
      Cedro   translated page  est. 40.7061
      Alder   source word       est. 0.2641

      Counts by each client's rules
      Client  Counted                      In all  In repeats  Discount  Per unit
      Birke   characters with spaces          872         178        0%        55
      Cedro   characters without spaces  est. 859    est. 175        0%     1,500
      Alder   words, split at hyphens         170          34       70%         1

      What the estimates (est.) rest on
      Time: est. 0 h 32 min for 163 source words, at 311 an hour, as in 3 past jobs.
      Time for Alder: est. 0 h 52 min, at 311 an hour, as in 3 past jobs, including 20 min extra.
      Length: 119.7% of the source's characters without spaces, as in 3 past jobs.
      """)
  })
}

test "a time that's out of range is refused, and so is one that's too large" with scenarios {
  (field, message) = each(
    (`"repeat_time": 120`, "repeat_time"),
    (`"extra_minutes": -1`, "extra_minutes"),
    (`"extra_minutes": 9223372036854775807`, "a figure is too large"),
  )
  with_files(Files { offers: listed([offer("Alder", `"rate": 0.2, ` + field)]) }, () => {
    result = run_compare()
    expect result.exit_code == 1 and result.stdout == "" and result.stderr.contains(message)
  })
}

const jobs_by_client = """
  Client,pair,hours,source_words,translated_words
  Alder,en-de,10,1000,1200
  ALDER ,en-de,30,1000,
  Alder,en-fr,1,5000,5000
  Birke,en-de,5,2000,2100
  Birke,en-de,,3000,3300
  ,en-de,5,1000,
  Total,,51,13000,11600
  """

test "--pace-by-client gives a client with two timed jobs in the pair their own pace"
    with scenarios {
  offers = listed([
    offer("Alder", `"rate": 0.3, "repeat_time": 20, "extra_minutes": 6`, of: "translation"),
    offer("Birke", `"rate": 0.2`),
    offer("Cedro", `"rate": 0.18`),
  ])
  with_files(Files { offers }, () => {
    expect run_compare("--pace-by-client")
      == refused("jobs: --pace-by-client needs a column headed client")

    write_file("jobs", jobs_by_client)
    expect run_compare("--pair en-de --pace-by-client") == printed("""
      Offers by estimated earnings per working hour
      #  Client    Per hour        Fee      Billed  Unit             Rate
      1  Birke   est. 20.00       4.00       20.00  source word      0.20
      2  Cedro   est. 18.00       3.60       20.00  source word      0.18
      3  Alder   est. 15.71  est. 6.60  est. 22.00  translated word  0.30

      Rates that would earn the same
                 Birke, per   Cedro, per       Alder, per
      To match  source word  source word  translated word
      Birke               -         0.20      est. 0.3819
      Cedro            0.18            -      est. 0.3437
      Alder     est. 0.1573  est. 0.1573                -

      Counts by each client's rules
      Client  Counted   In all  In repeats  Discount  Per unit
      Birke   words         20           5        0%         1
      Cedro   words         20           5        0%         1
      Alder   words    est. 22      est. 5        0%         1

      What the estimates (est.) rest on
      Time: est. 0 h 12 min for 20 source words, at 100 an hour, as in 4 past jobs.
      Time for Alder: est. 0 h 26 min, at 50 an hour, as in 2 past jobs for them, with repeats at 20%, including 6 min extra.
      Length: 110.0% of the source's words, as in 3 past jobs.
      """)
  })
}

test "without the option, and with the defaults written out, no offer has its own time"
    with scenarios {
  offers = listed([
    offer("Alder", `"rate": 0.3, "extra_minutes": 0, "repeat_time": 100`),
    offer("Birke", `"rate": 0.2`),
  ])
  with_files(Files { offers }, () => {
    write_file("jobs", jobs_by_client)
    expect run_compare("--pair en-de") == printed("""
      Offers by estimated earnings per working hour
      #  Client    Per hour   Fee  Billed  Unit         Rate
      1  Alder   est. 30.00  6.00   20.00  source word  0.30
      2  Birke   est. 20.00  4.00   20.00  source word  0.20

      Rates that would earn the same
                 Alder, per   Birke, per
      To match  source word  source word
      Alder               -         0.30
      Birke            0.20            -

      Counts by each client's rules
      Client  Counted  In all  In repeats  Discount  Per unit
      Alder   words        20           5        0%         1
      Birke   words        20           5        0%         1

      What the estimates (est.) rest on
      Time: est. 0 h 12 min for 20 source words, at 100 an hour, as in 4 past jobs.
      """)
  })
}
