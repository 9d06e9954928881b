pub fn problem(text: Str, pair: Str? = none) -> Text {
  _ = History.read(text, pair).pace() catch e { return e.message }
  "none"
}

test "ratios are of totals, over the jobs that have both figures" {
  history = History.read(
    """
      Job, Hours, source_words, translated_words
      Manual, 9.5, 3000, 2700
      Letter, 0.5, 100,
      Leaflet, , 500, 600
      ,,,
      """,
    none,
  )
  expect history.pace() == Ratio { source: 3100, outcome: 1000, jobs: 2 }
  expect history.growth(counting.plain_words) == Ratio { source: 3500, outcome: 3300, jobs: 2 }
  expect history.growth(counting.with_spaces) fails BadHistory {
    message: "an estimate needs a past job with both source_characters and translated_characters",
  }
}

test "characters have one ratio with spaces and another without" {
  header = "source_characters,translated_characters,"
    + "source_characters_without_spaces,translated_characters_without_spaces"
  history = History.read("{header}\n600,700,500,605", none)
  expect history.growth(counting.with_spaces) == Ratio { source: 600, outcome: 700, jobs: 1 }
  expect history.growth(counting.without_spaces) == Ratio { source: 500, outcome: 605, jobs: 1 }
}

test "language pairs are never mixed" {
  text = "pair,hours,source_words\nen-de,1,300\nde-en,1,400\nEN-DE,1,200\n,1,900"
  expect History.read(text, "En-De").pace() == Ratio { source: 500, outcome: 200, jobs: 2 }
  expect problem(text) == "choose one of these with --pair: en-de, de-en, (blank)"
  expect problem(text, "fr-de") == "no job's pair is fr-de, only en-de, de-en, (blank)"
}

test "a history that can't give a pace is refused" {
  expect problem(each("", "hours,source_words\n")) == "there are no past jobs"
  expect problem("time,source_words\n1,300")
    == "an estimate needs a past job with both source_words and hours"
  expect problem("hours,source_words\n1,9223372036854775807\n1,1")
    == "the totals of source_words and hours are too large"
  expect problem("hours,source_words\n92233720368547758,1\n1,1")
    == "the totals of source_words and hours are too large"
}

test "a client's pace is of their jobs that have both figures, if there are two" {
  text = """
    hours, CLIENT ,source_words
    1,Élan,100
    3,e\u{301}LAN\u{a0},900
    5,Élan,
    2,Elan,700
    ,Elan,800
    1,,300
    1,,400
    """
  history = History.read(text, none, reads_clients: true)
  expect history.pace_for(" élan") == Ratio { source: 1000, outcome: 400, jobs: 2 }
  expect history.pace_for(each("Elan", "Birke")) is none
  expect history.pace() == Ratio { source: 2400, outcome: 800, jobs: 5 }
  expect History.read(text, none).pace_for("Élan") is none
}

test "a row of totals isn't a client's job, even with their name" {
  text = "client;hours;source_words\nAlder;1,5;100\nBirke;2;300\nAlder;3,5;400"
  expect History.read(text, none, reads_clients: true).pace_for("Alder") is none
}
