fn problem(text: Str, pair: Str? = none) -> Text {
  _ = History.read(text, pair).pace() catch e { return e.message }
  "none"
}

test "ratios are of totals, over the jobs that have both figures" {
  history = History.read(
    """
      Job, Hours, source_words, translated_words
      Manual, 9.5, 3000, 2700
      Letter, 0.5, 100,
      Leaflet, , 500, 600
      ,,,
      """,
    none,
  )
  expect history.pace() == Ratio { source: 3100, outcome: 1000, jobs: 2 }
  expect history.growth(counting.plain_words) == Ratio { source: 3500, outcome: 3300, jobs: 2 }
  expect history.growth(counting.with_spaces) fails BadHistory {
    message: "an estimate needs a past job with both source_characters and translated_characters",
  }
}

test "characters have one ratio with spaces and another without" {
  header = "source_characters,translated_characters,"
    + "source_characters_without_spaces,translated_characters_without_spaces"
  history = History.read("{header}\n600,700,500,605", none)
  expect history.growth(counting.with_spaces) == Ratio { source: 600, outcome: 700, jobs: 1 }
  expect history.growth(counting.without_spaces) == Ratio { source: 500, outcome: 605, jobs: 1 }
}

test "language pairs are never mixed" {
  text = "pair,hours,source_words\nen-de,1,300\nde-en,1,400\nEN-DE,1,200\n,1,900"
  expect History.read(text, "En-De").pace() == Ratio { source: 500, outcome: 200, jobs: 2 }
  expect problem(text) == "choose one of these with --pair: en-de, de-en, (blank)"
  expect problem(text, "fr-de") == "no job's pair is fr-de, only en-de, de-en, (blank)"
}

test "a heading is found with a no-break space beside it, so its pairs aren't mixed" {
  expect problem("Pair\u{a0},hours,source_words\nen-de,2,600\nde-en,1,900")
    == "choose one of these with --pair: en-de, de-en"
}

test "other columns are ignored, even if two have one heading" {
  history = History.read("note,hours,{each("note", "Note")},source_words\na,2,b,600", none)
  expect history.pace() == Ratio { source: 600, outcome: 200, jobs: 1 }
}

test "commas and line breaks in other headings don't hide the semicolons" {
  others = List.filled_by(3, at => "\"client, \"\"name\"\" {at}\";\"due\ndate {at}\";").join("")
  history = History.read("note;{others}hours;source_words\n7;7;7;7;7;7;7;2,5;600\n", none)
  expect history.pace() == Ratio { source: 600, outcome: 250, jobs: 1 }
}

table Heading | text: Str {
  note        | "note"
  capital     | "Note"
  blank       | ""
  numbered    | "1 note"
  client      | "Client"
  near_miss   | "hours billed"
  quoted      | "\"client, \"\"name\"\"\""
  two_lines   | "\"due\ndate\""
}

test "other columns, and a heading's case and spaces, never change the jobs" (
  before: List<Heading>,
  after: List<Heading>,
) {
  space = each("", " ", "\u{a0}", "\u{3000}")
  separator = each(",", ";")
  known = ["PAIR", "Hours", "source_words"].map(name => "{space}{name}{space}")
  header = before.map(it => Text(it.text)) + known + after.map(it => Text(it.text))
  row = before.map(_ => "7") + ["en-de", "2", "600"] + after.map(_ => "7")
  text = "\u{feff}{header.join(separator)}\n{row.join(separator)}\n"
  expect read_jobs(text) == read_jobs("pair,hours,source_words\nen-de,2,600")

  // A mistake is still reported on its own line.
  expect problem(text.replace("600", "many")).ends_with("line {text.count("\n")}")
}

test "a column that's used can't be there twice" {
  expect problem("hours,source_words,{each("hours", "Hours\u{a0}")}\n1,300,2")
    == "two columns have the same name, on line 1"
}

test "a spreadsheet's semicolons and decimal commas are read" {
  history = History.read("\u{feff}hours;source_words\r\n2,5;1000\r\n", none)
  expect history.pace() == Ratio { source: 1000, outcome: 250, jobs: 1 }
}

test "a figure that's out of range or ambiguous is refused with its line" {
  row = each("0,300", "-1,300", "1:30,300", "1,0", "1,1.000", `1,"1,000"`, "1,1,000", "1,many")
  expect problem("hours,source_words\n1,300\n{row}").contains("line 3")
  expect problem("hours;source_words\n{each("1;1.000", "1;1,000")}").contains("line 2")
}

test "a history that can't give a pace is refused" {
  expect problem(each("", "hours,source_words\n")) == "there are no past jobs"
  expect problem("time,source_words\n1,300")
    == "an estimate needs a past job with both source_words and hours"
  expect problem("hours,source_words\n1,9223372036854775807\n1,1")
    == "the totals of source_words and hours are too large"
  expect problem("hours,source_words\n92233720368547758,1\n1,1")
    == "the totals of source_words and hours are too large"
}

type Figure = Int where 1 <= it <= 3  // With so few, a row is often a sum by chance.

// Its figures are in the order of `figure_columns`, and its hours are in hundredths.
data PastJob { pair: Pair, figures: [Figure?; 7] }

table Pair | text: Str {
  blank    | ""
  german   | "en-de"
  french   | "en-fr"
}

const figure_columns = "hours,source_words,translated_words,source_characters,"
  + "translated_characters,source_characters_without_spaces,translated_characters_without_spaces"

// The ignored column has a number that's the sum of nothing.
fn row_of(pair: Pair, figures: [Int?]) -> Text {
  var cells: List<Text> = ["7", pair.text]
  for column, figure in figures {
    cells.push(match figure {
      none => ""
      some(hundredths) if column == 0 => Hours.units(hundredths).text()
      some(length) => "{length}"
    })
  }

  "{cells.join(",")}\n"
}

fn PastJob.row(self) -> Text { row_of(@pair, List.filled_by(7, column => @figures[column])) }

fn PastJob.job(self) -> Job {
  Job {
    pair: if @pair == :blank { none } else { @pair.text },
    hours: @figures[0].map(hundredths => Hours.units(hundredths)),
    source_words: @figures[1],
    translated_words: @figures[2],
    source_characters: @figures[3],
    translated_characters: @figures[4],
    source_characters_without_spaces: @figures[5],
    translated_characters_without_spaces: @figures[6],
  }
}

fn sheet_of(jobs: [PastJob]) -> Text {
  "number,pair,{figure_columns}\n{jobs.map(job => job.row()).join("")}"
}

fn sum_of(jobs: [PastJob], column: Int) -> Int { jobs.sum(job => job.figures[column] else 0) }

test "a history with a row of totals has just the jobs above it" (
  one: PastJob,
  other: PastJob,
  more: List<PastJob>,
  pair: Pair,
  is_summed: [Bool; 7],
) {
  jobs = [one, other] + more
  blank = each("", "\n", " ,,,,,,,,\n,,,,,,,,")
  for always in 0..7 {
    sums: List<Int?> = List.filled_by(7, column => {
      if column == always or is_summed[column] { sum_of(jobs, column) } else { none }
    })

    text = "{sheet_of(jobs)}{blank}\n{row_of(pair, sums)}{blank}"
    expect read_jobs(text) == jobs.map(job => job.job())
    expect read_jobs(text.replace(",", ";").replace(".", ",")) == jobs.map(job => job.job())
  }
}

test "a row of sums is a job if one is out, or it isn't last, or it's below fewer than two" (
  jobs: List<PastJob>,
) {
  sums: List<Int?> = List.filled_by(7, column => Length.of(sum_of(jobs, column)))
  for column in 0..7 {
    for wrong in [sum_of(jobs, column) - 1, sum_of(jobs, column) + 1].filter(it => it >= 1) {
      var near = copy sums
      near[column] = wrong
      expect read_jobs(sheet_of(jobs) + row_of(:blank, near)).size == jobs.size + 1
    }
  }

  no_figures = row_of(:blank, List.filled_by(7, _ => none))
  expect read_jobs(sheet_of(jobs) + no_figures).size == jobs.size + 1
  expect read_jobs(sheet_of(jobs) + row_of(:blank, sums) + no_figures).size == jobs.size + 2
  if jobs.size < 2 {
    expect read_jobs(sheet_of(jobs) + row_of(:blank, sums)).size == jobs.size + 1
  }
}

test "only a row of totals may have a 0, and any other mistake in it is refused" {
  above = "hours,source_words,translated_words\n1,300,\n2,400,\n"
  expect read_jobs("{above}3,700,0").size == 2
  expect problem("{above}{each("3,701,0", "0,700,", "3,700,-1", "3:00,700,")}").ends_with("line 4")
}

test "a row with too many cells is refused below the totals too" {
  expect problem("hours,source_words\n1,300\n2,400\n3,700\n,,,")
    == "a row has a different number of cells than the header, on line 5"
}

test "sums that are too large to hold aren't mistaken for totals" {
  most = Int.max_value()
  expect read_jobs("source_words\n{most}\n{most}\n{most}\n{each(most, most - 2)}").size == 4
}

table PairHeading | text: Str {
  short           | "pair"
  spaced          | "language pair"
  underscored     | "language_pair"
  capitals        | " Language Pair\u{a0}"
  shouted         | "\u{3000}LANGUAGE_PAIR "
  no_break        | "Language\u{a0}pair"
  two_lines       | "\"Language \npair\""
}

type FewHeadings = List<Heading> where it.size <= 8
type FewPairs = List<Pair> where it.size <= 16

test "jobs in two pairs are never pooled, under any of the headings" (
  others: FewHeadings,
  pairs: FewPairs,
) {
  heading = each(PairHeading.all)
  separator = each(",", ";")
  before = others.map(it => "{it.text}{separator}").join("")
  var text = "{before}{heading.text}{separator}hours{separator}source_words\n"
  for pair in pairs {
    text.add((others.map(_ => "7") + [Text(pair.text), "1", "300\n"]).join(separator))
  }

  expect problem(text).starts_with("choose one of these") == pairs.any(pair => pair != pairs[0])
  for pair in pairs {
    expect History.read(text, pair.text).pace().jobs == pairs.count(other => other == pair)
  }

  // A mistake is still reported on its own line.
  if not pairs.is_empty() {
    expect problem("{text.trim_suffix("300\n")}many").ends_with("line {text.count("\n")}")
  }
}

test "a language pair column is ignored beside a pair column, and refused beside its like" {
  other = each(PairHeading.all.filter(it => it != :short)).text
  plain = read_jobs("pair,hours\nen-de,1")
  expect read_jobs("{other},Pair,{other},hours\nen-fr,en-de,en-it,1") == plain
  expect problem("language_pair,{other},hours\nen-de,en-fr,1")
    == "two columns have the same name, on line 1"
}

test "a client's pace is of their jobs that have both figures, if there are two" {
  text = """
    hours, CLIENT ,source_words
    1,Élan,100
    3,e\u{301}LAN\u{a0},900
    5,Élan,
    2,Elan,700
    ,Elan,800
    1,,300
    1,,400
    """
  history = History.read(text, none, reads_clients: true)
  expect history.pace_for(" élan") == Ratio { source: 1000, outcome: 400, jobs: 2 }
  expect history.pace_for(each("Elan", "Birke")) is none
  expect history.pace() == Ratio { source: 2400, outcome: 800, jobs: 5 }
  expect History.read(text, none).pace_for("Élan") is none
}

test "a row of totals isn't a client's job, even with their name" {
  text = "client;hours;source_words\nAlder;1,5;100\nBirke;2;300\nAlder;3,5;400"
  expect History.read(text, none, reads_clients: true).pace_for("Alder") is none
}

test "the client column has to be there once if it's read, though it may be blank" {
  expect History.read("client,hours\n,1", none, reads_clients: true) succeeds
  expect History.read(
    "{each("clients", "client name")},hours\nA,1",
    none,
    reads_clients: true,
  ) fails BadHistory { message: "--pace-by-client needs a column headed client" }

  twice = "client,Client,hours\nA,B,1"
  expect read_jobs(twice) == read_jobs("hours\n1")
  expect History.read(twice, none, reads_clients: true) fails BadHistory {
    message: "two columns have the same name, on line 1",
  }
}
