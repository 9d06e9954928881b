import ./history { BadHistory, History, Ratio, problem }

test "other columns are ignored, even if two have one heading" {
  history = History.read("note,hours,{each("note", "Note")},source_words\na,2,b,600", none)
  expect history.pace() == Ratio { source: 600, outcome: 200, jobs: 1 }
}

test "commas and line breaks in other headings don't hide the semicolons" {
  others = List.filled_by(3, at => "\"client, \"\"name\"\" {at}\";\"due\ndate {at}\";").join("")
  history = History.read("note;{others}hours;source_words\n7;7;7;7;7;7;7;2,5;600\n", none)
  expect history.pace() == Ratio { source: 600, outcome: 250, jobs: 1 }
}

table Heading | text: Str {
  note        | "note"
  capital     | "Note"
  blank       | ""
  numbered    | "1 note"
  client      | "Client"
  near_miss   | "hours billed"
  quoted      | "\"client, \"\"name\"\"\""
  two_lines   | "\"due\ndate\""
}

test "other columns, and a heading's case and spaces, never change the jobs" (
  before: List<Heading>,
  after: List<Heading>,
) {
  space = each("", " ", "\u{a0}", "\u{3000}")
  separator = each(",", ";")
  known = ["PAIR", "Hours", "source_words"].map(name => "{space}{name}{space}")
  header = before.map(it => Text(it.text)) + known + after.map(it => Text(it.text))
  row = before.map(_ => "7") + ["en-de", "2", "600"] + after.map(_ => "7")
  text = "\u{feff}{header.join(separator)}\n{row.join(separator)}\n"
  expect read_jobs(text) == read_jobs("pair,hours,source_words\nen-de,2,600")

  // A mistake is still reported on its own line.
  expect problem(text.replace("600", "many")).ends_with("line {text.count("\n")}")
}

test "a column that's used can't be there twice" {
  expect problem("hours,source_words,{each("hours", "Hours\u{a0}")}\n1,300,2")
    == "two columns have the same name, on line 1"
}

test "a heading is found with a no-break space beside it, so its pairs aren't mixed" {
  expect problem("Pair\u{a0},hours,source_words\nen-de,2,600\nde-en,1,900")
    == "choose one of these with --pair: en-de, de-en"
}

table Pair | text: Str {
  blank    | ""
  german   | "en-de"
  french   | "en-fr"
}

table PairHeading | text: Str {
  short           | "pair"
  spaced          | "language pair"
  underscored     | "language_pair"
  capitals        | " Language Pair\u{a0}"
  shouted         | "\u{3000}LANGUAGE_PAIR "
  no_break        | "Language\u{a0}pair"
  two_lines       | "\"Language \npair\""
}

type FewHeadings = List<Heading> where it.size <= 8
type FewPairs = List<Pair> where it.size <= 16

test "jobs in two pairs are never pooled, under any of the headings" (
  others: FewHeadings,
  pairs: FewPairs,
) {
  heading = each(PairHeading.all)
  separator = each(",", ";")
  before = others.map(it => "{it.text}{separator}").join("")
  var text = "{before}{heading.text}{separator}hours{separator}source_words\n"
  for pair in pairs {
    text.add((others.map(_ => "7") + [Text(pair.text), "1", "300\n"]).join(separator))
  }

  expect problem(text).starts_with("choose one of these") == pairs.any(pair => pair != pairs[0])
  for pair in pairs {
    expect History.read(text, pair.text).pace().jobs == pairs.count(other => other == pair)
  }

  // A mistake is still reported on its own line.
  if not pairs.is_empty() {
    expect problem("{text.trim_suffix("300\n")}many").ends_with("line {text.count("\n")}")
  }
}

test "a language pair column is ignored beside a pair column, and refused beside its like" {
  other = each(PairHeading.all.filter(it => it != :short)).text
  plain = read_jobs("pair,hours\nen-de,1")
  expect read_jobs("{other},Pair,{other},hours\nen-fr,en-de,en-it,1") == plain
  expect problem("language_pair,{other},hours\nen-de,en-fr,1")
    == "two columns have the same name, on line 1"
}

test "the client column has to be there once if it's read, though it may be blank" {
  expect History.read("client,hours\n,1", none, reads_clients: true) succeeds
  expect History.read(
    "{each("clients", "client name")},hours\nA,1",
    none,
    reads_clients: true,
  ) fails BadHistory { message: "--pace-by-client needs a column headed client" }

  twice = "client,Client,hours\nA,B,1"
  expect read_jobs(twice) == read_jobs("hours\n1")
  expect History.read(twice, none, reads_clients: true) fails BadHistory {
    message: "two columns have the same name, on line 1",
  }
}

test "a spreadsheet's semicolons and decimal commas are read" {
  history = History.read("\u{feff}hours;source_words\r\n2,5;1000\r\n", none)
  expect history.pace() == Ratio { source: 1000, outcome: 250, jobs: 1 }
}

test "a figure that's out of range or ambiguous is refused with its line" {
  row = each("0,300", "-1,300", "1:30,300", "1,0", "1,1.000", `1,"1,000"`, "1,1,000", "1,many")
  expect problem("hours,source_words\n1,300\n{row}").contains("line 3")
  expect problem("hours;source_words\n{each("1;1.000", "1;1,000")}").contains("line 2")
}

type Figure = Int where 1 <= it <= 3  // With so few, a row is often a sum by chance.

// Its figures are in the order of `figure_columns`, and its hours are in hundredths.
data PastJob { pair: Pair, figures: [Figure?; 7] }

const figure_columns = "hours,source_words,translated_words,source_characters,"
  + "translated_characters,source_characters_without_spaces,translated_characters_without_spaces"

// The ignored column has a number that's the sum of nothing.
fn row_of(pair: Pair, figures: [Int?]) -> Text {
  var cells: List<Text> = ["7", pair.text]
  for column, figure in figures {
    cells.push(match figure {
      none => ""
      some(hundredths) if column == 0 => Hours.units(hundredths).text()
      some(length) => "{length}"
    })
  }

  "{cells.join(",")}\n"
}

fn PastJob.row(self) -> Text { row_of(@pair, List.filled_by(7, column => @figures[column])) }

fn PastJob.job(self) -> Job {
  Job {
    pair: if @pair == :blank { none } else { @pair.text },
    hours: @figures[0].map(hundredths => Hours.units(hundredths)),
    source_words: @figures[1],
    translated_words: @figures[2],
    source_characters: @figures[3],
    translated_characters: @figures[4],
    source_characters_without_spaces: @figures[5],
    translated_characters_without_spaces: @figures[6],
  }
}

fn sheet_of(jobs: [PastJob]) -> Text {
  "number,pair,{figure_columns}\n{jobs.map(job => job.row()).join("")}"
}

fn sum_of(jobs: [PastJob], column: Int) -> Int { jobs.sum(job => job.figures[column] else 0) }

test "a history with a row of totals has just the jobs above it" (
  one: PastJob,
  other: PastJob,
  more: List<PastJob>,
  pair: Pair,
  is_summed: [Bool; 7],
) {
  jobs = [one, other] + more
  blank = each("", "\n", " ,,,,,,,,\n,,,,,,,,")
  for always in 0..7 {
    sums: List<Int?> = List.filled_by(7, column => {
      if column == always or is_summed[column] { sum_of(jobs, column) } else { none }
    })

    text = "{sheet_of(jobs)}{blank}\n{row_of(pair, sums)}{blank}"
    expect read_jobs(text) == jobs.map(job => job.job())
    expect read_jobs(text.replace(",", ";").replace(".", ",")) == jobs.map(job => job.job())
  }
}

test "a row of sums is a job if one is out, or it isn't last, or it's below fewer than two" (
  jobs: List<PastJob>,
) {
  sums: List<Int?> = List.filled_by(7, column => Length.of(sum_of(jobs, column)))
  for column in 0..7 {
    for wrong in [sum_of(jobs, column) - 1, sum_of(jobs, column) + 1].filter(it => it >= 1) {
      var near = copy sums
      near[column] = wrong
      expect read_jobs(sheet_of(jobs) + row_of(:blank, near)).size == jobs.size + 1
    }
  }

  no_figures = row_of(:blank, List.filled_by(7, _ => none))
  expect read_jobs(sheet_of(jobs) + no_figures).size == jobs.size + 1
  expect read_jobs(sheet_of(jobs) + row_of(:blank, sums) + no_figures).size == jobs.size + 2
  if jobs.size < 2 {
    expect read_jobs(sheet_of(jobs) + row_of(:blank, sums)).size == jobs.size + 1
  }
}

test "only a row of totals may have a 0, and any other mistake in it is refused" {
  above = "hours,source_words,translated_words\n1,300,\n2,400,\n"
  expect read_jobs("{above}3,700,0").size == 2
  expect problem("{above}{each("3,701,0", "0,700,", "3,700,-1", "3:00,700,")}").ends_with("line 4")
}

test "a row with too many cells is refused below the totals too" {
  expect problem("hours,source_words\n1,300\n2,400\n3,700\n,,,")
    == "a row has a different number of cells than the header, on line 5"
}

test "sums that are too large to hold aren't mistaken for totals" {
  most = Int.max_value()
  expect read_jobs("source_words\n{most}\n{most}\n{most}\n{each(most, most - 2)}").size == 4
}
