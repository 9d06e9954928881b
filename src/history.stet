// Reads her past jobs, and works out from them how fast she works and how much a text grows.
import csv
import unicode
import ./counting { Measure }

pub type Hours = Decimal(2)

type HoursWorked = Hours where it > 0
type Length = Int where it >= 1

// A blank cell is something that she didn't record.
data Job {
  pair: Text?,
  client: Text? = none,
  hours: HoursWorked?,
  source_words: Length?,
  translated_words: Length?,
  source_characters: Length?,
  translated_characters: Length?,
  source_characters_without_spaces: Length?,
  translated_characters_without_spaces: Length?,
}

Job is csv.Csv

// Unlike a job's figure, a total can be 0, which is a spreadsheet's sum of an empty column.
data Totals {
  hours: Hours?,
  source_words: Int?,
  translated_words: Int?,
  source_characters: Int?,
  translated_characters: Int?,
  source_characters_without_spaces: Int?,
  translated_characters_without_spaces: Int?,
}

Totals is csv.Csv

// The jobs of one language pair.
pub type History { jobs: List<Job>, has_clients: Bool }

// In `jobs` past jobs, `source` words or characters came to `outcome`. These are totals, so a long
// job weighs more than a short one.
pub data Ratio { source: Length, outcome: Length, jobs: Size }

pub type BadHistory { pub message: Text }

// With no `pair`, all the jobs have to be in the same one. Without `reads_clients`, no job has a
// client, and that column is ignored like any other.
pub fn History.read(text: Str, pair: Str?, reads_clients: Bool = false) -> History {
  // It has all the jobs in the pair that she asked for, and never mixes two pairs.
  claim if succeeds and read_jobs(text, reads_clients) returns all {
    match pair {
      some(wanted) => result.jobs == all.filter(job => job.is_in(wanted))
      none => result.jobs == all and every job in all { job.is_in(all[0].pair else "") }
    }
  }

  claim if succeeds { result.has_clients == reads_clients }

  jobs = read_jobs(text, reads_clients) catch e { fail BadHistory { message: "{e}" } }
  if jobs.is_empty() { fail BadHistory { message: "there are no past jobs" } }

  pairs = Set.of(jobs.map(job => job.pair_key())).keys()
  listed = pairs.map(key => if key.is_empty() { "(blank)" } else { key }).join(", ")
  if pair is some(wanted) {
    key = unicode.name_key(wanted)
    if not pairs.has(key) {
      fail BadHistory { message: "no job's pair is {wanted}, only {listed}" }
    }

    return History { jobs: jobs.filter(job => job.pair_key() == key), has_clients: reads_clients }
  }

  if pairs.size > 1 {
    fail BadHistory { message: "choose one of these with --pair: {listed}" }
  }

  History { jobs, has_clients: reads_clients }
}

spec fn Job.is_in(self, pair: Str) -> Bool {
  unicode.name_key(@pair else "") == unicode.name_key(pair)
}

data NoClientColumn {}

NoClientColumn is Shown {
  fn text(self) -> LogLine { "--pace-by-client needs a column headed client" }
}

fn read_jobs(text: Str, reads_clients: Bool = false) -> List<Job> {
  known = csv.column_names<Job>()
  columns = known.filter(name => reads_clients or name != "client")
  separator = separator_of(text, columns)
  options = csv.RecordOptions {
    allow_missing: known.map(name => name[..]),
    trim_cells: true,
    decimal_mark: if separator == ';' { :comma } else { :point },
  }

  numbered = number_other_headings(text, separator, columns)
  var rows = csv.named_reader(numbered, separator), jobs = List<Job>()
  rows.rename_columns(heading => column_of(heading))
  if reads_clients and not rows.names.has("client") { fail NoClientColumn {} }

  last = last_row_number(text, separator)
  while rows.next() {
    if is_blank(rows.row) { continue }
    if rows.row_number == last and is_row_of_totals(rows, options, jobs) { continue }

    jobs.push(rows.decode<Job>(options))
  }

  jobs
}

fn is_blank(row: [Text]) -> Bool { row.all(cell => cell.is_blank()) }

// Returns the number of the last row that isn't blank.
fn last_row_number(text: Str, separator: csv.Separator) -> Size? {
  var rows = csv.reader(text, separator), last: Size? = none
  while rows.next() {
    if not is_blank(rows.row) { last = rows.row_number }
  }

  last
}

fn is_row_of_totals(last: csv.Reader, options: csv.RecordOptions, above: [Job]) -> Bool {
  row = last.decode<Totals>(options) catch _ { return false }  // It's then refused as a job.
  columns: List<(Int?, List<Int?>)> = [
    (row.hours?.units, above.map(job => job.hours?.units)),
    (row.source_words, above.map(job => job.source_words)),
    (row.translated_words, above.map(job => job.translated_words)),
    (row.source_characters, above.map(job => job.source_characters)),
    (row.translated_characters, above.map(job => job.translated_characters)),
    (row.source_characters_without_spaces, above.map(job => job.source_characters_without_spaces)),
    (
      row.translated_characters_without_spaces,
      above.map(job => job.translated_characters_without_spaces),
    ),
  ]
  given = columns.filter(((total, _)) => total is not none)

  above.size >= 2
    and not given.is_empty()
    and given.all(((total, figures)) => total == Int.of(figures.sum(figure => i128(figure else 0))))
}

const separators: List<csv.Separator> = [',', ';', '\t', '|']

// The guess stands unless another separator finds more of `columns`.
fn separator_of(text: Str, columns: [Text]) -> csv.Separator {
  var best = csv.guess_separator(text)
  for other in separators {
    if count_found(text, other, columns) > count_found(text, best, columns) { best = other }
  }

  best
}

fn count_found(text: Str, separator: csv.Separator, columns: [Text]) -> Size {
  var header = csv.reader(text, separator)
  _ = header.next() catch _ { return 0 }  // Quoted cells only parse with their own separator.
  header.row.count(heading => columns.has(column_of(heading)))
}

fn column_of(heading: Str) -> Text {
  key = unicode.name_key(heading)
  if unicode.words(key).join(" ") is "language pair" | "language_pair" { "pair" } else { key }
}

// The reader refuses two columns with one heading, even if neither is among `columns`.
fn number_other_headings(text: Str, separator: csv.Separator, columns: [Text]) -> Text {
  var header = csv.reader(text, separator), changes = List<csv.Change>()
  if not header.next() { return text }

  // Beside a column that's headed "pair", one with another name for it is ignored.
  has_pair = header.row.any(heading => unicode.name_key(heading) == "pair")
  for at, heading in header.row {
    column = if has_pair { unicode.name_key(heading) } else { column_of(heading) }
    if not columns.has(column) { changes.push(:set(header.row_number, at, "{at} {heading}")) }
  }

  csv.with_changes(text, csv.Writer.for_programs(separator), changes) catch csv.MissingRow(_) {
    panic("the header was just read")
  }
}

fn Job.pair_key(self) -> Text { unicode.name_key(@pair else "") }

// Compares source words with the hundredths of an hour that they took.
pub fn History.pace(self) -> Ratio {
  claim if succeeds { @has_pace(result) }
  claim succeeds == can_pool(@jobs.map(job => job.words_and_time()))

  pool(@jobs.map(job => (job.source_words, job.hours?.units)), "source_words and hours")
}

// Returns her pace on this client's jobs, if two or more of them have both figures.
pub fn History.pace_for(self, client: Str) -> Ratio? {
  claim if succeeds { @has_pace_for(client, result) }

  // It's never refused where her usual pace isn't.
  claim if can_pool(@jobs.map(job => job.words_and_time())) { succeeds }

  if not @has_clients { return none }

  key = unicode.name_key(client)
  figures: List<(Length?, Length?)> = @jobs
    .filter(job => unicode.name_key(job.client else "") == key)
    .map(job => (job.source_words, job.hours?.units))
  if figures.count(figure => figure is (some(_), some(_))) < 2 { return none }

  proof fewer_jobs_total_less(@jobs, client)
  pool(figures, "source_words and hours")
}

// Compares sources with their translations. Words and characters each have their own ratio, since
// a German translation, say, has fewer words than its English source but more characters.
pub fn History.growth(self, measure: Measure) -> Ratio {
  claim if succeeds { @has_growth(measure, result) }
  claim succeeds == can_pool(@jobs.map(job => job.lengths_in(measure)))

  (column, lengths) = match measure {
    :words(_) => ("words", @jobs.map(job => (job.source_words, job.translated_words)))
    :characters(rules) if rules.counts_spaces =>
      ("characters", @jobs.map(job => (job.source_characters, job.translated_characters)))
    :characters(_) => (
      "characters_without_spaces",
      @jobs.map(
        job => (job.source_characters_without_spaces, job.translated_characters_without_spaces)
      ),
    )
  }

  pool(lengths, "source_{column} and translated_{column}")
}

// A job counts only if it has both figures, or the totals would be of different jobs.
fn pool(figures: [(Length?, Length?)], columns: Str) -> Ratio {
  claim if succeeds { is_total_of(figures, result) }
  claim succeeds == can_pool(figures)

  too_large = BadHistory { message: "the totals of {columns} are too large" }
  var source = 0, outcome = 0, jobs: Size = 0
  for figure in figures {
    (some(job_source), some(job_outcome)) = figure else continue
    source = source.checked_add(job_source) else fail too_large
    outcome = outcome.checked_add(job_outcome) else fail too_large
    jobs += 1
  }

  if jobs == 0 {
    fail BadHistory { message: "an estimate needs a past job with both {columns}" }
  }

  Ratio { source, outcome, jobs }
}

pub spec fn History.has_pace(self, ratio: Ratio) -> Bool {
  is_total_of(@jobs.map(job => job.words_and_time()), ratio)
}

pub spec fn History.has_pace_for(self, client: Str, pace: Ratio?) -> Bool {
  if not @has_clients { return pace is none }

  figures = @jobs.filter(job => job.is_for(client)).map(job => job.words_and_time())
  match pace {
    some(ratio) => ratio.jobs >= 2 and is_total_of(figures, ratio)
    none => figures.count(figure => figure is (some(_), some(_))) < 2
  }
}

spec fn Job.is_for(self, client: Str) -> Bool {
  unicode.name_key(@client else "") == unicode.name_key(client)
}

proof fn fewer_jobs_total_less(jobs: [Job], client: Str) {
  decreases jobs.size

  spec all = jobs.map(job => job.words_and_time())
  spec theirs = jobs.filter(job => job.is_for(client)).map(job => job.words_and_time())
  claim total_source(theirs) <= total_source(all) and total_outcome(theirs) <= total_outcome(all)

  if not jobs.is_empty() { fewer_jobs_total_less(jobs[..jobs.size - 1], client) }
}

pub spec fn History.has_growth(self, measure: Measure, ratio: Ratio) -> Bool {
  is_total_of(@jobs.map(job => job.lengths_in(measure)), ratio)
}

spec fn Job.words_and_time(self) -> (Length?, Length?) { (@source_words, @hours?.units) }

// The rule for hyphens makes no difference, since she doesn't record lengths both ways.
spec fn Job.lengths_in(self, measure: Measure) -> (Length?, Length?) {
  :characters(rules) = measure else return (@source_words, @translated_words)
  if rules.counts_spaces { return (@source_characters, @translated_characters) }

  (@source_characters_without_spaces, @translated_characters_without_spaces)
}

spec fn is_total_of(figures: [(Length?, Length?)], ratio: Ratio) -> Bool {
  ratio.source == total_source(figures)
    and ratio.outcome == total_outcome(figures)
    and ratio.jobs == figures.count(figure => figure is (some(_), some(_)))
}

// Some job has both figures, and the totals aren't too large to hold.
spec fn can_pool(figures: [(Length?, Length?)]) -> Bool {
  figures.any(figure => figure is (some(_), some(_)))
    and total_source(figures) <= Int.max_value()
    and total_outcome(figures) <= Int.max_value()
}

spec fn total_source(figures: [(Length?, Length?)]) -> Int {
  figures.sum(figure => if figure is (some(source), some(_)) { source } else { 0 })
}

spec fn total_outcome(figures: [(Length?, Length?)]) -> Int {
  figures.sum(figure => if figure is (some(_), some(outcome)) { outcome } else { 0 })
}
