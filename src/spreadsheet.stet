// Reads her past jobs from a spreadsheet that's saved as CSV.
import csv
import unicode

pub type Hours = Decimal(2)

type HoursWorked = Hours where it > 0
pub type Length = Int where it >= 1

// A blank cell is something that she didn't record.
pub data Row<Time, Count> {
  pair: Text?,
  client: Text? = none,
  hours: Time?,
  source_words: Count?,
  translated_words: Count?,
  source_characters: Count?,
  translated_characters: Count?,
  source_characters_without_spaces: Count?,
  translated_characters_without_spaces: Count?,
}

Row<Time: csv.Csv, Count: csv.Csv> is csv.Csv

pub type Job = Row<HoursWorked, Length>

// Unlike a job's figure, a total can be 0, which is a spreadsheet's sum of an empty column.
type Totals = Row<Hours, Int>

// Returns the cells that can be added up. The two functions turn them into whole numbers.
fn Row.figures(self, from_time: fn(Time) -> Int, from_count: fn(Count) -> Int) -> [Int?; 7] {
  [
    @hours.map(from_time),
    @source_words.map(from_count),
    @translated_words.map(from_count),
    @source_characters.map(from_count),
    @translated_characters.map(from_count),
    @source_characters_without_spaces.map(from_count),
    @translated_characters_without_spaces.map(from_count),
  ]
}

pub data NoClientColumn {}

NoClientColumn is Shown {
  fn text(self) -> LogLine { "--pace-by-client needs a column headed client" }
}

// Without `reads_clients`, no job has a client, and that column is ignored like any other.
pub fn read_jobs(text: Str, reads_clients: Bool = false) -> List<Job> {
  separator = separator_of(text, reads_clients)
  options = csv.RecordOptions {
    allow_missing: columns.map(name => name[..]),
    trim_cells: true,
    decimal_mark: if separator == ';' { :comma } else { :point },
  }

  (numbered, names) = read_header(text, separator, reads_clients)
  var rows = csv.named_reader(numbered, separator), jobs = List<Job>()
  rows.rename_columns(heading => names.get(heading) else heading)
  if reads_clients and not rows.names.has("client") { fail NoClientColumn {} }

  last = last_row_number(text, separator)
  while rows.next() {
    if is_blank(rows.row) { continue }
    if rows.row_number == last and is_row_of_totals(rows, options, jobs) { continue }

    jobs.push(rows.decode<Job>(options))
  }

  jobs
}

fn is_blank(row: [Text]) -> Bool { row.all(cell => cell.is_blank()) }

// Returns the number of the last row that isn't blank.
fn last_row_number(text: Str, separator: csv.Separator) -> Size? {
  var rows = csv.reader(text, separator), last: Size? = none
  while rows.next() {
    if not is_blank(rows.row) { last = rows.row_number }
  }

  last
}

fn is_row_of_totals(last: csv.Reader, options: csv.RecordOptions, above: [Job]) -> Bool {
  row = last.decode<Totals>(options) catch _ { return false }  // It's then refused as a job.
  totals = row.figures(hours => hours.units, count => count)
  if above.size < 2 or totals.all(total => total is none) { return false }

  jobs = above.map(job => job.figures(hours => hours.units, count => count))
  for column, total in totals {
    if total is some(given) and jobs.sum(figures => i128(figures[column] else 0)) != given {
      return false
    }
  }

  true
}

const columns: List<Text> = csv.column_names<Job>()

type Meaning =
  | column(Text)  // one of `columns`
  | spare_pair  // another name for the pair, which is ignored beside a column that's headed "pair"
  | other

// Returns what each of the headings means.
fn meanings_of(headings: [Text], reads_clients: Bool) -> List<Meaning> {
  keys = headings.map(heading => unicode.name_key(heading))
  has_pair = keys.has("pair")
  keys.map(key => {
    if unicode.words(key).join(" ") is "language pair" | "language_pair" {
      return if has_pair { Meaning.spare_pair } else { :column("pair") }
    }

    if columns.has(key) and (reads_clients or key != "client") { :column(key) } else { :other }
  })
}

// The reader refuses two columns with one heading, even if both are to be ignored. So this returns
// the text with a number in each such heading, and then the column for each of the rest.
fn read_header(
  text: Str,
  separator: csv.Separator,
  reads_clients: Bool,
) -> (Text, Map<Text, Text>) {
  var header = csv.reader(text, separator), changes = List<csv.Change>(), names = Map<Text, Text>()
  if not header.next() { return (text, names) }

  for at, meaning in meanings_of(header.row, reads_clients) {
    heading = header.row[at]
    match meaning {
      :column(name) => names[heading] = name
      :spare_pair | :other => changes.push(:set(header.row_number, at, "{at} {heading}"))
    }
  }

  numbered = csv.with_changes(
    text,
    csv.Writer.for_programs(separator),
    changes,
  ) catch csv.MissingRow(_) {
    panic("the header was just read")
  }

  (numbered, names)
}

const separators: List<csv.Separator> = [',', ';', '\t', '|']

// The guess stands unless another separator finds more headings that mean something.
fn separator_of(text: Str, reads_clients: Bool) -> csv.Separator {
  var best = csv.guess_separator(text)
  for other in separators {
    if count_found(text, other, reads_clients) > count_found(text, best, reads_clients) {
      best = other
    }
  }

  best
}

fn count_found(text: Str, separator: csv.Separator, reads_clients: Bool) -> Size {
  var header = csv.reader(text, separator)
  _ = header.next() catch _ { return 0 }  // Quoted cells only parse with their own separator.
  meanings_of(header.row, reads_clients).count(meaning => meaning != :other)
}
