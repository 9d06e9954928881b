// Reads her past jobs from a spreadsheet that's saved as CSV.
import csv
import unicode

pub type Hours = Decimal(2)

type HoursWorked = Hours where it > 0
pub type Length = Int where it >= 1

// A blank cell is something that she didn't record.
pub data Job {
  pair: Text?,
  client: Text? = none,
  hours: HoursWorked?,
  source_words: Length?,
  translated_words: Length?,
  source_characters: Length?,
  translated_characters: Length?,
  source_characters_without_spaces: Length?,
  translated_characters_without_spaces: Length?,
}

Job is csv.Csv

// Unlike a job's figure, a total can be 0, which is a spreadsheet's sum of an empty column.
data Totals {
  hours: Hours?,
  source_words: Int?,
  translated_words: Int?,
  source_characters: Int?,
  translated_characters: Int?,
  source_characters_without_spaces: Int?,
  translated_characters_without_spaces: Int?,
}

Totals is csv.Csv

pub data NoClientColumn {}

NoClientColumn is Shown {
  fn text(self) -> LogLine { "--pace-by-client needs a column headed client" }
}

// Without `reads_clients`, no job has a client, and that column is ignored like any other.
pub fn read_jobs(text: Str, reads_clients: Bool = false) -> List<Job> {
  known = csv.column_names<Job>()
  columns = known.filter(name => reads_clients or name != "client")
  separator = separator_of(text, columns)
  options = csv.RecordOptions {
    allow_missing: known.map(name => name[..]),
    trim_cells: true,
    decimal_mark: if separator == ';' { :comma } else { :point },
  }

  numbered = number_other_headings(text, separator, columns)
  var rows = csv.named_reader(numbered, separator), jobs = List<Job>()
  rows.rename_columns(heading => column_of(heading))
  if reads_clients and not rows.names.has("client") { fail NoClientColumn {} }

  last = last_row_number(text, separator)
  while rows.next() {
    if is_blank(rows.row) { continue }
    if rows.row_number == last and is_row_of_totals(rows, options, jobs) { continue }

    jobs.push(rows.decode<Job>(options))
  }

  jobs
}

fn is_blank(row: [Text]) -> Bool { row.all(cell => cell.is_blank()) }

// Returns the number of the last row that isn't blank.
fn last_row_number(text: Str, separator: csv.Separator) -> Size? {
  var rows = csv.reader(text, separator), last: Size? = none
  while rows.next() {
    if not is_blank(rows.row) { last = rows.row_number }
  }

  last
}

fn is_row_of_totals(last: csv.Reader, options: csv.RecordOptions, above: [Job]) -> Bool {
  row = last.decode<Totals>(options) catch _ { return false }  // It's then refused as a job.
  columns: List<(Int?, List<Int?>)> = [
    (row.hours?.units, above.map(job => job.hours?.units)),
    (row.source_words, above.map(job => job.source_words)),
    (row.translated_words, above.map(job => job.translated_words)),
    (row.source_characters, above.map(job => job.source_characters)),
    (row.translated_characters, above.map(job => job.translated_characters)),
    (row.source_characters_without_spaces, above.map(job => job.source_characters_without_spaces)),
    (
      row.translated_characters_without_spaces,
      above.map(job => job.translated_characters_without_spaces),
    ),
  ]
  given = columns.filter(((total, _)) => total is not none)

  above.size >= 2
    and not given.is_empty()
    and given.all(((total, figures)) => total == Int.of(figures.sum(figure => i128(figure else 0))))
}

const separators: List<csv.Separator> = [',', ';', '\t', '|']

// The guess stands unless another separator finds more of `columns`.
fn separator_of(text: Str, columns: [Text]) -> csv.Separator {
  var best = csv.guess_separator(text)
  for other in separators {
    if count_found(text, other, columns) > count_found(text, best, columns) { best = other }
  }

  best
}

fn count_found(text: Str, separator: csv.Separator, columns: [Text]) -> Size {
  var header = csv.reader(text, separator)
  _ = header.next() catch _ { return 0 }  // Quoted cells only parse with their own separator.
  header.row.count(heading => columns.has(column_of(heading)))
}

fn column_of(heading: Str) -> Text {
  key = unicode.name_key(heading)
  if unicode.words(key).join(" ") is "language pair" | "language_pair" { "pair" } else { key }
}

// The reader refuses two columns with one heading, even if neither is among `columns`.
fn number_other_headings(text: Str, separator: csv.Separator, columns: [Text]) -> Text {
  var header = csv.reader(text, separator), changes = List<csv.Change>()
  if not header.next() { return text }

  // Beside a column that's headed "pair", one with another name for it is ignored.
  has_pair = header.row.any(heading => unicode.name_key(heading) == "pair")
  for at, heading in header.row {
    column = if has_pair { unicode.name_key(heading) } else { column_of(heading) }
    if not columns.has(column) { changes.push(:set(header.row_number, at, "{at} {heading}")) }
  }

  csv.with_changes(text, csv.Writer.for_programs(separator), changes) catch csv.MissingRow(_) {
    panic("the header was just read")
  }
}
