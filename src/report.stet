// Lays out what the commands print.
import unicode
import ./counting
import ./document { Count, Document }

pub fn plain_counts(text: Document) -> Text {
  rows: List<List<Text>> = [
    ["", "In all", "In repeats"],
    count_row("Sentences", text.count_sentences()),
    count_row("Words", text.count(counting.plain_words)),
    count_row("Characters with spaces", text.count(counting.with_spaces)),
    count_row("Characters without spaces", text.count(counting.without_spaces)),
  ]
  unicode.format_table(rows, [:left, :right, :right])
}

fn count_row(title: Str, count: Count) -> List<Text> {
  [title, count.total().with_commas(), count.repeated.with_commas()]
}

pub fn repeats(text: Document) -> Text {
  rows: List<List<Text>> = text.repeats().map((wording, times) => [times.with_commas(), wording])
  if rows.is_empty() { return "No sentence is repeated.\n" }

  unicode.format_table([["Repeats", "Sentence"]] + rows, [:right, :left])
}
