// Lays out what the commands print.
import unicode
import ./counting { Kind }

pub fn plain_counts(kinds: [Kind]) -> Text {
  rows: List<List<Text>> = [
    ["Words", counting.plain_words.count(kinds).with_commas()],
    ["Characters with spaces", counting.with_spaces.count(kinds).with_commas()],
    ["Characters without spaces", counting.without_spaces.count(kinds).with_commas()],
  ]
  unicode.format_table(rows, [:left, :right])
}
