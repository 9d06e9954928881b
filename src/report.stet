// Lays out what the commands print.
import unicode
import ./counting { Measure }
import ./sentences

pub fn plain_counts(paragraphs: [Text]) -> Text {
  rows: List<List<Text>> = [
    ["Words", total(paragraphs, counting.plain_words).with_commas()],
    ["Characters with spaces", total(paragraphs, counting.with_spaces).with_commas()],
    ["Characters without spaces", total(paragraphs, counting.without_spaces).with_commas()],
    [
      "Sentences",
      paragraphs.sum(paragraph => sentences.sentences_of(paragraph).size).with_commas(),
    ],
  ]
  unicode.format_table(rows, [:left, :right])
}

fn total(paragraphs: [Text], measure: Measure) -> Int {
  paragraphs.sum(paragraph => measure.count(counting.kinds_of(paragraph)))
}
