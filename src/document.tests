import ./samples { Edge, words }

test "only the later appearances of a sentence are repeats" {
  expect words("Close the lid. Now wait. Close the lid.\n\nClose the lid.")
    == Count { first: 5, repeated: 6 }
  expect words("") == Count { first: 0, repeated: 0 }
}

test "spacing, wrapping and encoding don't hide a repeat" {
  again = each("Un  café\nnoir.", "Un cafe\u{301} noir.", "Un\u{a0}ca\u{ad}fé noir.")
  expect words("Un café noir. {again}") == Count { first: 3, repeated: 3 }
}

test "the encoding of an accent before a stop doesn't hide a repeat" {
  expect words("Vem cá. Fecha a tampa.\n\nVem ca\u{301}. Fecha a tampa.")
    == Count { first: 5, repeated: 5 }
}

test "a sentence that differs at all is new" {
  other = each("Add 2 eggs.", "Add 3 eggs!", "ADD 3 eggs.", "Add 3 eggs, please.")
  expect words("Add 3 eggs. {other}").repeated == 0
}

test "a half-width stop repeats a full-width one, and is listed as it's written" {
  expect Document.read("水を入れる。水を入れる｡", :wrapped).repeats()
    == Map.of_pairs([("水を入れる｡", 1)])
}

test "a half-width stop is read as a full-width one, even where a text has both" (
  edges: List<(Edge, Bool)>,
) {
  mixed = edges.map(((edge, is_half)) => if is_half { "{edge.text}｡" } else { "{edge.text}。" })
  for gap in ["", "Smith", "\n"] {
    text = mixed.join(gap)
    one = Document.read(text, :wrapped).sentences
    other = Document.read(text.replace("｡", "。"), :wrapped).sentences
    expect one.map(it => (it.kinds, it.is_repeat)) == other.map(it => (it.kinds, it.is_repeat))
  }
}

// Spellings with the same number are the same to a reader, and the others only look alike.
table Spelling | text: Str     | number: Int {
  composed     | "café"        | 0
  decomposed   | "cafe\u{301}" | 0
  unaccented   | "cafe"        | 1
  capital      | "Café"        | 2
  with_comma   | "café,"       | 3
  hyphenated   | "ca-fé"       | 4
  run_together | "cafécafé"    | 5
  squared      | "m²"          | 6
  numbered     | "m2"          | 7
}

fn short_sentences() -> List<List<Spelling>> {
  Spelling.all.flat_map(first => [[first]] + Spelling.all.map(second => [first, second]))
}

test "two sentences have one wording just when they have the same words in the same order" {
  gap = each(" ", "  ", "\t", "\u{a0}")
  for one in short_sentences() {
    wording = wording_of(one.map(word => word.text).join(" "))
    for other in short_sentences() {
      is_same = one.map(word => word.number) == other.map(word => word.number)
      expect (wording_of(other.map(word => word.text).join(gap) + gap) == wording) == is_same
    }
  }
}

test "a repeat is counted as it was written, and not as its first appearance was" {
  expect Document.read("Go on.\n\nGo   on.", :wrapped).count(counting.with_spaces)
    == Count { first: 6, repeated: 8 }
}

test "the list of repeats leaves out each first appearance" {
  text = Document.read("Go on. Now wait. Go on. Stop here. Now wait. Go on.", :wrapped)
  expect text.repeats() == Map.of_pairs([("Go on.", 2), ("Now wait.", 1)])
  expect text.count_sentences() == Count { first: 3, repeated: 3 }
}

table Sample | text: Str          | words: Int | characters: Int {
  lid        | "Close the lid."   | 3          | 12
  lid_again  | "Close the lid!"   | 3          | 12
  doctor     | "Ask Dr. Müller."  | 3          | 13
  other      | "Ask Dr. Ng then." | 4          | 13
}

test "counts match a model that knows the sentences" (samples: List<(Sample, Bool)>) {
  var text = "", seen = List<Sample>(), first_words = 0, all_words = 0, repeated_characters = 0
  for (sample, ends_paragraph) in samples {
    text.add(sample.text)
    text.add(if ends_paragraph { "\n\n" } else { " " })
    all_words += sample.words
    if seen.has(sample) {
      repeated_characters += sample.characters
    } else {
      first_words += sample.words
    }

    seen.push(sample)
  }

  expect words(text).first == first_words and words(text).total() == all_words
  expect Document.read(text, :wrapped).count(counting.without_spaces).repeated
    == repeated_characters
}

// The model counts each paragraph whole, and knows nothing of sentences.
fn counts_add_up(text: Str, layout: Layout) -> Bool {
  document = Document.read(text, layout)
  whole = paragraphs.paragraphs_of(text, layout).map(paragraph => kinds_of(paragraph))
  every_measure().all(measure => {
    document.count(measure).total() == whole.sum(kinds => Int(measure.count(kinds)))
  })
}

fn every_measure() -> List<Measure> {
  var measures = List<Measure>()
  for hyphens in [false, true] {
    measures.push(:words(counting.WordRules { splits_at_hyphens: hyphens }))
    for counts_spaces in [false, true] {
      measures.push(:characters(counting.CharacterRules { counts_spaces, counts_hyphens: hyphens }))
    }
  }

  measures
}

test "the sentences add up to the paragraphs, whatever is around a stop" {
  stop = each(
    ". ",
    "? ",
    "。",
    "！ ",
    "｡",
    "．",
    "る．",
    "։ ",
    ". » ",
    "雨?",
    "?雨",
    "。」「",
    "る．」「",
  )
  for before in Edge.all {
    for after in Edge.all {
      text = "water{before.text}{stop}{after.text}Smith"
      expect counts_add_up(text, :wrapped)
    }
  }
}

test "the sentences add up to the paragraphs, in any mix of edges" (
  edges: List<Edge>,
  layout: Layout,
) {
  expect counts_add_up(edges.map(edge => edge.text).join(""), layout)
}

test "the sentences add up to the paragraphs, in any text" (parts: List<Text>, layout: Layout) {
  expect counts_add_up(parts.join(each("", "? ", "。")), layout)
}

table Mark  | text: Str {
  list      | "、"
  comma     | "，"
  semicolon | "；"
  colon     | "："
}

table Item   | text: Str   | joined: Int | split: Int {
  name       | "Word"      | 1           | 1
  number     | "120"       | 1           | 1
  compound   | "E-Mail"    | 1           | 2
  ideographs | "翻訳"      | 2           | 2
  bracketed  | "「Excel」" | 1           | 1
  sign       | "%"         | 0           | 0
}

test "a list with wide marks is one sentence, with all of its items' words" (
  items: List<(Mark, Item)>,
) {
  text = "PDF{items.map(((mark, item)) => "{mark.text}{item.text}").join("")}"
  list = Document.read(text, :wrapped)
  split: Measure = :words(counting.WordRules { splits_at_hyphens: true })
  expect list.count(counting.plain_words).total() == 1 + items.sum(((_, item)) => item.joined)
  expect list.count(split).total() == 1 + items.sum(((_, item)) => item.split)
  expect list.count(counting.without_spaces).total() == text.char_count()
  expect list.sentences.size == 1
}
