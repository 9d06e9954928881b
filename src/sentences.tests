test "a stop, a question mark or an exclamation mark ends a sentence" {
  expect sentences_of(`It rains.  Does it? Yes! Élise knows`)
    == ["It rains.  ", "Does it? ", "Yes! ", "Élise knows"]
  expect sentences_of("It was 1999. (We left.) ¿Qué pasa?")
    == ["It was 1999. ", "(We left.) ", "¿Qué pasa?"]
  expect sentences_of("雨です。寒いですか？はい。") == ["雨です。", "寒いですか？", "はい。"]
  expect sentences_of("Идёт дождь. Мы дома.") == ["Идёт дождь. ", "Мы дома."]
}

test "a doubtful break isn't taken" {
  sentence = each(
    "Ask Dr. Smith or Prof. Jones.",
    "Ask (Amb. Smith) first.",
    "Ask J. R. Smith.",
    "Ask E\u{301}. Zola.",
    "Use a tool, e.g. Trados.",
    "Deckel bzw. Kanne inkl. Sieb reinigen.",
    "Er kam am 13. Mai.",
    "Ludwig XIV. Bourbon kam.",
    "1. Switch it off.",
    "See para. 5 of the law.",
    "Wait... Now go.",
    `"Stop!" she said.`,
    `"Stop!" Ann said.`,
    "« Arrête ! » Elle partit.",
    "Open example.org/?Page=2 now.",
    "Ask the Archbp.\u{a0}Smith.",
  )
  expect sentences_of(sentence) == [sentence]
}

test "a sentence doesn't end inside a character" {
  sentence = each("It rains. \u{301}Go", "雨です！\u{fe0f}寒い", "water\u{600}。Smith")
  expect sentences_of(sentence) == [sentence]
}

// With or without their accents, these make abbreviations, initials and ordinary words.
table Letter | text: Str {
  c          | "c"
  a          | "a"
  acute      | "á"
  caron      | "č"
  capital    | "É"
  numeral    | "Í"
  two_marks  | "ệ"
  hangul     | "한"
  hyphen     | "-"
}

test "the encoding of accents never changes where a sentence ends" {
  start = each(Letter.all).text
  for middle in Letter.all {
    for last in Letter.all {
      for word in ["{start}{last.text}", "{start}{middle.text}{last.text}"] {
        paragraph = "Now {word}. {unicode.upper(word)} goes on."
        expect sentences_of(unicode.nfd(paragraph))
          == sentences_of(paragraph).map(sentence => unicode.nfd(sentence))
      }
    }
  }
}

table Edge  | text: Str {
  word      | "water"
  name      | "Smith"
  title     | "Dr"
  stop      | ". "
  question  | "?"
  wide_stop | "。"
  quote     | "»"
  space     | " "
  accent    | "\u{301}"
}

test "the sentences are the whole paragraph" (edges: List<Edge>) {
  paragraph = edges.map(edge => edge.text).join("")
  expect sentences_of(paragraph).join("") == paragraph
}

test "no text is lost, whatever it is" (paragraph: Text) {
  expect sentences_of(paragraph).join("") == paragraph
}
