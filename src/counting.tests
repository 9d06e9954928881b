import ./characters { kinds_of }

const split_words: Measure = :words(WordRules { splits_at_hyphens: true })

fn count(measure: Measure, text: Str) -> Int { measure.count(kinds_of(text)) }

test "a hyphen joins or splits words, as the client says" {
  text = "a well{each("-", "\u{2010}", "\u{2011}")}known fact"
  expect count(plain_words, text) == 3
  expect count(split_words, text) == 4
}

test "a dash splits words and is a character, whatever the client says of hyphens" {
  text = "a{each("\u{2012}", "\u{2013}", "\u{2014}", "\u{2015}")}b"
  expect count(each(plain_words, split_words), text) == 2
  expect count(:characters(CharacterRules { counts_hyphens: false }), text) == 3
}

test "a number of any kind is a word" { expect count(plain_words, "7 ٣ Ⅳ ½") == 4 }

test "a hyphen at the edge of a word adds no word" {
  expect count(each(plain_words, split_words), "Ein- und Ausgang - bei -5 Grad") == 6
}

test "punctuation isn't a word, and a dash splits one" {
  expect count(plain_words, "« Bonjour\u{a0}! »") == 1
  expect count(plain_words, "don't pay 1,000.50 and/or more") == 5
  expect count(plain_words, "this—that") == 2
  expect count(plain_words, "") == 0
}

test "each Chinese or Japanese character is a word" {
  expect count(plain_words, "翻訳はPDFです。") == 6
  expect count(plain_words, each("ユーザーID", "ﾕｰｻﾞｰID")) == 5
  expect count(plain_words, "한국어 번역") == 2
}

test "a Chinese or Japanese stop ends a word, and is a character" {
  text = "PDF{each("。", "！", "？")}{each("Word", "word")}"
  expect count(each(plain_words, split_words), text) == 2
  expect count(without_spaces, text) == 8
}

test "spaces and hyphens are characters, as the client says" {
  text = "e-mail\u{a0}me  now"
  bare: Measure = :characters(CharacterRules { counts_spaces: false, counts_hyphens: false })
  expect count(with_spaces, text) == 14
  expect count(without_spaces, text) == 11
  expect count(:characters(CharacterRules { counts_hyphens: false }), text) == 13
  expect count(bare, text) == 10
}

test "a character is one, however many bytes it takes" {
  text = each("e", "é", "e\u{301}", "ß", "я", "語", "𝒜", "🇨🇭", "👩‍👩‍👧", "\u{1112}\u{1161}\u{11ab}")
  expect count(each(with_spaces, without_spaces), text) == 1
}

// Each piece is one character, and `ascii` is a single byte that's counted in the same way.
table Piece | text: Str  | ascii: Str {
  plain     | "a"        | "a"
  digit     | "7"        | "a"
  accented  | "ü"        | "a"
  combined  | "u\u{308}" | "a"
  space     | " "        | " "
  no_break  | "\u{a0}"   | " "
  hyphen    | "-"        | "-"
  hard      | "\u{2011}" | "-"
  comma     | ","        | ","
  emoji     | "👍🏽"       | ","
}

test "counts match a model that works on plain ASCII" (pieces: List<Piece>, measure: Measure) {
  ascii = pieces.map(piece => piece.ascii).join("")
  expected = match measure {
    :words(rules) => {
      spaced = ascii.replace("-", if rules.splits_at_hyphens { " " } else { "-" })
      spaced.split(' ').filter(word => word.contains("a")).size
    }
    :characters(rules) => {
      kept = ascii.replace(" ", if rules.counts_spaces { " " } else { "" })
      kept.replace("-", if rules.counts_hyphens { "-" } else { "" }).size
    }
  }

  expect count(measure, pieces.map(piece => piece.text).join("")) == expected
}
