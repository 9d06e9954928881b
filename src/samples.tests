// Samples and checks that the tests of sentences, quotes, short forms and documents share.
import unicode
import ./counting
import ./document { Count, Document }

pub fn words(text: Str) -> Count { Document.read(text, :wrapped).count(counting.plain_words) }

// Two sentences that begin alike are both new, and are both repeats when they come again.
pub fn expect_new_then_repeated(start: Str) {
  both = "{start} Smith came today. {start} Jones left today."
  once = words(both)
  expect once.repeated == 0
  expect words("{both} {both}") == Count { first: once.first, repeated: once.first }
}

// Initials, titles and other abbreviations, and ordinals.
pub const short_form_samples: List<Text> = [
  "J", "É", "Ж", "Dr", "Mrs", "Capt", "Тов", "vs", "approx", "prof", "avv", "ul", "Assoc", "проф",
  "пр", "e.g", "3", "13", "100", "XIV", "XLVIII",
]

// Three copies on one line are one sentence, which is repeated twice.
pub fn expect_copies_found(sentence: Str, gap: Str = " ") {
  text = Document.read("{sentence}{gap}".repeat(3), :wrapped)
  expect text.repeats() == Map.of_pairs([(unicode.nfc(unicode.words(sentence).join(" ")), 2)])
}

// What can stand between a word and a quote or a sign.
pub const gaps: List<Text> = ["", " ", "\u{a0}", "\u{202f}"]

// What can stand at a sentence's edge. U+0600 is a sign that joins the character after it.
pub table Edge | text: Str {
  word         | "water"
  name         | "Smith"
  title        | "Dr"
  ideograph    | "雨"
  hyphen       | "-"
  stop         | ". "
  question     | "?"
  wide_stop    | "。"
  bracket      | "」"
  quote        | "»"
  space        | " "
  line         | "\n"
  accent       | "\u{301}"
  joiner       | "\u{200d}"
  selector     | "\u{fe0f}"
  skin_tone    | "\u{1f3fd}"
  prefix       | "\u{600}"
  hiragana     | "る"
  full_width   | "．"
}
