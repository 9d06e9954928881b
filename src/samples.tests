// Samples and checks that the tests of sentences, quotes, short forms and documents share.
import ./counting
import ./document { Count, Document }

pub fn words(text: Str) -> Count { Document.read(text, :wrapped).count(counting.plain_words) }

// Two sentences that begin alike are both new, and are both repeats when they come again.
pub fn expect_new_then_repeated(start: Str) {
  both = "{start} Smith came today. {start} Jones left today."
  once = words(both)
  expect once.repeated == 0
  expect words("{both} {both}") == Count { first: once.first, repeated: once.first }
}

// Initials, titles and other abbreviations, and ordinals.
pub const short_words: List<Text> = [
  "J", "É", "Ж", "Dr", "Mrs", "Capt", "Тов", "vs", "approx", "prof", "avv", "ul", "Assoc", "проф",
  "пр", "e.g", "3", "13", "100", "XIV", "XLVIII",
]
