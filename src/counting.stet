// Counts words and characters by a client's rules. Text is first turned into the kinds of the
// characters that a reader sees, so no count can depend on bytes.
import unicode

pub type Kind =
  | letter     // or a digit
  | ideograph  // Chinese or Japanese, where each character counts as a word
  | space
  | hyphen
  | dash
  | symbol  // punctuation, and anything else

// What is counted, and by which rules.
pub type Measure = words(WordRules) | characters(CharacterRules)

// The defaults are how a word processor counts.
pub data WordRules { splits_at_hyphens: Bool = false }
pub data CharacterRules { counts_spaces: Bool = true, counts_hyphens: Bool = true }

pub const plain_words: Measure = :words(WordRules {})
pub const with_spaces: Measure = :characters(CharacterRules {})
pub const without_spaces: Measure = :characters(CharacterRules { counts_spaces: false })

pub fn kind_of(c: Char) -> Kind {
  if c.is_space() { return :space }
  if c is '-' | '\u{2010}' | '\u{2011}' { return :hyphen }
  if c is '\u{2012}'..='\u{2015}' { return :dash }

  is_number = unicode.category(c) is :decimal_number | :letter_number | :other_number
  if not unicode.is_letter(c) and not is_number { return :symbol }

  if unicode.script(c) is :han | :hiragana | :katakana { :ideograph } else { :letter }
}

// Returns one kind for each character that a reader sees. A letter with its accents is one, and so
// is an emoji that's made of several parts.
pub fn kinds_of(text: Str) -> List<Kind> {
  unicode.graphemes(text).map(grapheme => {
    kind_of(grapheme.chars.first() else panic("a grapheme isn't empty"))
  })
}

pub fn Measure.count(self, kinds: [Kind]) -> Size {
  match self {
    :words(rules) => count_words(kinds, rules)
    :characters(rules) => count_characters(kinds, rules)
  }
}

fn count_characters(kinds: [Kind], rules: CharacterRules) -> Size {
  // Every character counts once, apart from the spaces and hyphens that the rules leave out.
  claim result
    == kinds.size
      - (if rules.counts_spaces { 0 } else { kinds.count(kind => kind == :space) })
      - (if rules.counts_hyphens { 0 } else { kinds.count(kind => kind == :hyphen) })

  var count: Size = 0
  for kind in kinds {
    is_counted = match kind {
      :space => rules.counts_spaces
      :hyphen => rules.counts_hyphens
      :letter | :ideograph | :dash | :symbol => true
    }

    if is_counted { count += 1 }
  }

  count
}

// A word is counted at its first letter or digit, so punctuation that stands alone isn't one.
fn count_words(kinds: [Kind], rules: WordRules) -> Size {
  var count: Size = 0, is_in_word = false
  for kind in kinds {
    if kind == :ideograph or (kind == :letter and not is_in_word) { count += 1 }
    is_in_word = match kind {
      :letter => true
      :space | :dash | :ideograph => false
      :hyphen => is_in_word and not rules.splits_at_hyphens
      :symbol => is_in_word
    }
  }

  count
}
