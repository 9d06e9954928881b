// Counts words and characters by a client's rules. Text is first turned into the kinds of the
// characters that a reader sees, so no count can depend on bytes.
import unicode

part proofs/counting

pub type Kind =
  | letter     // or a digit
  | ideograph  // Chinese or Japanese, where each character counts as a word
  | space
  | hyphen
  | dash
  | wide_stop   // ends a Chinese or Japanese sentence, with no space after it
  | wide_comma  // or a colon or a semicolon, which separates words but ends no sentence
  | symbol      // punctuation, and anything else

// What is counted, and by which rules.
pub type Measure = words(WordRules) | characters(CharacterRules)

// The defaults are how a word processor counts.
pub data WordRules { splits_at_hyphens: Bool = false }
pub data CharacterRules { counts_spaces: Bool = true, counts_hyphens: Bool = true }

pub const plain_words: Measure = :words(WordRules {})
pub const with_spaces: Measure = :characters(CharacterRules {})
pub const without_spaces: Measure = :characters(CharacterRules { counts_spaces: false })

pub fn kind_of(c: Char) -> Kind {
  if c.is_space() { return :space }
  if c is '-' | '\u{2010}' | '\u{2011}' { return :hyphen }
  if c is '\u{2012}'..='\u{2015}' { return :dash }
  if is_wide_stop(c) { return :wide_stop }
  if is_wide_comma(c) { return :wide_comma }

  is_number = unicode.category(c) is :decimal_number | :letter_number | :other_number
  if not unicode.is_letter(c) and not is_number { return :symbol }

  // The long vowel mark is in neither of the Japanese scripts, since both use it.
  if c is 'ー' | 'ｰ' { return :ideograph }

  if unicode.script(c) is :han | :hiragana | :katakana { :ideograph } else { :letter }
}

pub fn is_wide_stop(c: Char) -> Bool { c is '。' | '｡' | '！' | '？' }
pub fn is_wide_comma(c: Char) -> Bool { c is '、' | '，' | '；' | '：' }

// Returns one kind for each character that a reader sees. A letter with its accents is one, and so
// is an emoji that's made of several parts.
pub fn kinds_of(text: Str) -> List<Kind> {
  unicode.graphemes(text).map(grapheme => {
    kind_of(grapheme.chars.first() else panic("a grapheme isn't empty"))
  })
}

// Returns what's before the last character that a reader sees, and that one without its accents.
pub fn cut_last_character(text: Str) -> (Str, Char)? {
  if text.is_empty() { return none }

  start = unicode.grapheme_start(text, text.size - 1)
  (text[..start], text[start..].chars.first() else panic("a grapheme isn't empty"))
}

pub fn Measure.count(self, kinds: [Kind]) -> Size {
  claim result == count_by_rules(self, kinds)

  match self {
    :words(rules) => count_words(kinds, rules)
    :characters(rules) => count_characters(kinds, rules)
  }
}

pub spec fn count_by_rules(measure: Measure, kinds: [Kind]) -> Int {
  match measure {
    :words(rules) => words_in(kinds, rules)
    :characters(rules) => characters_in(kinds, rules)
  }
}

// Every character counts once, apart from the spaces and hyphens that the rules leave out.
spec fn characters_in(kinds: [Kind], rules: CharacterRules) -> Int {
  kinds.size
    - (if rules.counts_spaces { 0 } else { kinds.count(kind => kind == :space) })
    - (if rules.counts_hyphens { 0 } else { kinds.count(kind => kind == :hyphen) })
}

// A word is an ideograph, or a run between separators that has a letter.
spec fn words_in(kinds: [Kind], rules: WordRules) -> Int {
  kinds.count(kind => kind == :ideograph)
    + kinds.split_where(kind => separates_words(kind, rules)).count(run => run.has(:letter))
}

spec fn separates_words(kind: Kind, rules: WordRules) -> Bool {
  kind is :space | :dash | :wide_stop | :wide_comma | :ideograph
    or (kind == :hyphen and rules.splits_at_hyphens)
}

fn count_characters(kinds: [Kind], rules: CharacterRules) -> Size {
  claim result == characters_in(kinds, rules)

  var count: Size = 0
  for kind in kinds {
    is_counted = match kind {
      :space => rules.counts_spaces
      :hyphen => rules.counts_hyphens
      :letter | :ideograph | :dash | :wide_stop | :wide_comma | :symbol => true
    }

    if is_counted { count += 1 }
  }

  count
}

// A word is counted at its first letter or digit, so punctuation that stands alone isn't one.
fn count_words(kinds: [Kind], rules: WordRules) -> Size {
  claim result == words_in(kinds, rules)

  var count: Size = 0, is_in_word = false
  for at, kind in kinds {
    invariant count == words_in(kinds[..at], rules)
    invariant is_in_word == ends_in_word(kinds[..at], rules)

    proof one_more_character(kinds[..at], kind, rules)
    if kind == :ideograph or (kind == :letter and not is_in_word) { count += 1 }
    is_in_word = match kind {
      :letter => true
      :space | :dash | :wide_stop | :wide_comma | :ideograph => false
      :hyphen => is_in_word and not rules.splits_at_hyphens
      :symbol => is_in_word
    }
  }

  count
}
