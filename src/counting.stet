// Counts words and characters by a client's rules. Text is first turned into the kinds of the
// characters that a reader sees, so no count can depend on bytes.
import ./characters { Kind }

part proofs/counting

// What is counted, and by which rules.
pub type Measure = words(WordRules) | characters(CharacterRules)

// The defaults are how a word processor counts.
pub data WordRules { splits_at_hyphens: Bool = false }
pub data CharacterRules { counts_spaces: Bool = true, counts_hyphens: Bool = true }

pub const plain_words: Measure = :words(WordRules {})
pub const with_spaces: Measure = :characters(CharacterRules {})
pub const without_spaces: Measure = :characters(CharacterRules { counts_spaces: false })

pub fn Measure.count(self, kinds: [Kind]) -> Size {
  claim result == count_by_rules(self, kinds)

  match self {
    :words(rules) => count_words(kinds, rules)
    :characters(rules) => count_characters(kinds, rules)
  }
}

pub spec fn count_by_rules(measure: Measure, kinds: [Kind]) -> Int {
  match measure {
    :words(rules) => words_in(kinds, rules)
    :characters(rules) => characters_in(kinds, rules)
  }
}

// Every character counts once, apart from the spaces and hyphens that the rules leave out.
spec fn characters_in(kinds: [Kind], rules: CharacterRules) -> Int {
  kinds.size
    - (if rules.counts_spaces { 0 } else { kinds.count(kind => kind == :space) })
    - (if rules.counts_hyphens { 0 } else { kinds.count(kind => kind == :hyphen) })
}

// A word is an ideograph, or a run between separators that has a letter.
spec fn words_in(kinds: [Kind], rules: WordRules) -> Int {
  kinds.count(kind => kind == :ideograph)
    + kinds.split_where(kind => separates_words(kind, rules)).count(run => run.has(:letter))
}

spec fn separates_words(kind: Kind, rules: WordRules) -> Bool {
  kind is :space | :dash | :wide_stop | :wide_comma | :ideograph
    or (kind == :hyphen and rules.splits_at_hyphens)
}

fn count_characters(kinds: [Kind], rules: CharacterRules) -> Size {
  claim result == characters_in(kinds, rules)

  var count: Size = 0
  for kind in kinds {
    is_counted = match kind {
      :space => rules.counts_spaces
      :hyphen => rules.counts_hyphens
      :letter | :ideograph | :dash | :wide_stop | :wide_comma | :symbol => true
    }

    if is_counted { count += 1 }
  }

  count
}

// A word is counted at its first letter or digit, so punctuation that stands alone isn't one.
fn count_words(kinds: [Kind], rules: WordRules) -> Size {
  claim result == words_in(kinds, rules)

  var count: Size = 0, is_in_word = false
  for at, kind in kinds {
    invariant count == words_in(kinds[..at], rules)
    invariant is_in_word == ends_in_word(kinds[..at], rules)

    proof one_more_character(kinds[..at], kind, rules)
    if kind == :ideograph or (kind == :letter and not is_in_word) { count += 1 }
    is_in_word = match kind {
      :letter => true
      :space | :dash | :wide_stop | :wide_comma | :ideograph => false
      :hyphen => is_in_word and not rules.splits_at_hyphens
      :symbol => is_in_word
    }
  }

  count
}
