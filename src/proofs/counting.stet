// What follows from the rules for counting.
part of counting

// A client who splits at hyphens never pays for fewer words than one who joins, and pays for at
// most one more for each hyphen.
pub proof fn splitting_only_adds_words(kinds: [Kind], joins: WordRules, splits: WordRules) {
  require not joins.splits_at_hyphens, splits.splits_at_hyphens

  claim words_in(kinds, joins) <= words_in(kinds, splits)
  claim words_in(kinds, splits) <= words_in(kinds, joins) + kinds.count(kind => kind == :hyphen)

  splitting_so_far(kinds, joins, splits)
}

proof fn splitting_so_far(kinds: [Kind], joins: WordRules, splits: WordRules) {
  require not joins.splits_at_hyphens, splits.splits_at_hyphens
  decreases kinds.size

  claim if ends_in_word(kinds, splits) { ends_in_word(kinds, joins) }
  claim words_in(kinds, joins) <= words_in(kinds, splits)

  // A hyphen that has just split a word is counted before the word that follows it.
  claim words_in(kinds, splits)
      + (if ends_in_word(kinds, joins) and not ends_in_word(kinds, splits) { 1 } else { 0 })
    <= words_in(kinds, joins) + kinds.count(kind => kind == :hyphen)

  if kinds.last() is some(last) {
    before = kinds[..kinds.size - 1]
    splitting_so_far(before, joins, splits)
    one_more_character(before, last, joins)
    one_more_character(before, last, splits)
  }
}

// A text with a letter has something to count by any rules, and never more words than letters.
pub proof fn letters_always_count(kinds: [Kind], measure: Measure) {
  decreases kinds.size

  claim if kinds.has(:letter) or kinds.has(:ideograph) { count_by_rules(measure, kinds) >= 1 }
  claim if measure is :words(_) {
    count_by_rules(measure, kinds) <= kinds.count(kind => kind is :letter | :ideograph)
  }

  if kinds.last() is some(last) {
    before = kinds[..kinds.size - 1]
    letters_always_count(before, measure)
    if measure is :words(rules) { one_more_character(before, last, rules) }
  }
}

// If a paragraph is cut only between words, its sentences' counts come to its own, by any rules.
pub proof fn sentences_add_up(sentences: [List<Kind>], measure: Measure) {
  require every at in 0..sentences.size - 1 { ends_between_words(sentences[at]) }
  decreases sentences.size

  claim sentences.sum(kinds => count_by_rules(measure, kinds))
    == count_by_rules(measure, sentences.flat_map(kinds => kinds))
  claim if measure is :words(rules) and sentences.all(kinds => ends_between_words(kinds)) {
    not ends_in_word(sentences.flat_map(kinds => kinds), rules)
  }

  if sentences.last() is some(last) {
    before = sentences[..sentences.size - 1]
    sentences_add_up(before, measure)
    joined = before.flat_map(kinds => kinds)
    if measure is :words(rules) {
      words_add_up(joined, last, rules)
      leaves_no_word_open(last, rules)
    }
  }
}

// Symbols, such as a plain stop or a closing quote, may follow what ended the last word.
spec fn ends_between_words(kinds: [Kind]) -> Bool {
  kinds.last_where(kind => kind != :symbol) is some(:space | :wide_stop | :ideograph)
}

proof fn leaves_no_word_open(kinds: [Kind], rules: WordRules) {
  decreases kinds.size

  claim if ends_between_words(kinds) { not ends_in_word(kinds, rules) }

  if kinds.last() is some(last) {
    before = kinds[..kinds.size - 1]
    leaves_no_word_open(before, rules)
    one_more_character(before, last, rules)
  }
}

proof fn words_add_up(start: [Kind], rest: [Kind], rules: WordRules) {
  require not ends_in_word(start, rules)
  decreases rest.size

  claim words_in(start + rest, rules) == words_in(start, rules) + words_in(rest, rules)
  claim ends_in_word(start + rest, rules) == ends_in_word(rest, rules)

  if rest.last() is some(last) {
    before = rest[..rest.size - 1]
    words_add_up(start, before, rules)
    one_more_character(before, last, rules)
    one_more_character(start + before, last, rules)
  }
}

spec fn ends_in_word(kinds: [Kind], rules: WordRules) -> Bool {
  runs = kinds.split_where(kind => separates_words(kind, rules))
  runs[runs.size - 1].has(:letter)
}

proof fn one_more_character(kinds: [Kind], next: Kind, rules: WordRules) {
  decreases kinds.size

  claim words_in(kinds + [next], rules)
    == words_in(kinds, rules)
      + if next == :ideograph or (next == :letter and not ends_in_word(kinds, rules)) {
        1
      } else {
        0
      }

  claim ends_in_word(kinds + [next], rules)
    == (next == :letter or (ends_in_word(kinds, rules) and not separates_words(next, rules)))

  if kinds.find_where(kind => separates_words(kind, rules)) is some(end) {
    one_more_character(kinds[end + 1..], next, rules)
    prove (kinds + [next]).find_where(kind => separates_words(kind, rules)) == end
    prove (kinds + [next])[end + 1..] == kinds[end + 1..] + [next]
    prove (kinds + [next])[..end] == kinds[..end]
  }
}
