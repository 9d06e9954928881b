// The text to translate, as sentences that know whether they've appeared before.
import unicode
import ./characters { Kind, kinds_of }
import ./counting { Measure, count_by_rules }
import ./marks
import ./paragraphs { Layout }
import ./sentences

part proofs/document

// Two sentences are the same if their `wording` has the same `key_of`.
pub data Sentence { wording: Text, kinds: List<Kind>, is_repeat: Bool }

pub type Document { pub readonly sentences: List<Sentence> }
  claim are_repeats_marked(@sentences)

// A sentence is a repeat if the same one comes before it, and never otherwise.
spec fn are_repeats_marked(marked: [Sentence]) -> Bool {
  every at in 0..marked.size {
    marked[at].is_repeat == any earlier in 0..at {
      key_of(marked[earlier].wording) == key_of(marked[at].wording)
    }
  }
}

// A count of words or characters, split by whether they're in a sentence's first appearance.
pub data Count { first: Size, repeated: Size }

pub fn Count.total(self) -> Int { @first + @repeated }

pub fn Document.read(text: Str, layout: Layout) -> Document {
  // It has the text's sentences in order, each with its own wording and its own characters.
  claim if sentences_in(text, layout) returns written {
    result.sentences.size == written.size and every at in 0..written.size {
      result.sentences[at].wording == wording_of(written[at])
        and result.sentences[at].kinds == kinds_of(written[at])
    }
  }

  Document.of_sentences(sentences_in(text, layout))
}

fn sentences_in(text: Str, layout: Layout) -> List<Text> {
  // Nothing in a paragraph is lost, doubled or moved.
  claim if paragraphs.paragraphs_of(text, layout) returns found {
    result.join("") == found.join("")
  }

  whole = paragraphs.paragraphs_of(text, layout)
  written = whole.flat_map(each => sentences.sentences_of(each))
  proof sentences_rejoin(whole)  // Without this, the proof takes a long search.
  written
}

fn Document.of_sentences(written: [Text]) -> Document {
  claim result.sentences.size == written.size
  claim every at in 0..written.size {
    result.sentences[at].wording == wording_of(written[at])
      and result.sentences[at].kinds == kinds_of(written[at])
  }

  var marked = List<Sentence>(), seen = Set<Text>()
  for text in written {
    invariant every key: Text {
      seen.has(key) == any earlier in marked { key_of(earlier.wording) == key }
    }

    wording = wording_of(text)
    is_repeat = not seen.add(key_of(wording))
    marked.push(Sentence { wording, kinds: kinds_of(text), is_repeat })
  }

  Document { sentences: marked }
}

// It doesn't matter how the words are spaced, or how their accents are encoded.
fn wording_of(sentence: Str) -> Text { unicode.nfc(unicode.words(sentence).join(" ")) }

// A stop's width doesn't matter either, though the list of repeats shows it as it's written.
fn key_of(wording: Str) -> Text { marks.widen_ideographic_stops(wording) }

pub fn Document.count(self, measure: Measure) -> Count {
  // Each sentence is counted once, on the side where it belongs.
  claim result.first
    == @sentences.sum(it => if it.is_repeat { 0 } else { count_by_rules(measure, it.kinds) })
  claim result.repeated
    == @sentences.sum(it => if it.is_repeat { count_by_rules(measure, it.kinds) } else { 0 })

  // One word that isn't in a repeat is enough to have something to bill, by any rules.
  claim if @has_new_word() { result.first >= 1 }
  claim if measure is :words(_) and result.first >= 1 { @has_new_word() }

  var first: Size = 0, repeated: Size = 0
  for sentence in @sentences {
    proof counting.letters_always_count(sentence.kinds, measure)
    count = measure.count(sentence.kinds)
    if sentence.is_repeat { repeated += count } else { first += count }
  }

  Count { first, repeated }
}

pub spec fn Document.has_new_word(self) -> Bool {
  @sentences.any(it => not it.is_repeat and (it.kinds.has(:letter) or it.kinds.has(:ideograph)))
}

// Thai, Lao, Khmer and Burmese have no spaces between words, so a whole sentence may count as one.
pub fn Document.has_uncountable_words(self) -> Bool {
  // Most texts have none of these scripts, and this is much quicker than counting their letters.
  if not @sentences.any(it => it.wording.chars.any(c => is_in_uncountable_script(c))) {
    return false
  }

  var letters: Size = 0, uncountable: Size = 0
  for sentence in @sentences {
    for grapheme in unicode.graphemes(sentence.wording) {
      c = grapheme.chars.first() else panic("a grapheme isn't empty")
      if not unicode.is_letter(c) { continue }

      letters += 1
      if is_in_uncountable_script(c) { uncountable += 1 }
    }
  }

  uncountable * 2 > letters
}

// Thai comes first in Unicode, so the characters before it needn't be looked up.
fn is_in_uncountable_script(c: Char) -> Bool {
  c >= 'ก' and unicode.script(c) is :thai | :lao | :khmer | :myanmar
}

pub fn Document.count_sentences(self) -> Count {
  Count {
    first: @sentences.count(sentence => not sentence.is_repeat),
    repeated: @sentences.count(sentence => sentence.is_repeat),
  }
}

// Returns how many times each repeated sentence appears after its first.
pub fn Document.repeats(self) -> Map<Text, Int> {
  var repeats = Map<Text, Int>()
  for sentence in @sentences {
    if sentence.is_repeat { repeats.increment(sentence.wording) }
  }

  repeats
}
