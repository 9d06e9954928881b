// Splits a paragraph into sentences. A false break is the costly mistake: it would make the start
// of "Ask Dr. Jones." a repeat after "Ask Dr. Smith.". So a doubtful break isn't taken.
import unicode
import ./characters { cut_last_character, is_letter_or_digit, kind_of }
import ./marks
import ./short_forms

// These name the mark, as in: Type "." First.
const quoted_stops: List<Text> = [`"."`, "'.'", "“.”", "‘.’", "”.”", "«.»", "».«", "‹.›"]
const brackets = ascii_set("()[]")

// Each sentence keeps the spaces that follow it, so together they are the whole paragraph.
pub fn sentences_of(paragraph: Str) -> List<Text> {
  claim result.join("") == paragraph

  var sentences = List<Text>(), sentence = "", previous: Str = "", is_after_ordinal = false
  pieces = split_after_stops(paragraph)
  for at, piece in pieces {
    invariant sentences.join("") + sentence == pieces[..at].join("")

    has_ended = not is_after_ordinal and surely_ends(previous, next: piece)
    if has_ended and surely_begins(piece) { sentences.push(replace(edit sentence, "")) }
    sentence.add(piece)
    previous = piece
    is_after_ordinal = (at == 0 or has_ended) and short_forms.is_bare_ordinal(piece)
  }

  if not sentence.is_empty() { sentences.push(sentence) }

  sentences
}

// A wide stop, as in Chinese and Japanese, needs no space after it.
type Position =
  | in_text
  | after_stop
  | after_wide_stop
  | after_stop_and_space
  | after_wide_stop_and_space

// Splits wherever a sentence might end: after a stop, any closing quotes or brackets, and spaces.
fn split_after_stops(paragraph: Str) -> List<Str> {
  claim result.join("") == paragraph

  var pieces = List<Str>(), start = 0, position = Position.in_text
  var awaited: Char? = none
  for (at, c) in unicode.char_indices(paragraph) {
    invariant 0 <= start <= paragraph.size and pieces.join("") == paragraph.bytes[..start]

    next = position.after(c, paragraph[..at], paragraph[at..], awaited)
    is_past_stop = next == :in_text and position is not :in_text | :after_stop
    if is_past_stop and is_clean_cut(paragraph, at) {
      pieces.push(paragraph[start..at])
      start = at
    }

    position = next
    awaited = awaited_after(c, awaited)
  }

  pieces.push(paragraph[start..])
  pieces
}

// An accent or a joiner can make a stop or a space part of a larger character. To cut there would
// count that character twice, or split the word that it's in.
fn is_clean_cut(paragraph: Str, at: Int) -> Bool {
  last = paragraph[unicode.grapheme_start(paragraph, at - 1)..at]
  last.char_count() == 1 and unicode.grapheme_start(paragraph, at) == at
}

// The paragraph is in two parts, and the rest begins with c.
fn Position.after(self, c: Char, before: Str, rest: Str, awaited: Char?) -> Position {
  if marks.is_wide_stop(c) or acts_as_wide_stop(c, before, rest) { return :after_wide_stop }
  if marks.is_stop(c) { return :after_stop }

  match self {
    :after_stop | :after_stop_and_space if c.is_space() => :after_stop_and_space
    :after_wide_stop | :after_wide_stop_and_space if c.is_space() => :after_wide_stop_and_space
    :after_stop if marks.may_close(c) or marks.is_quote(c) => :after_stop
    :after_wide_stop if marks.may_close(c) or c == awaited => :after_wide_stop
    :after_stop_and_space if closes_alone(c, rest, awaited) => :after_stop
    :after_wide_stop_and_space if marks.is_closing_quote(c) or closes_alone(c, rest, awaited) =>
      :after_wide_stop
    else => :in_text
  }
}

// Anywhere else these may be in a number or a name, and several periods make an ellipsis.
fn acts_as_wide_stop(c: Char, before: Str, rest: Str) -> Bool {
  if marks.is_full_width_period(c) {
    return last_ideograph(before) is some(last)
      and unicode.script(last) == :hiragana
      and rest.chars.get(1) != c
  }

  if c is '?' | '!' and rest.chars.get(1) is some(next) and kind_of(next) == :ideograph {
    (text, _) = unicode.split_suffix_where(before, mark => marks.is_question_or_exclamation(mark))
    return last_ideograph(text) is not none
  }

  false
}

// Returns the text's last character, if it's Chinese or Japanese.
fn last_ideograph(text: Str) -> Char? {
  (_, last) = try cut_last_character(text)
  if kind_of(last) == :ideograph { last } else { none }
}

// French has a space before a closing quote. The same mark opens one if it's joined to a word.
fn closes_alone(c: Char, rest: Str, awaited: Char?) -> Bool {
  (marks.is_closing_quote(c) or c == '\'' or c == awaited) and not begins_with_word(rest)
}

// A straight quote or “ may open or close. Returns the one that would now close a quote.
fn awaited_after(c: Char, awaited: Char?) -> Char? {
  if c == awaited { return none }

  match c {
    '"' => '"'
    '„' => '“'
    '”' if awaited == '“' => none  // as in Polish
    else => awaited
  }
}

fn surely_ends(piece: Str, next: Str) -> Bool {
  // A no-break space ties two words together.
  if piece.ends_with("\u{a0}") or piece.ends_with("\u{202f}") { return false }

  (text, tail) =
    unicode.split_suffix_where(piece, c => c.is_space() or marks.may_close(c) or marks.is_quote(c))
  (before, stop) = cut_last_character(text) else return false
  if stop == '.' {
    return not is_quoted_stop(piece) and full_stop_ends(last_word_of(before))
  }

  if marks.is_armenian_or_ethiopic_stop(stop) { return true }  // No abbreviation ends in these.

  // Any other stop may be inside a quote that the sentence goes on from: "Stop!" Ann said.
  closer = unicode.trim(tail).chars.last() else return not begins_with_lone_quote(next)
  (marks.is_ideographic_stop(stop) or marks.is_full_width_period(stop))
    and is_between_quotes(closer, next)
}

// A straight quote is doubtful, since it may open or close.
fn is_between_quotes(closer: Char, next: Str) -> Bool {
  marks.is_quote(closer)
    and not marks.is_straight_quote(closer)
    and next.chars.first() is some(opener)
    and marks.is_opening_quote(opener)
}

fn is_quoted_stop(piece: Str) -> Bool {
  quoted_stops.has(last_word_of(unicode.trim(piece)).trim_chars(brackets))
}

// A full stop after a quote or a sign is no abbreviation's, even with a bracket between: (20%).
fn full_stop_ends(word: Str) -> Bool {
  (inner, _) = unicode.split_suffix_where(word, c => marks.may_close(c) and not marks.is_quote(c))
  (cut_last_character(inner) is some((_, last)) and (marks.is_quote(last) or marks.is_sign(last)))
    or not short_forms.may_be_abbreviation(word)
}

// It's empty if the text ends in a space.
fn last_word_of(text: Str) -> Str { unicode.split_suffix_where(text, c => not c.is_space()).1 }

// A digit is doubtful, as in "art. 5". Georgian has no capitals, but Unicode calls it lower case.
fn surely_begins(piece: Str) -> Bool {
  if begins_by_closing(piece) { return false }

  first = piece.chars.first_where(c => is_letter_or_digit(c)) else return false
  unicode.is_letter(first) and (not unicode.is_lower(first) or unicode.script(first) == :georgian)
}

// A lone straight quote is here only if it closes none, so after a full stop it opens one.
fn begins_by_closing(piece: Str) -> Bool {
  mark = piece.chars.first() else return false
  unicode.category(mark) == :close_punctuation
    or (marks.may_close(mark) and not begins_with_word(piece) and not begins_with_lone_quote(piece))
}

fn begins_with_lone_quote(text: Str) -> Bool {
  unicode.split_prefix_where(text, c => not c.is_space()).0 == `"`
}

// Whether a letter or a digit comes before the first space.
fn begins_with_word(text: Str) -> Bool {
  text.chars.first_where(c => c.is_space() or is_letter_or_digit(c)) is some(c) and not c.is_space()
}
