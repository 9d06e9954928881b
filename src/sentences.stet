// Splits a paragraph into sentences. A false break is the costly mistake: it would make the start
// of "Ask Dr. Jones." a repeat after "Ask Dr. Smith.". So a doubtful break isn't taken.
//
// pieces.stet first cuts the paragraph wherever a sentence might end, and asks quotes.stet which
// side of a cut each quote is on. A cut is then kept just if the piece before it `surely_ends` and
// the piece after it `surely_begins`. short_forms.stet knows the abbreviations and ordinals.
import unicode
import ./characters { cut_last_character, is_letter_or_digit }
import ./marks
import ./pieces { Piece, split_after_stops }
import ./short_forms { is_bare_ordinal, may_be_abbreviation }

// These name the mark, as in: Type "." First.
const quoted_stops: List<Text> = [`"."`, "'.'", "“.”", "‘.’", "”.”", "«.»", "».«", "‹.›"]
const brackets = ascii_set("()[]")

// Each sentence keeps the spaces that follow it, so together they are the whole paragraph.
pub fn sentences_of(paragraph: Str) -> List<Text> {
  claim result.join("") == paragraph

  var sentences = List<Text>(), sentence = "", has_ended = true
  cut = split_after_stops(paragraph)
  for at, piece in cut {
    invariant sentences.join("") + sentence == cut[..at].map(each => each.text).join("")

    sentence.add(piece.text)
    next = cut.get(at + 1) else continue
    has_ended = surely_ends(piece, next, follows_end: has_ended)
    if has_ended and surely_begins(next) { sentences.push(replace(edit sentence, "")) }
  }

  if not sentence.is_empty() { sentences.push(sentence) }

  sentences
}

// `follows_end` says that the piece begins its paragraph, or that the one before it surely ended.
fn surely_ends(piece: Piece, next: Piece, follows_end: Bool) -> Bool {
  // An ordinal stays with the sentence that it begins.
  if follows_end and is_bare_ordinal(piece.text) { return false }

  // A no-break space ties two words together.
  if piece.text.ends_with("\u{a0}") or piece.text.ends_with("\u{202f}") { return false }

  (text, _) = unicode.split_suffix_where(
    piece.text,
    c => c.is_space() or marks.may_close(c) or marks.is_quote(c),
  )
  (before, stop) = cut_last_character(text) else return false
  if stop == '.' {
    return not is_quoted_stop(piece.text) and plain_stop_ends(last_word_of(before))
  }

  if marks.is_armenian_or_ethiopic_stop(stop) { return true }  // No abbreviation ends in these.

  // Any other stop may be inside a quote that the sentence goes on from: "Stop!" Ann said. A lone
  // straight quote might be closing one. But a Chinese or Japanese full stop ends a quoted sentence
  // if another quote opens next.
  if piece.closer is none { return next.opener != :lone_quote }

  is_wide_full_stop = marks.is_ideographic_stop(stop) or marks.is_full_width_period(stop)
  is_wide_full_stop and piece.closer == :closes_quote and next.opener == :opens_quote
}

// A digit is doubtful, as in "art. 5". Georgian has no capitals, but Unicode calls it lower case.
fn surely_begins(piece: Piece) -> Bool {
  if piece.opener == :stray { return false }

  first = piece.text.chars.first_where(c => is_letter_or_digit(c)) else return false
  unicode.is_letter(first) and (not unicode.is_lower(first) or unicode.script(first) == :georgian)
}

fn is_quoted_stop(piece: Str) -> Bool {
  quoted_stops.has(last_word_of(unicode.trim(piece)).trim_chars(brackets))
}

// A full stop after a quote or a sign is no abbreviation's, even with a bracket between: (20%).
fn plain_stop_ends(word: Str) -> Bool {
  (inner, _) = unicode.split_suffix_where(word, c => marks.may_close(c) and not marks.is_quote(c))
  (cut_last_character(inner) is some((_, last)) and (marks.is_quote(last) or marks.is_sign(last)))
    or not may_be_abbreviation(word)
}

// It's empty if the text ends in a space.
fn last_word_of(text: Str) -> Str { unicode.split_suffix_where(text, c => not c.is_space()).1 }
