// Cuts a paragraph wherever a sentence might end: after a stop, any quotes or brackets that close
// after it, and the spaces that follow.
import unicode
import ./characters { cut_last_character, kind_of }
import ./marks
import ./quotes { AfterStop, OpenQuotes, Role }

// The text from one cut to the next.
pub data Piece {
  text: Str,
  opener: Role,   // what its first character does, after the stop before it
  closer: Role?,  // what the last quote or bracket after its own stop does
}

pub fn split_after_stops(paragraph: Str) -> List<Piece> {
  claim result.map(piece => piece.text).join("") == paragraph

  var pieces = List<Piece>(), start = 0, opener = Role.text
  var after_stop: AfterStop? = none, open_quotes = OpenQuotes()
  for (at, c) in unicode.char_indices(paragraph) {
    invariant pieces.map(piece => piece.text).join("") == paragraph.bytes[..start]

    is_wide = marks.is_wide_stop(c) or acts_as_wide_stop(c, paragraph[..at], paragraph[at..])
    if is_wide or marks.is_stop(c) {
      after_stop = AfterStop { is_wide }
    } else if after_stop is some(after) and c.is_space() {
      after_stop = AfterStop { ..after, is_spaced: true }
    } else if after_stop is some(after) {
      role = open_quotes.role_of(c, paragraph[at..], after)
      closes = role is :closes_quote | :closes_other
      if not closes and (after.is_wide or after.is_spaced) and is_clean_cut(paragraph, at) {
        pieces.push(Piece { text: paragraph[start..at], opener, closer: after.closer })
        start = at
        opener = role
      }

      after_stop = if closes { AfterStop { is_wide: after.is_wide, closer: role } } else { none }
    }

    open_quotes.pass(c)
  }

  pieces.push(Piece { text: paragraph[start..], opener, closer: after_stop?.closer })
  pieces
}

// Anywhere else these may be in a number or a name, and several periods make an ellipsis.
fn acts_as_wide_stop(c: Char, before: Str, rest: Str) -> Bool {
  if marks.is_full_width_period(c) {
    return last_ideograph(before) is some(last)
      and unicode.script(last) == :hiragana
      and rest.chars.get(1) != c
  }

  if c is '?' | '!' and rest.chars.get(1) is some(next) and kind_of(next) == :ideograph {
    (text, _) = unicode.split_suffix_where(before, mark => marks.is_question_or_exclamation(mark))
    return last_ideograph(text) is not none
  }

  false
}

// Returns the text's last character, if it's Chinese or Japanese.
fn last_ideograph(text: Str) -> Char? {
  (_, last) = try cut_last_character(text)
  if kind_of(last) == :ideograph { last } else { none }
}

// An accent or a joiner can make a stop or a space part of a larger character. To cut there would
// count that character twice, or split the word that it's in.
fn is_clean_cut(paragraph: Str, at: Int) -> Bool {
  last = paragraph[unicode.grapheme_start(paragraph, at - 1)..at]
  last.char_count() == 1 and unicode.grapheme_start(paragraph, at) == at
}
