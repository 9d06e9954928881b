// Judges whether a quote or a bracket that follows a stop opens or closes. Its shape doesn't settle
// that, since German closes with the marks that open in English, and a straight quote does both.
import unicode
import ./characters { is_letter_or_digit }
import ./marks

pub type Role =
  | closes_quote  // and stays with the stop
  | closes_other  // a bracket or a straight quote that stays with the stop
  | opens_quote   // one of “ « 「 and their like
  | lone_quote    // a " between spaces, when no quote is known to be open
  | stray         // seems to close something, but is too far from the stop to stay with it
  | text          // anything else, such as a letter, an opening bracket or the » of »Gut«

// A stop, and what has come since it.
pub data AfterStop {
  is_wide: Bool,            // the stop is Chinese or Japanese, and needs no space after it
  closer: Role? = none,     // the last quote or bracket that has closed
  is_spaced: Bool = false,  // the last character was a space
}

// Follows a paragraph's quotes, to know whether a " or a “ would now close one.
pub type OpenQuotes { awaited: Char? }

pub fn OpenQuotes.new() -> OpenQuotes { OpenQuotes { awaited: none } }

pub fn OpenQuotes.pass(edit self, c: Char) {
  @awaited = match c {
    _ if c == @awaited => none
    '"' => '"'
    '„' => '“'
    '”' if @awaited == '“' => none  // as in Polish
    else => @awaited
  }
}

// `rest` is the paragraph from c on.
pub fn OpenQuotes.role_of(self, c: Char, rest: Str, after: AfterStop) -> Role {
  if unicode.is_letter(c) { return :text }  // This is the usual case, and much quicker.

  is_awaited = c == @awaited
  closes = match (after.is_wide, after.is_spaced) {
    (false, false) => marks.may_close(c) or marks.is_quote(c)

    // The next sentence may begin right after a wide stop, so there “ usually opens.
    (true, false) => marks.may_close(c) or is_awaited
    (true, true) if marks.is_closing_quote(c) => true

    // French has a space before a closing quote. The same mark opens one if it's joined to a word.
    (_, true) => (marks.is_closing_quote(c) or c == '\'' or is_awaited) and not joins_word(rest)
  }

  if closes {
    is_sure_quote = marks.is_quote(c) and not marks.is_straight_quote(c)
    return if is_sure_quote { :closes_quote } else { :closes_other }
  }

  if marks.is_opening_quote(c) { return :opens_quote }
  if not marks.may_close(c) { return :text }
  if c == '"' and (rest.chars.get(1) else ' ').is_space() { return :lone_quote }

  if unicode.category(c) == :close_punctuation or not joins_word(rest) { :stray } else { :text }
}

// Whether a letter or a digit comes before the first space.
fn joins_word(text: Str) -> Bool {
  text.chars.first_where(c => c.is_space() or is_letter_or_digit(c)) is some(c) and not c.is_space()
}
