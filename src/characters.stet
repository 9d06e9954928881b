// Finds the characters that a reader sees in a text, and tells what kind each one is.
import unicode
import ./marks

pub type Kind =
  | letter     // or a digit
  | ideograph  // Chinese or Japanese, where each character counts as a word
  | space
  | hyphen
  | dash
  | wide_stop   // ends a Chinese or Japanese sentence, with no space after it
  | wide_comma  // or a colon or a semicolon, which separates words but ends no sentence
  | symbol      // punctuation, and anything else

pub fn kind_of(c: Char) -> Kind {
  if c.is_space() { return :space }
  if c is '-' | '\u{2010}' | '\u{2011}' { return :hyphen }
  if c is '\u{2012}'..='\u{2015}' { return :dash }
  if marks.is_wide_stop(c) { return :wide_stop }
  if marks.is_wide_comma(c) { return :wide_comma }

  is_number = unicode.category(c) is :decimal_number | :letter_number | :other_number
  if not unicode.is_letter(c) and not is_number { return :symbol }

  // The long vowel mark is in neither of the Japanese scripts, since both use it.
  if c is 'ー' | 'ｰ' { return :ideograph }

  if unicode.script(c) is :han | :hiragana | :katakana { :ideograph } else { :letter }
}

pub fn is_letter_or_digit(c: Char) -> Bool { kind_of(c) is :letter | :ideograph }

// Returns one kind for each character that a reader sees. A letter with its accents is one, and so
// is an emoji that's made of several parts.
pub fn kinds_of(text: Str) -> List<Kind> {
  unicode.graphemes(text).map(grapheme => {
    kind_of(grapheme.chars.first() else panic("a grapheme isn't empty"))
  })
}

// Returns what's before the last character that a reader sees, and that one without its accents.
pub fn cut_last_character(text: Str) -> (Str, Char)? {
  if text.is_empty() { return none }

  start = unicode.grapheme_start(text, text.size - 1)
  (text[..start], text[start..].chars.first() else panic("a grapheme isn't empty"))
}
