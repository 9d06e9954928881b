// Tells apart the stops, quotes and signs that can stand at the end of a sentence.
import unicode

pub fn is_stop(c: Char) -> Bool { is_full_stop(c) or is_question_or_exclamation(c) }

// The escape is Arabic's question mark.
pub fn is_question_or_exclamation(c: Char) -> Bool { c is '?' | '!' | '？' | '！' | '\u{61f}' }

// The escapes are those of Urdu and Hindi.
pub fn is_full_stop(c: Char) -> Bool {
  c is '.' | '\u{6d4}' | '\u{964}' or is_ideographic_stop(c) or is_armenian_or_ethiopic_stop(c)
}

pub fn is_armenian_or_ethiopic_stop(c: Char) -> Bool { c is '\u{589}' | '\u{1362}' }

// The half-width ｡ is read as 。 in every rule, and only these two functions know both.
pub fn is_ideographic_stop(c: Char) -> Bool { c is '。' | '｡' }
pub fn widen_ideographic_stops(text: Str) -> Text { text.replace("｡", "。") }

// `is_stop` leaves this one out, since it's also used inside names and numbers. Whether it acts as
// a stop depends on what's around it.
pub fn is_full_width_period(c: Char) -> Bool { c == '．' }

// The wide marks are those of Chinese and Japanese, which have no space beside them.
pub fn is_wide_stop(c: Char) -> Bool { is_ideographic_stop(c) or c is '！' | '？' }
pub fn is_wide_comma(c: Char) -> Bool { c is '、' | '，' | '；' | '：' }

pub fn may_close(c: Char) -> Bool {
  unicode.category(c) is :close_punctuation | :final_punctuation or is_straight_quote(c)
}

// Any of these may close a quote, since German does so with the marks that open one in English and
// French.
pub fn is_quote(c: Char) -> Bool {
  is_closing_quote(c) or is_straight_quote(c) or unicode.category(c) == :initial_punctuation
}

// Unicode has the Chinese and Japanese ones among its brackets.
pub fn is_closing_quote(c: Char) -> Bool {
  unicode.category(c) == :final_punctuation
    or c is '」' | '』' | '｣' | '﹂' | '﹄' | '\u{301e}' | '\u{301f}'
}

pub fn is_opening_quote(c: Char) -> Bool {
  unicode.category(c) == :initial_punctuation
    or c is '「' | '『' | '｢' | '﹁' | '﹃' | '\u{301d}' | '„' | '‚'
}

pub fn is_straight_quote(c: Char) -> Bool { c is '"' | '\'' }

// The escape is Arabic's percent sign.
pub fn is_sign(c: Char) -> Bool {
  unicode.category(c) is :currency_symbol | :math_symbol | :modifier_symbol | :other_symbol
    or c is '%' | '％' | '\u{66a}' | '‰' | '‱' | '#' | '′' | '\u{2033}'
}
