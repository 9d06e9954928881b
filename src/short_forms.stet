// Recognizes the abbreviations, initials and ordinals whose full stop needn't end a sentence.
import unicode
import ./characters { cut_last_character, is_letter_or_digit, kind_of, kinds_of }
import ./marks

// Those that `is_short_form` wouldn't know by their shape.
const abbreviations: List<Text> = [
  "al", "anm", "approx", "assoc", "av", "avda", "avv", "ca", "cit", "co", "corp", "dept", "dipl",
  "dott", "ecc", "ed", "eg", "ehem", "env", "esp", "etc", "evtl", "ex", "excl", "exkl", "fig",
  "geb", "gem", "ie", "inc", "incl", "ing", "inkl", "insb", "lieut", "messrs", "mlles", "prof",
  "resp", "sig", "sog", "sra", "ul", "univ", "usw", "viz", "vol", "им", "пр", "проф", "см", "ул",
]

// What follows the apostrophe in isn't or Ann's, which would otherwise pass for a short form.
const contractions: List<Text> = ["d", "ll", "m", "s", "t"]

// The word comes without its full stop.
pub fn may_be_abbreviation(written: Str) -> Bool {
  if written.has('.') { return true }  // e.g., U.S. and an ellipsis

  composed = unicode.nfc(written)  // A separate accent would be trimmed.
  word = unicode.trim_where(composed, c => not is_letter_or_digit(c))
  is_short_form(word) or (joined_ending(word) is some(ending) and is_short_form(ending))
}

// Returns the letters or digits that something else is joined to, as in ex-Gov or 3–14.
fn joined_ending(word: Str) -> Text? {
  // 1,000 and 10:30. The escapes are Arabic's decimal and thousands separators.
  if word.chars.all(c => unicode.is_digit(c) or c is ',' | ':' | '\u{66b}' | '\u{66c}') {
    return none
  }

  kinds = kinds_of(word)
  if kinds is [:letter, :hyphen, :letter, :letter, :letter, :letter] { return none }  // E-Mail

  characters = unicode.graphemes(word).list()
  joint = try kinds.find_last_where(kind => kind != :letter)
  ending = characters[joint + 1..].join("")
  is_contraction = characters[joint] is "'" | "’" and contractions.has(ending)
  if ending.is_empty() or is_contraction { none } else { ending }
}

fn is_short_form(word: Str) -> Bool {
  chars = word.char_list()
  is_initial = chars.size == 1
  is_short_title =
    2 <= chars.size <= 4 and unicode.is_upper(chars[0]) and unicode.is_letter(chars[1])
  has_no_vowel = chars.all(c => c is 'a'..='z' and c is not 'a' | 'e' | 'i' | 'o' | 'u' | 'y')

  is_initial
    or is_ordinal(word)
    or is_short_title
    or has_no_vowel
    or abbreviations.has(unicode.lower(word))
}

// Whether it's just an ordinal with any script's full stop. Italian is often typed with 1° for 1º.
pub fn is_bare_ordinal(piece: Str) -> Bool {
  (text, stop) = cut_last_character(unicode.trim(piece)) else return false
  (start, word) = unicode.split_suffix_where(text.trim_suffix("°"), c => kind_of(c) == :letter)
  is_only_word = not word.is_empty() and not start.chars.any(c => is_letter_or_digit(c))
  is_only_word and marks.is_full_stop(stop) and is_ordinal(word)
}

fn is_ordinal(word: Str) -> Bool {
  (word.char_count() <= 3 and word.chars.all(c => unicode.is_digit(c)))
    or is_loose_roman_numeral(word)
    or is_strict_roman_numeral(word)
}

// These capitals spell few words, so they pass in any order, which allows for spellings like VIIII.
fn is_loose_roman_numeral(word: Str) -> Bool {
  word.chars.all(c => c is 'I' | 'V' | 'X' | 'L' | 'C')
}

// With M or D, or in lower case, the letters also spell words such as VIVID and civil. So any other
// numeral has to be well formed. Its compatibility form covers ＸＩ and ⅹⅱ.
fn is_strict_roman_numeral(word: Str) -> Bool { roman_numerals.has(unicode.nfkc(word)) }

// In lower case they stop at xxxix, since the larger ones include words, such as mix.
const roman_numerals: Set<Text> = Set.of(
  List.filled_by(3999, at => in_roman(at + 1))
    + List.filled_by(39, at => in_roman(at + 1).lower_ascii())
)

fn in_roman(number: Int) -> Text {
  hundreds = ["", "C", "CC", "CCC", "CD", "D", "DC", "DCC", "DCCC", "CM"][number / 100 % 10]
  tens = ["", "X", "XX", "XXX", "XL", "L", "LX", "LXX", "LXXX", "XC"][number / 10 % 10]
  ones = ["", "I", "II", "III", "IV", "V", "VI", "VII", "VIII", "IX"][number % 10]
  "{"M".repeat(number / 1000)}{hundreds}{tens}{ones}"
}
