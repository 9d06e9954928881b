// Splits a paragraph into sentences. A false break is the costly mistake: it would make the start
// of "Ask Dr. Jones." a repeat after "Ask Dr. Smith.". So a doubtful break isn't taken.
import unicode
import ./counting { is_wide_stop, kind_of }

// Those that `is_short_form` wouldn't know by their shape.
const abbreviations: List<Text> = [
  "al", "anm", "approx", "assoc", "av", "avda", "avv", "ca", "cit", "co", "corp", "dept", "dipl",
  "dott", "ecc", "ed", "eg", "ehem", "env", "esp", "etc", "evtl", "ex", "excl", "exkl", "fig",
  "geb", "gem", "ie", "inc", "incl", "ing", "inkl", "insb", "lieut", "messrs", "mlles", "prof",
  "resp", "sig", "sog", "sra", "ul", "univ", "usw", "viz", "vol", "им", "пр", "проф", "см", "ул",
]

// What follows the apostrophe in isn't or Ann's, which would otherwise pass for a short form.
const contractions: List<Text> = ["d", "ll", "m", "s", "t"]

// Each sentence keeps the spaces that follow it, so together they are the whole paragraph.
pub fn sentences_of(paragraph: Str) -> List<Text> {
  claim result.join("") == paragraph

  var sentences = List<Text>(), sentence = "", previous: Str = ""
  pieces = split_after_stops(paragraph)
  for at, piece in pieces {
    invariant sentences.join("") + sentence == pieces[..at].join("")

    if surely_ends(previous) and surely_begins(piece) { sentences.push(replace(edit sentence, "")) }
    sentence.add(piece)
    previous = piece
  }

  if not sentence.is_empty() { sentences.push(sentence) }

  sentences
}

// A wide stop, as in Chinese and Japanese, needs no space after it.
type Position = in_text | after_stop | after_wide_stop | after_stop_and_space

// Splits wherever a sentence might end: after a stop, any closing quotes or brackets, and spaces.
fn split_after_stops(paragraph: Str) -> List<Str> {
  claim result.join("") == paragraph

  var pieces = List<Str>(), start = 0, position = Position.in_text
  for (at, c) in unicode.char_indices(paragraph) {
    invariant 0 <= start <= paragraph.size and pieces.join("") == paragraph.bytes[..start]

    next = position.after(c)
    is_past_stop = next == :in_text and position is :after_wide_stop | :after_stop_and_space
    if is_past_stop and is_clean_cut(paragraph, at) {
      pieces.push(paragraph[start..at])
      start = at
    }

    position = next
  }

  pieces.push(paragraph[start..])
  pieces
}

// An accent or a joiner can make a stop or a space part of a larger character. To cut there would
// count that character twice, or split the word that it's in.
fn is_clean_cut(paragraph: Str, at: Int) -> Bool {
  last = paragraph[unicode.grapheme_start(paragraph, at - 1)..at]
  last.char_count() == 1 and unicode.grapheme_start(paragraph, at) == at
}

fn Position.after(self, c: Char) -> Position {
  if is_wide_stop(c) { return :after_wide_stop }
  if is_stop(c) { return :after_stop }
  if c.is_space() and self != :in_text { return :after_stop_and_space }

  match self {
    // German closes a quote with the marks that open one in English and French.
    :after_stop if may_close(c) or unicode.category(c) == :initial_punctuation => :after_stop
    :after_wide_stop if may_close(c) => :after_wide_stop
    else => :in_text
  }
}

fn may_close(c: Char) -> Bool {
  unicode.category(c) is :close_punctuation | :final_punctuation or c is '"' | '\''
}

// The escapes are Arabic's question mark, and the full stops of Urdu and Hindi.
fn is_stop(c: Char) -> Bool {
  c is '.' | '!' | '?' | '\u{61f}' | '\u{6d4}' | '\u{964}' or is_wide_stop(c)
}

fn surely_ends(piece: Str) -> Bool {
  last_word = unicode.words(piece).last() else return false

  // A no-break space ties two words together.
  if piece.ends_with("\u{a0}") or piece.ends_with("\u{202f}") { return false }

  (before_stop, after_stop) = last_word.cut_last('.')
  if after_stop is some(closers) and not closers.chars.any(c => is_stop(c)) {
    return not may_be_abbreviation(before_stop)
  }

  // Any other stop may be inside a quote that the sentence goes on from: "Stop!" Ann said.
  last_word.chars.last() is some(last) and is_stop(last)
}

// The word comes without its full stop.
fn may_be_abbreviation(written: Str) -> Bool {
  if written.has('.') { return true }  // e.g., U.S. and an ellipsis

  composed = unicode.nfc(written)  // A separate accent would be trimmed.
  word = unicode.trim_where(composed, c => not is_letter_or_digit(c))
  is_short_form(word) or (joined_ending(word) is some(ending) and is_short_form(ending))
}

// Returns the letters or digits that something else is joined to, as in ex-Gov or 3–14.
fn joined_ending(word: Str) -> Text? {
  if word.chars.all(c => c.is_digit() or c is ',' | ':') { return none }  // 1,000 and 10:30

  kinds = counting.kinds_of(word)
  if kinds is [:letter, :hyphen, :letter, :letter, :letter, :letter] { return none }  // E-Mail

  characters = unicode.graphemes(word).list()
  joint = try kinds.find_last_where(kind => kind != :letter)
  ending = characters[joint + 1..].join("")
  is_contraction = characters[joint] is "'" | "’" and contractions.has(ending)
  if ending.is_empty() or is_contraction { none } else { ending }
}

fn is_short_form(word: Str) -> Bool {
  chars = word.char_list()
  is_initial = chars.size == 1
  is_ordinal = (chars.size <= 3 and chars.all(c => c.is_digit()))
    or chars.all(c => c is 'I' | 'V' | 'X' | 'L' | 'C')
  is_short_title =
    2 <= chars.size <= 4 and unicode.is_upper(chars[0]) and unicode.is_letter(chars[1])
  has_no_vowel = chars.all(c => c is 'a'..='z' and c is not 'a' | 'e' | 'i' | 'o' | 'u' | 'y')

  is_initial
    or is_ordinal
    or is_short_title
    or has_no_vowel
    or abbreviations.has(unicode.lower(word))
}

// A digit is doubtful, as in "art. 5".
fn surely_begins(piece: Str) -> Bool {
  if begins_by_closing(piece) { return false }

  first = piece.chars.first_where(c => is_letter_or_digit(c)) else return false
  unicode.is_letter(first) and not unicode.is_lower(first)
}

// French has a space before a closing quote. A mark that opens one is joined to a word.
fn begins_by_closing(piece: Str) -> Bool {
  word = unicode.words(piece).first() else return false
  mark = word.chars.first() else panic("a word isn't empty")
  unicode.category(mark) == :close_punctuation
    or (may_close(mark) and not word.chars.any(c => is_letter_or_digit(c)))
}

fn is_letter_or_digit(c: Char) -> Bool { kind_of(c) is :letter | :ideograph }
