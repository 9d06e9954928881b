// Recovers a file's paragraphs, so that the way it was saved or wrapped doesn't change a count.
import unicode
import ./counting { kind_of }

pub type Layout =
  | wrapped  // only a blank line ends a paragraph
  | paragraph_per_line

const soft_hyphen = "\u{ad}"

// Returns each paragraph on one line, with no invisible characters and no spaces at its ends.
pub fn paragraphs_of(text: Str, layout: Layout) -> List<Text> {
  var paragraphs = List<Text>(), paragraph = "", is_mid_word = false
  for written in lines_of(text) {
    visible = without_invisibles(written)
    line = unicode.trim(visible)
    if line.is_empty() or layout == :paragraph_per_line {
      if not paragraph.is_empty() { paragraphs.push(replace(edit paragraph, "")) }
    }

    if not is_mid_word and needs_space(paragraph, line) { paragraph.push(' ') }
    paragraph.add(line)
    is_mid_word = unicode.trim(written).ends_with(soft_hyphen) or ends_in_hyphenated_word(line)
  }

  if not paragraph.is_empty() { paragraphs.push(paragraph) }

  paragraphs
}

// A page break or a paragraph separator becomes a blank line.
fn lines_of(text: Str) -> List<Text> {
  var unified = text.replace("\r\n", "\n")
  for line_break in ["\r", "\u{b}", "\u{85}", "\u{2028}"] {
    unified = unified.replace(line_break, "\n")
  }

  for paragraph_break in ["\u{c}", "\u{2029}"] {
    unified = unified.replace(paragraph_break, "\n\n")
  }

  unified.lines().map(line => Text(line))
}

// A joiner or a variation selector stays if it's part of a character that can be seen.
fn without_invisibles(line: Str) -> Text {
  var visible = ""
  for grapheme in unicode.graphemes(line) {
    if grapheme.chars.any(c => not c.is_space() and not is_invisible(c)) {
      visible.add(grapheme)
    } else if grapheme.chars.first() is some(c) and c.is_space() {
      visible.push_char(c)
    }
  }

  visible
}

fn is_invisible(c: Char) -> Bool {
  not c.is_space() and (unicode.is_default_ignorable(c) or unicode.category(c) == :control)
}

// A line break stands for a space, except in Chinese and Japanese, which have none between words.
fn needs_space(paragraph: Str, next_line: Str) -> Bool {
  // A variation selector may follow the last character.
  (visible, _) = unicode.split_suffix_where(paragraph, c => is_invisible(c))
  before = visible.last_bytes(4).chars.last() else return false
  after = next_line.chars.first() else return false
  not (is_unspaced(before) and is_unspaced(after))
}

fn is_unspaced(c: Char) -> Bool {
  kind_of(c) == :ideograph or c is '\u{3001}'..='\u{30ff}' | '\u{ff01}'..='\u{ff65}'
}

fn ends_in_hyphenated_word(line: Str) -> Bool {
  counting.kinds_of(line.last_bytes(32)) is [.., :letter, :hyphen]
}
