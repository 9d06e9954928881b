// Recovers a file's paragraphs, so that the way it was saved or wrapped doesn't change a count.
import unicode
import ./characters { cut_last_character, kind_of }
import ./marks

pub type Layout =
  | wrapped  // only a blank line ends a paragraph
  | paragraph_per_line

const soft_hyphen = "\u{ad}"

// Returns each paragraph on one line, with no invisible characters and no spaces at its ends.
pub fn paragraphs_of(text: Str, layout: Layout) -> List<Text> {
  var paragraphs = List<Text>(), paragraph = "", is_mid_word = false
  var before: Char? = none  // the paragraph's last character that isn't neutral
  for written in lines_of(text) {
    visible = without_invisibles(written)
    line = unicode.trim(visible)
    if line.is_empty() or layout == :paragraph_per_line {
      if not paragraph.is_empty() { paragraphs.push(replace(edit paragraph, "")) }
      before = none
    }

    after = line.chars.first_where(c => not is_neutral(c))
    if not paragraph.is_empty() and not is_mid_word and needs_space(before, after) {
      paragraph.push(' ')
    }

    paragraph.add(line)
    (telling, _) = unicode.split_suffix_where(line, c => is_neutral(c))
    before = telling.chars.next_back() else before
    is_mid_word = unicode.trim(written).ends_with(soft_hyphen) or ends_in_hyphenated_word(line)
  }

  if not paragraph.is_empty() { paragraphs.push(paragraph) }

  paragraphs
}

// A page break, with the blank lines around it, is one line break, since a page may end anywhere.
// A paragraph separator becomes a blank line.
fn lines_of(text: Str) -> List<Text> {
  var unified = text.replace("\r\n", "\n")
  for line_break in ["\r", "\u{b}", "\u{85}", "\u{2028}"] {
    unified = unified.replace(line_break, "\n")
  }

  var lines = List<Text>()
  for section in unified.split_text("\u{2029}") {
    for page in section.split('\u{c}') { lines.append(without_blank_ends(page.lines())) }
    lines.push("")
  }

  lines
}

fn without_blank_ends(lines: [Str]) -> List<Text> {
  first = lines.find_where(line => has_print(line)) else return []
  last = lines.find_last_where(line => has_print(line)) else panic("a line was just found")
  lines[first..=last].map(line => Text(line))
}

// A joiner or a variation selector stays if it's part of a character that can be seen.
fn without_invisibles(line: Str) -> Text {
  var visible = ""
  for grapheme in unicode.graphemes(line) {
    if has_print(grapheme) {
      visible.add(grapheme)
    } else if grapheme.chars.first() is some(c) and c.is_space() {
      visible.push_char(c)
    }
  }

  visible
}

fn has_print(text: Str) -> Bool {
  text.chars.any(c => not c.is_space() and not is_invisible(c))
}

fn is_invisible(c: Char) -> Bool {
  not c.is_space() and (unicode.is_default_ignorable(c) or unicode.category(c) == :control)
}

// These don't tell which script a text is in, as Chinese and Japanese share them with the others.
fn is_neutral(c: Char) -> Bool {
  c is '“' | '”' | '‘' | '’' | '—' | '―' | '…' | '‥' | '·' or is_invisible(c)
}

// A line break stands for a space, except in Chinese and Japanese, which have none between words.
fn needs_space(before: Char?, after: Char?) -> Bool {
  match (before, after) {
    (some(last), some(first)) => not (is_wide_pause(last)
      or is_wide_pause(first)
      or (is_chinese_or_japanese(last) and is_chinese_or_japanese(first)))
    (some(only), none) | (none, some(only)) => not is_chinese_or_japanese(only)
    (none, none) => true
  }
}

// These have no space beside them, even next to a Latin word.
fn is_wide_pause(c: Char) -> Bool { marks.is_wide_stop(c) or marks.is_wide_comma(c) }

// The ranges add their punctuation, and the full-width letters and digits.
fn is_chinese_or_japanese(c: Char) -> Bool {
  kind_of(c) == :ideograph or c is '\u{3001}'..='\u{30ff}' | '\u{ff01}'..='\u{ff65}'
}

fn ends_in_hyphenated_word(line: Str) -> Bool {
  (word, hyphen) = cut_last_character(line) else return false
  if kind_of(hyphen) != :hyphen { return false }

  (start, last) = cut_last_character(word) else return false
  match kind_of(last) {
    :letter | :ideograph => true
    :symbol => ties_hyphen_to_word(last, before: cut_last_character(start)?.1 else ' ')
    :space | :hyphen | :dash | :wide_stop | :wide_comma => false
  }
}

// Most symbols do, as in „Start“-Taste, 20 %-Rabatt and €-Zeichen.
fn ties_hyphen_to_word(symbol: Char, before: Char) -> Bool {
  if unicode.category(symbol) is :open_punctuation | :initial_punctuation {
    return not before.is_space()  // Lehrer(-innen)
  }

  match symbol {
    ',' | ':' | ';' => false  // 10,- and as follows:-
    '.' => not before.is_space() and not unicode.is_digit(before)  // U.S.-made, but not 10.-
    '/' => unicode.is_letter(before)  // Lehrer/-innen, but not 10/- or +/-
    else => true
  }
}
