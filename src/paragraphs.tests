import ./document { Document }

fn wrapped(text: Str) -> List<Text> { paragraphs_of(text, :wrapped) }

test "a line break is one space, and a blank line ends the paragraph" {
  text = "one  two \n  three\n \n\nfour\n".replace("\n", each("\n", "\r\n", "\r", "\u{2028}"))
  expect wrapped(text) == ["one  two three", "four"]
  expect paragraphs_of(text, :paragraph_per_line) == ["one  two", "three", "four"]
}

test "a page break ends a paragraph only if a line break does" {
  text = "one{each("\u{c}", "\n\n\u{c}\n\n")}two"
  expect wrapped(text) == ["one two"]
  expect paragraphs_of(text, :paragraph_per_line) == ["one", "two"]
}

test "a paragraph separator ends a paragraph, even beside a page break" {
  expect wrapped("one{each("\u{2029}", "\u{2029}\u{c}", "\u{c}\u{2029}")}two") == ["one", "two"]
}

// What the lines around a page break can have, and still be blank.
table Blank | text: Str {
  line      | "\n"
  windows   | "\r\n"
  old_mac   | "\r"
  spaces    | "\n \t\u{a0}\n"
  invisible | "\n\u{200b}\u{ad}\n"
  page      | "\u{c}"
}

data PageBreak { before: List<Blank>, after: List<Blank> }

fn PageBreak.text(self) -> Text {
  "{@before.map(it => it.text).join("")}\u{c}{@after.map(it => it.text).join("")}"
}

// Each of these is joined to the next line in its own way.
table Line    | text: Str {
  unfinished  | "Please read the"
  finished    | "manual first."
  indented    | "  Go on. "
  hyphenated  | "well-"
  soft_hyphen | "trans\u{ad}"
  ideograph   | "雨"
  quote       | "”"
  wide_stop   | "PDF。"
  paragraphs  | "Go on.\n\nGo on."
}

test "a page break in place of a line break changes no count and no repeat" (
  lines: List<(Line, PageBreak?)>,
  layout: Layout,
) {
  var unpaged = "", paged = ""
  for (line, page_break) in lines {
    unpaged.add("{line.text}\n")
    paged.add("{line.text}{page_break?.text() else "\n"}")
  }

  expect Document.read(paged, layout).sentences == Document.read(unpaged, layout).sentences
}

test "a word that's broken across lines stays whole" {
  expect wrapped("well-\nknown") == ["well-known"]
  expect wrapped("trans\u{ad}\nlation") == ["translation"]
  expect wrapped("wait -\nno") == ["wait - no"]
}

// What can come before or after a hyphen inside a word.
table Part     | text: Str {
  word         | "well"
  number       | "20"
  accented     | "cafe\u{301}"
  ideographs   | "北京"
  quoted       | "„Start“"
  straight     | `"Start"`
  spaced_quote | "«\u{a0}Start »"
  wide_quote   | "「雨」"
  bracketed    | "(neu)"
  optional     | "Lehrer("
  either       | "Lehrer/"
  percent      | "20%"
  lone_sign    | "€"
  brand        | "Bluetooth®"
  language     | "C++"
  emoji        | "👩‍👩‍👧"
  exclaimed    | "Yahoo!"
  abbreviation | "U.S."
  long_form    | "Wirtsch."
}

const hyphen_marks: List<Text> = ["-", "\u{2010}", "\u{2011}"]
const line_breaks: List<Text> = ["\n", " \r\n  ", "\u{2028}", "\n\n\u{c}"]

fn is_read_alike(one: Str, other: Str) -> Bool {
  Document.read(one, :wrapped).sentences == Document.read(other, :wrapped).sentences
}

test "a line break after a hyphen inside a word changes no count and no repeat" {
  start = "Press the {each(Part.all).text}{each(hyphen_marks)}"
  for line_break in line_breaks {
    for rest in Part.all {
      expect is_read_alike("{start}{line_break}{rest.text} now.", "{start}{rest.text} now.")
    }
  }
}

test "a word of many parts can be wrapped at any of its hyphens" (parts: List<(Part, Bool)>) {
  var one_line = "Press", several_lines = "Press"
  for (part, starts_line) in parts {
    one_line.add("-{part.text}")
    several_lines.add(if starts_line { "-\n{part.text}" } else { "-{part.text}" })
  }

  expect is_read_alike(several_lines, one_line)
}

test "a line break is a space after a hyphen that's in no word" {
  written = each(
    "-",
    "(-",
    "«-",
    "+/-",
    "--",
    "so--",
    "雨--",
    "so—-",
    "so:-",
    "10,-",
    "10.-",
    "۱۰.-",
    "10/-",
  )
  for hyphen in hyphen_marks {
    for line_break in line_breaks {
      last = written.replace("-", hyphen)
      for start in [last, "Pay {last}", "Pay\n{last}"] {
        expect is_read_alike("{start}{line_break}now.", "{start} now.")
      }
    }
  }
}

test "a line break adds no space to Chinese or Japanese" {
  expect wrapped("これは、\nコピー\nです。") == ["これは、コピーです。"]
  expect wrapped("葛\u{e0100}\n城") == ["葛\u{e0100}城"]
  expect wrapped("한국어\n번역") == ["한국어 번역"]
}

test "a line break adds no space beside a Chinese quote, dash or ellipsis, or after a wide stop" {
  expect wrapped("他说：\n“好。”\n然后走了。") == ["他说：“好。”然后走了。"]
  expect wrapped("他说——\n好……\n走") == ["他说——好……走"]
  expect wrapped("雨です。\nPDFです。") == ["雨です。PDFです。"]
}

test "what can't be seen is dropped" {
  expect wrapped("\u{feff}trans\u{ad}la\u{200b}tion\u{200e}\u{1a}") == ["translation"]
  expect wrapped("👩‍👩‍👧\tok") == ["👩‍👩‍👧\tok"]
  expect wrapped(each("", "\n\n", " \u{a0}\u{feff}")).is_empty()
}

test "a joiner on a space is dropped, so the space is trimmed like any other" {
  joiner = each("\u{200c}", "\u{200d}", "\u{fe0f}")
  expect wrapped(" {joiner}one {joiner}two {joiner}") == ["one two"]
  expect wrapped("one\n {joiner}\ntwo") == ["one", "two"]
}

table Word | text: Str {
  plain    | "word"
  accented | "été,"
  compound | "e-mail"
  dash     | "-"
}

test "wrapping a paragraph doesn't change it" (words: List<(Word, Bool)>) {
  var one_line = "start", several_lines = "start"
  for (word, starts_line) in words {
    one_line.add(" {word.text}")
    several_lines.add(if starts_line { "\n{word.text}" } else { " {word.text}" })
  }

  expect wrapped(several_lines) == [one_line]
}

// Chinese and Japanese share some of their punctuation with scripts that have spaces.
table Unspaced | text: Str {
  han          | "雨"
  kana         | "で"
  variant      | "葛\u{e0100}"
  stop         | "。"
  comma        | "，"
  bracket      | "「"
  open_quote   | "“"
  close_quote  | "”"
  inner_quote  | "’"
  dash         | "—"
  bar          | "―"
  ellipsis     | "…"
  name_dot     | "·"
  latin        | "、PDF。"
}

test "wrapping Chinese or Japanese anywhere doesn't change it" (pieces: List<(Unspaced, Bool)>) {
  var one_line = "他", several_lines = "他"
  for (piece, starts_line) in pieces {
    one_line.add(piece.text)
    several_lines.add(if starts_line { "\n{piece.text}" } else { piece.text })
  }

  expect wrapped(several_lines) == [one_line]
}

test "a line break is still a space beside that punctuation in other scripts" {
  word = each("word", "слово", "번역")
  for closing in ["", "”", "’", "—", "…", "·"] {
    for opening in ["", "“", "‘", "—", "…", "「"] {
      lines = "{word}{closing}\n{opening}{word}"
      expect wrapped("雨\n\n{lines}") == ["雨", lines.replace("\n", " ")]
    }
  }
}
