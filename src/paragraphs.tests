fn wrapped(text: Str) -> List<Text> { paragraphs_of(text, :wrapped) }

test "a line break is one space, and a blank line ends the paragraph" {
  text = "one  two \n  three\n \n\nfour\n".replace("\n", each("\n", "\r\n", "\r", "\u{2028}"))
  expect wrapped(text) == ["one  two three", "four"]
  expect paragraphs_of(text, :paragraph_per_line) == ["one  two", "three", "four"]
}

test "a page break ends a paragraph only if a line break does" {
  text = "one{each("\u{c}", "\n\n\u{c}\n\n")}two"
  expect wrapped(text) == ["one two"]
  expect paragraphs_of(text, :paragraph_per_line) == ["one", "two"]
}

test "a paragraph separator ends a paragraph, even beside a page break" {
  expect wrapped("one{each("\u{2029}", "\u{2029}\u{c}", "\u{c}\u{2029}")}two") == ["one", "two"]
}

test "a word that's broken across lines stays whole" {
  expect wrapped("well-\nknown") == ["well-known"]
  expect wrapped("trans\u{ad}\nlation") == ["translation"]
  expect wrapped("wait -\nno") == ["wait - no"]
}

test "a line break adds no space to Chinese or Japanese" {
  expect wrapped("これは、\nコピー\nです。") == ["これは、コピーです。"]
  expect wrapped("葛\u{e0100}\n城") == ["葛\u{e0100}城"]
  expect wrapped("한국어\n번역") == ["한국어 번역"]
}

test "a line break adds no space beside a Chinese quote, dash or ellipsis, or after a wide stop" {
  expect wrapped("他说：\n“好。”\n然后走了。") == ["他说：“好。”然后走了。"]
  expect wrapped("他说——\n好……\n走") == ["他说——好……走"]
  expect wrapped("雨です。\nPDFです。") == ["雨です。PDFです。"]
}

test "what can't be seen is dropped" {
  expect wrapped("\u{feff}trans\u{ad}la\u{200b}tion\u{200e}\u{1a}") == ["translation"]
  expect wrapped("👩‍👩‍👧\tok") == ["👩‍👩‍👧\tok"]
  expect wrapped(each("", "\n\n", " \u{a0}\u{feff}")).is_empty()
}

test "a joiner on a space is dropped, so the space is trimmed like any other" {
  joiner = each("\u{200c}", "\u{200d}", "\u{fe0f}")
  expect wrapped(" {joiner}one {joiner}two {joiner}") == ["one two"]
  expect wrapped("one\n {joiner}\ntwo") == ["one", "two"]
}

table Word | text: Str {
  plain    | "word"
  accented | "été,"
  compound | "e-mail"
  dash     | "-"
}

test "wrapping a paragraph doesn't change it" (words: List<(Word, Bool)>) {
  var one_line = "start", several_lines = "start"
  for (word, starts_line) in words {
    one_line.add(" {word.text}")
    several_lines.add(if starts_line { "\n{word.text}" } else { " {word.text}" })
  }

  expect wrapped(several_lines) == [one_line]
}

// Chinese and Japanese share some of their punctuation with scripts that have spaces.
table Unspaced | text: Str {
  han          | "雨"
  kana         | "で"
  variant      | "葛\u{e0100}"
  stop         | "。"
  comma        | "，"
  bracket      | "「"
  open_quote   | "“"
  close_quote  | "”"
  inner_quote  | "’"
  dash         | "—"
  bar          | "―"
  ellipsis     | "…"
  name_dot     | "·"
  latin        | "、PDF。"
}

test "wrapping Chinese or Japanese anywhere doesn't change it" (pieces: List<(Unspaced, Bool)>) {
  var one_line = "他", several_lines = "他"
  for (piece, starts_line) in pieces {
    one_line.add(piece.text)
    several_lines.add(if starts_line { "\n{piece.text}" } else { piece.text })
  }

  expect wrapped(several_lines) == [one_line]
}

test "a line break is still a space beside that punctuation in other scripts" {
  word = each("word", "слово", "번역")
  for closing in ["", "”", "’", "—", "…", "·"] {
    for opening in ["", "“", "‘", "—", "…", "「"] {
      lines = "{word}{closing}\n{opening}{word}"
      expect wrapped("雨\n\n{lines}") == ["雨", lines.replace("\n", " ")]
    }
  }
}
