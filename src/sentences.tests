import ./characters { kinds_of }
import ./document { Document }
import ./samples {
  Edge, expect_copies_found, expect_new_then_repeated, gaps, short_form_samples, words,
}

test "a stop, a question mark or an exclamation mark ends a sentence" {
  expect sentences_of(`It rains.  Does it? Yes! Élise knows`)
    == ["It rains.  ", "Does it? ", "Yes! ", "Élise knows"]
  expect sentences_of("It was 1999. (We left.) ¿Qué pasa?")
    == ["It was 1999. ", "(We left.) ", "¿Qué pasa?"]
  expect sentences_of("雨です。寒いですか？はい。") == ["雨です。", "寒いですか？", "はい。"]
  expect sentences_of("Идёт дождь. Мы дома.") == ["Идёт дождь. ", "Мы дома."]
}

// A sentence as each language writes it, and what comes between two of them.
table Language   | text: Str           | stop: Str | gap: Str {
  english        | "Close the lid"     | "."       | " "
  russian        | "Закройте крышку"   | "."       | " "
  greek          | "Κλείστε το καπάκι" | "."       | " "
  georgian       | "დახურეთ კარი"      | "."       | " "
  armenian       | "Փակեք դուռը"       | "։"       | " "
  short_armenian | "Բարև"              | "։"       | " "
  amharic        | "በሩን ይዝጉት"          | "።"       | " "
  hebrew         | "סגור את המכסה"     | "."       | " "
  arabic         | "أغلق الغطاء"       | "."       | " "
  urdu           | "ڈھکن بند کریں"     | "۔"       | " "
  hindi          | "ढक्कन बंद करें"        | "।"       | " "
  korean         | "뚜껑을 닫으세요"   | "."       | " "
  chinese        | "请关上门"          | "。"      | ""
  japanese       | "水を入れる"        | "。"      | ""
  half_width     | "ｽｲｯﾁｦｵｽ"           | "｡"       | ""
  technical      | "ふたを閉める"      | "．"      | ""
  voiced         | "雨だ"              | "．"      | ""
}

fn Language.sentence(self) -> Text { "{@text}{@stop}" }

test "a sentence in any language ends before one in any other, however it's encoded or wrapped" {
  one = each(Language.all)
  for other in Language.all {
    for gap in [one.gap, " ", "\n"] {
      text = "{one.sentence()}{gap}{other.sentence()}"
      for written in [text, unicode.nfd(text)] {
        found = Document.read(written, :wrapped).sentences.map(it => it.wording)
        expect found == [one.sentence(), other.sentence()]
      }
    }
  }
}

test "a full stop after a sign ends a sentence, whatever is before the sign" {
  sign = each("€", "$", "£", "₹", "%", "‰", "％", "٪", "°", "+", "#", "®", "™\u{fe0f}")
  for last in short_form_samples + ["1250", "12.50", "Bluetooth"] {
    for gap in gaps {
      expect_copies_found("Then {last}{gap}{sign}.")
      expect_copies_found("Then (or {last}{gap}{sign}).")
      expect_copies_found("Then “{last}{gap}{sign}.”")
    }
  }
}

const wide_characters: List<Text> = ["吗", "か", "カ", "ｶ", "ー", "𠮷", "葛\u{e0100}", "か\u{3099}"]

test "between Chinese or Japanese characters, plain marks end sentences as full-width ones do" {
  stops = each("?", "!", "?!", "!!!", "？!", "？", "！")
  for first in wide_characters {
    for last in wide_characters { expect_copies_found("{first}好{last}{stops}", gap: "") }
  }
}

test "any other plain mark with no space after it ends nothing" {
  text = each(
    "雨?Smith",
    "Yahoo!知恵袋",
    "雨?3个",
    "“雨?”他说",
    "3!等于",
    "约翰.史密斯",
    "한!국",
    "雨?\u{301}雨",
  )
  expect Document.read(text, :wrapped).sentences.size == 1
}

test "a full-width stop ends nothing unless it's alone after hiragana" {
  text = each(
    "３．５倍",
    "約翰．史密斯",
    "ジョン．スミス",
    "Ａ．Ｂ",
    "「る」．次",
    "る．．．次",
    "る．\u{301}次",
  )
  expect Document.read(text, :wrapped).sentences.size == 1
}

test "a doubtful break isn't taken" {
  sentence = each(
    "Ask Dr. Smith or Prof. Jones.",
    "Ask (Amb. Smith) first.",
    "Ask J. R. Smith.",
    "Ask E\u{301}. Zola.",
    "Use a tool, e.g. Trados.",
    "Deckel bzw. Kanne inkl. Sieb reinigen.",
    "Er kam am 13. Mai.",
    "Ludwig XIV. Bourbon kam.",
    "1. Switch it off.",
    "See para. 5 of the law.",
    "Wait... Now go.",
    `"Stop!" she said.`,
    `"Stop!" Ann said.`,
    "« Arrête ! » Elle partit.",
    "Open example.org/?Page=2 now.",
    "Ask the Archbp.\u{a0}Smith.",
  )
  expect sentences_of(sentence) == [sentence]
}

test "no part of a new sentence is a repeat" {
  expect words("Ask Dr. Smith first. Ask Dr. Jones first.").repeated == 0
  expect words(`"Stop!" Ann said quietly. "Why?" Ann said quietly.`).repeated == 0
  expect words("Clean the\nMachine.\n\nUnplug the\nMachine.").repeated == 0
}

test "a stop near a quote, a bracket or a sign that ends nothing gets no new text discounted" {
  expect_new_then_repeated(
    each(
      "Then (Dr).",
      "Then (12).",
      "Then « Dr. »",
      "Then « OK »...",
      "Then 20 %...",
      "Then « OK ».\u{a0}Mr",
      `Then type "."`,
      "Then type («.»)",
      "Then type « . »",
      "Then 12. §.",
      `Then a 5" disk? "`,
      `Then a 5" disk is "why ? "`,
    )
  )
}

test "a sentence doesn't end inside a character" {
  sentence = each("It rains. \u{301}Go", "雨です！\u{fe0f}寒い", "water\u{600}。Smith")
  expect sentences_of(sentence) == [sentence]
}

// With or without their accents, these make abbreviations, initials and ordinary words.
table Letter | text: Str {
  c          | "c"
  a          | "a"
  acute      | "á"
  caron      | "č"
  capital    | "É"
  numeral    | "Í"
  two_marks  | "ệ"
  hangul     | "한"
  hyphen     | "-"
}

test "the encoding of accents never changes where a sentence ends" {
  start = each(Letter.all).text
  for middle in Letter.all {
    for last in Letter.all {
      for word in ["{start}{last.text}", "{start}{middle.text}{last.text}"] {
        paragraph = "Now {word}. {unicode.upper(word)} goes on."
        expect sentences_of(unicode.nfd(paragraph))
          == sentences_of(paragraph).map(sentence => unicode.nfd(sentence))
      }
    }
  }
}

// This is what the proof of `counting.sentences_add_up` takes as given.
test "a paragraph is cut only between characters, and between words" (edges: List<Edge>) {
  paragraph = edges.map(edge => edge.text).join(each("", "? ", "。", "る．", "雨?", "。」「"))
  cut = sentences_of(paragraph).map(sentence => kinds_of(sentence))
  expect cut.flat_map(kinds => kinds) == kinds_of(paragraph)
  for at in 1..cut.size {
    expect cut[at - 1].last_where(kind => kind != :symbol) is some(:space | :wide_stop | :ideograph)
  }
}

test "the sentences are the whole paragraph" (edges: List<Edge>) {
  paragraph = edges.map(edge => edge.text).join("")
  expect sentences_of(paragraph).join("") == paragraph
}

test "no text is lost, whatever it is" (paragraph: Text) {
  expect sentences_of(paragraph).join("") == paragraph
}
