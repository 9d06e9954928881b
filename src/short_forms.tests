import ./document { Document }
import ./samples { expect_new_then_repeated, short_form_samples, words }

test "a title or an ordinal doesn't make the start of a new sentence a repeat" {
  start = each(
    "ASK DR.",
    "Ask the expert—Dr.",
    "Ask ex-Gov.",
    "Ask Hans-J.",
    "Chiedi all'avv.",
    "请联系Dr.",
    "Ask prof.",
    "Wir lesen zum 100.",
  )
  expect words("{start} Smith. {start} Jones.").repeated == 0
}

test "a short form never gets new text discounted, whatever its case or what's joined to it" {
  before = each(" ", " (", " «", "(", "—", "–", "-", "\u{2011}", "/", "'", "’", "…", "：", "雨")
  for form in short_form_samples {
    for written in [form, unicode.upper(form), unicode.nfd(form)] {
      expect_new_then_repeated("Then{before}{written}.")
    }
  }
}

test "an ordinary word ends a sentence, whatever is joined to it" {
  last =
    each("and/or", "well-known", "U-Bahn", "it—gently", "l'eau", "isn't", "Ann’s", "10:30", "1,000")
  expect words("Go on.\n\nNow {last}. Go on.").repeated == 2
}

const numerals: List<(Int, Text)> = [
  (1000, "M"),
  (900, "CM"),
  (500, "D"),
  (400, "CD"),
  (100, "C"),
  (90, "XC"),
  (50, "L"),
  (40, "XL"),
  (10, "X"),
  (9, "IX"),
  (5, "V"),
  (4, "IV"),
  (1, "I"),
]

// This is written apart from `in_roman`, so that it can check it.
fn spell_roman(number: Int) -> Text {
  (value, numeral) = numerals.first_where(((size, _)) => size <= number) else return ""
  numeral + spell_roman(number - value)
}

// Moves each character as far along in Unicode as it is from one character to the other.
fn shifted(text: Str, from: Char, to: Char) -> Text {
  text.chars
    .map(c => "{Char.of(u32(Int(c) - Int(from) + Int(to))) else panic("no such character")}")
    .join("")
}

// Two items with one ordinal are both new, whether they begin a paragraph or follow a sentence.
fn expect_kept_with_its_sentence(ordinal: Str) {
  expect words("{ordinal}Open the tap.\n\n{ordinal}Close the lid.").repeated == 0

  text = Document.read("Now wait. {ordinal}Open it.\n\nNow wait. {ordinal}Close it.", :wrapped)
  expect text.repeats().all((wording, _) => wording == "Now wait.")
}

test "no Roman ordinal is discounted apart from its sentence" {
  for number in 1..=3999 { expect_kept_with_its_sentence("{spell_roman(number)}. ") }
  for number in 1..=39 {
    for numeral in [spell_roman(number), unicode.lower(spell_roman(number))] {
      separate = numeral.replace("X", "Ⅹ").replace("x", "ⅹ").replace("II", "Ⅱ").replace("ii", "ⅱ")
      for written in [numeral, separate, shifted(numeral, 'A', 'Ａ'), "({numeral})"] {
        expect_kept_with_its_sentence("{written}. ")
      }
    }
  }
}

test "no ordinal of up to three digits is discounted apart from its sentence, in any script" {
  for code in 0..0x20000 {
    if Char.of(u32(code)) is some(zero) and unicode.digit_value(zero) == 0 {
      for number in ["7", "12", "100", "999"] {
        expect_kept_with_its_sentence("{shifted(number, '0', zero)}. ")
      }
    }
  }
}

test "an ordinal isn't discounted apart from its sentence, whichever full stop it has" {
  stop = each(". ", "°. ", "। ", "۔ ", "። ", "։ ", "。", "。 ", "｡", "．")
  for ordinal in ["1", "12", "১২", "۱۲۳", "１２", "XIV", "ii", "• 3"] {
    expect_kept_with_its_sentence("{ordinal}{stop}")
  }
}

test "a word or a number that's no ordinal still ends a sentence" {
  last =
    each("civil", "mix", "vivi", "xli", "iiii", "MIMIC", "VIVID", "۱۹۹۹", "۱٬۰۰۰", "१०:३०", "10²")
  expect words("Go on.\n\nNow {last}. Go on.").repeated == 2
}

test "another script's full stop ends a sentence after a number that doesn't begin it" {
  expect words("Go on.\n\n{each("Now 12", "No. 12", "1999")}{each("。", "। ")}Go on.").repeated == 2
}
