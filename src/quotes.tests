import ./paragraphs { paragraphs_of }
import ./samples { expect_copies_found, expect_new_then_repeated, gaps, short_form_samples, words }
import ./sentences { sentences_of }

const quote_pairs: List<(Text, Text)> = [
  ("«", "»"),
  ("‹", "›"),
  ("“", "”"),
  ("‘", "’"),
  ("„", "“"),
  (`"`, `"`),
  ("「", "」"),
]

test "a closing quote stays with its sentence, and an opening one goes with the next" {
  expect sentences_of("„Es regnet.“ »Wir bleiben.« Gut")
    == ["„Es regnet.“ ", "»Wir bleiben.« ", "Gut"]
  expect sentences_of("「雨です。」と言った。“好”是3.5。好")
    == ["「雨です。」と言った。", "“好”是3.5。", "好"]
  expect sentences_of("बारिश है। हम घर पर हैं।") == ["बारिश है। ", "हम घर पर हैं।"]
}

test "a mark that may open or close a quote stays with the sentence whose quote it closes" {
  expect sentences_of(`He left. " Close the lid. " Ann came.`)
    == ["He left. ", `" Close the lid. " `, "Ann came."]
  expect sentences_of("„Es regnet. “ Wir bleiben.") == ["„Es regnet. “ ", "Wir bleiben."]
  expect sentences_of("„Pada”是雨。“好”") == ["„Pada”是雨。", "“好”"]
}

test "a sentence can begin with an opening quote or bracket" {
  quoted =
    each(`"Go on."`, "'Go on.'", "« Go on. »", "»Go on.«", "”Go on.”", "(Go on.)", `"(Go on.)"`)
  expect words("{quoted}\n\nNow wait. {quoted}").repeated == 2
}

test "a quoted sentence ends after its closing quote, however the quote is spaced" {
  (open, close) = each(quote_pairs)
  for before in gaps {
    for after in gaps {
      expect_copies_found("{open}{before}Close the lid.{after}{close}")
    }
  }
}

test "a full stop after a closing quote ends a sentence, whatever is in the quote" {
  (open, close) = each(quote_pairs)
  for last in short_form_samples + ["OK", "Enregistrer", "etc.", "why?", "20 %"] {
    for gap in gaps {
      expect_copies_found("Then {open}{gap}{last}{gap}{close}.")
      expect_copies_found("Then (see {open}{gap}{last}{gap}{close}).")
    }
  }
}

test "a quote that ends in an Armenian or Ethiopic full stop ends its sentence" {
  expect_copies_found("«{each("Փակեք դուռը։", "በሩን ይዝጉት።")}{each(gaps)}»")
}

fn sentences_in(text: Str) -> List<Text> {
  paragraphs_of(text, :wrapped).flat_map(paragraph => sentences_of(paragraph))
}

fn unspaced_sentences(text: Str) -> List<Text> {
  sentences_in(text).map(sentence => unicode.words(sentence).join(""))
}

test "a space before a closing quote never changes where a sentence ends" {
  (open, close) = each(quote_pairs + [("'", "'")])
  for last in ["lid", "lid.", "Dr.", "lid...", "lid?", "lid !", "lid.)", "雨。"] {
    for after in [" Ann", " she", ", Ann", ". Ann", "... Ann", ") Ann", "? Ann", " {open}Ann"] {
      unspaced = unspaced_sentences("Then {open}the {last}{close}{after} left.")
      for gap in gaps {
        expect unspaced_sentences("Then {open}the {last}{gap}{close}{after} left.") == unspaced
      }
    }
  }
}

test "a quoted question doesn't make the start of a new sentence a repeat" {
  expect words("« Pourquoi ? », Marie demanda. « Pourquoi ? », Paul répéta.").repeated == 0
}

test "a quoted question never gets new text discounted, however the quote is closed" {
  (open, close) = each(quote_pairs + [("(", ")"), ("[", "]")])
  for stop in ["?", "!", "?!", "？"] {
    for gap in gaps {
      for after in ["", ",", ";", " :", ")", "…", "、"] {
        expect_new_then_repeated("Then {open}{gap}why{gap}{stop}{gap}{close}{after}")
      }
    }
  }
}

const wide_quotes: List<(Text, Text)> = [
  ("“", "”"),
  ("‘", "’"),
  ("「", "」"),
  ("『", "』"),
  ("｢", "｣"),
  ("﹁", "﹂"),
  ("«", "»"),
  ("“‘", "’”"),
]

test "a quote that ends in a wide full stop ends its sentence just when another quote opens" {
  (open, close) = each(wide_quotes)
  for stop in ["。", "｡", "．", "。 "] {
    quoted = "{open}閉める{stop}{close}"
    for gap in ["", " "] {
      for (next, end) in wide_quotes {
        expect sentences_in("{quoted}{gap}{next}雨{end}") == [quoted + gap, "{next}雨{end}"]
      }

      for rest in ["と言った", "，他说", "Ann", "（注）", "《雨》", `"雨"`] {
        expect sentences_in("{quoted}{gap}{rest}").size == 1
      }
    }
  }
}

test "a quoted question, a bracket or a straight quote goes on, even before another quote" {
  start = each("“好吗？”", "“好吗?”", "「好！」", "（好。）", "《好。》", `"好。"`, "'好。'")
  expect sentences_in("{start}{each("“雨”", " 「雨」", `"雨"`)}").size == 1
}
