// Tests that the repeats in a text, and nothing else, are discounted.
import unicode
import server/scenarios
import ../main { Files, listed, offer, run_compare, with_tool, write_files }

// Returns the fees in the order of the ranking. A pays nothing for repeats, B has no discount, and
// C pays by the character, with half off for repeats.
fn fees_for(text: Str) -> Text {
  offers = listed([
    offer("A", `"rate": 0.2, "repeat_discount": 100`),
    offer("B", `"rate": 0.15`),
    offer("C", `"rate": 0.03, "repeat_discount": 50`, per: "character"),
  ])
  write_files(Files { text, offers, jobs: "source_words,hours\n1000,4\n" })

  output = run_compare().stdout
  fees = output.lines()[2..5].map(row => {
    [_, client, _, _, fee, ..] = unicode.words(row) else panic("a row of the ranking has a fee")
    "{client} {fee}"
  })

  fees.join(", ")
}

// Returns a paragraph that has the sentence several times.
fn copies(sentence: Str, times: Size) -> Text { "{sentence} ".repeat(times) + "\n\n" }

test "French quotes don't hide repeats" with scenarios {
  text = copies("Cliquez sur « Enregistrer ».", 3)
    + copies("«\u{a0}Fermez la porte.\u{a0}»", 3)
    + copies("Cliquez sur «\u{202f}OK\u{202f}».", 2)
  with_tool(() => { expect fees_for(text) == "C 3.86, B 3.60, A 1.80" })
}

test "signs before a full stop don't hide repeats" with scenarios {
  text = copies("Der Versand kostet 1250 €.", 3)
    + copies("La remise est de 20\u{a0}%.", 2)
    + copies("The discount is 20%.", 2)
  with_tool(() => { expect fees_for(text) == "B 4.50, C 3.56, A 2.60" })
}

test "wrapping at a hyphen changes no fee" with scenarios {
  sentences = [
    "Drücken Sie die „Start“-\nTaste.",
    "Nutzen Sie den 20%-\nRabatt.",
    "Prüfen Sie die Bluetooth®-\nVerbindung.",
    "Starten Sie das C++-\nProgramm.",
    "Buy a U.S.-\nmade kettle.",
  ]
  text = sentences.map(wrapped => "{wrapped.replace("\n", "")}\n\n{wrapped}\n\n").join("")
    + "Das kostet 10,- Euro im Monat.\n\nDas kostet 10,-\nEuro im Monat.\n\n"
    + "Wait - then pour.\n\nWait -\nthen pour.\n"
  with_tool(() => { expect fees_for(text) == "B 8.70, C 8.64, A 5.80" })
}

test "a Roman ordinal in lower case isn't discounted apart from its sentence" with scenarios {
  text = "ii. Open the tap.\n\nii. Close the lid.\n\nxiv. Fill the jug.\n\nxiv. Empty the jug.\n\n"
    + "Keep it civil. Keep it civil.\n\nStir and mix. Stir and mix.\n"
  with_tool(() => { expect fees_for(text) == "A 4.40, B 4.20, C 3.44" })
}

test "the full stops of Japanese, Armenian, Amharic and Georgian end sentences" with scenarios {
  japanese = "ふたを閉める．".repeat(3) + "\n\n" + "水を入れる｡".repeat(2)
  others = copies("Փակեք դուռը։", 3) + copies("በሩን ይዝጉት።", 3) + copies("დახურეთ კარი.", 3)
  with_tool(() => {
    expect fees_for(japanese) == "B 4.20, A 2.20, C 0.69"
    expect fees_for(others) == "B 2.70, C 2.18, A 1.20"
  })
}

test "Chinese questions and quotes don't hide repeats" with scenarios {
  text = "准备好了吗?".repeat(3) + "\n\n快关上窗!快关上窗!\n\n" + "“请关上门。”".repeat(3)
  with_tool(() => { expect fees_for(text) == "B 5.25, A 2.60, C 1.01" })
}

test "a name with a stop in it, or a quote that goes on, gets nothing discounted" with scenarios {
  text = """
    約翰．史密斯来了。約翰．布朗来了。

    约翰.史密斯走了。约翰.布朗走了。

    「雨です。」と言った。「雨です。」と書いた。

    « Fermez la porte ! » Marianne sortit.

    « Fermez la porte ! » Philippe entra.
    """
  with_tool(() => { expect fees_for(text) == "A 10.00, B 7.50, C 3.93" })
}
