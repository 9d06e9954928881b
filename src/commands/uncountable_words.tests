// Tests of refusing to bill by the word in Thai, Lao, Khmer and Burmese.
import server/scenarios { run_command, write_file }
import ../main { Files, listed, offer, refused, run_compare, with_files, with_tool, write_files }
import ./model { Bid, Rules, Terms, model_jobs }

test "a Thai text is refused for a client who counts words, and for no other" with scenarios {
  text = "กรุณาอ่านคู่มือก่อนใช้งาน PDF ปิดฝาให้สนิท\n"
  birke = offer("Birke", `"rate": 1.35`, per: "line")
  cedro = offer("Cedro", `"rate": 30, "words": 250`, per: "page")
  with_files(Files { text, offers: listed([birke, cedro]) }, () => {
    expect run_compare() == refused("text: this script's words can't be counted for Cedro")

    write_file("offers", listed([birke]))
    expect run_compare().stdout.contains("Birke   characters with spaces      32")
    expect run_command("count text").stdout.contains("Words                           3")
  })
}

// A letter with its marks is one. Digits and signs aren't letters, in any script.
table Written | text: Str                  | unspaced: Int | others: Int {
  thai        | "ก"                        | 1             | 0
  thai_marks  | "คู่"                        | 1             | 0
  lao         | "ລ"                        | 1             | 0
  khmer       | "ខែ"                       | 1             | 0
  burmese     | "မြ"                       | 1             | 0
  latin       | "a"                        | 0             | 1
  accented    | "e\u{301}"                 | 0             | 1
  ideograph   | "雨"                       | 0             | 1
  hangul      | "\u{1112}\u{1161}\u{11ab}" | 0             | 1
  digits      | "120"                      | 0             | 0
  thai_signs  | "๑๒฿๚"                     | 0             | 0
  space       | " "                        | 0             | 0
  paragraph   | "\n\n"                     | 0             | 0
}

fn expect_refusal_by_script(written: [Written], offered: [Rules], is_translation: Bool) {
  bids = List.filled_by(offered.size, at => {
    Bid { client: "C{at}", terms: Terms { rules: offered[at], is_translation } }
  })

  text = "1 {written.map(it => it.text).join("")}"
  write_files(Files { text, offers: listed(bids.map(bid => bid.entry())), jobs: model_jobs })

  is_unspaced = written.sum(it => it.unspaced) > written.sum(it => it.others)
  if is_unspaced and bids.first_where(bid => bid.terms.counted() == "word") is some(bid) {
    expect run_compare() == refused("text: this script's words can't be counted for {bid.client}")
  } else {
    expect run_compare().exit_code == 0
  }
}

type MoreRules = List<Rules> where it.size <= 4

test "words are refused just when most letters are Thai, Lao, Khmer or Burmese" (
  written: List<Written>,
  one: Rules,
  more: MoreRules,
  is_translation: Bool,
) with scenarios {
  with_tool(() => expect_refusal_by_script(written, [one] + more, is_translation))
}

test "half of the letters isn't most of them, and a repeat's letters count" with scenarios {
  one = each(Written.all)
  starts: List<List<Written>> = [
    [],
    [:thai],
    [:latin],
    [:thai, :latin],
    [:latin, :paragraph, :lao, :paragraph, :lao],
  ]
  with_tool(() => {
    for start in starts {
      expect_refusal_by_script(start + [one], [:full, :split, :joined], false)
    }
  })
}
