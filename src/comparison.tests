// 100 words an hour. A translation has twice the words, and three or four times the characters.
fn past() -> History {
  header = "hours,source_words,translated_words,source_characters,translated_characters,"
    + "source_characters_without_spaces,translated_characters_without_spaces"
  History.read("{header}\n1,100,200,600,1800,500,2000", none)
}

// Ten words and 50 characters, of which four words and 17 characters are a repeat.
const sample = "Shut the lid now. Sign off-site. Shut the lid now."

fn compared(text: Str, entries: Str) -> Comparison {
  compare(Document.read(text, :wrapped), offers.read(entries), past())
}

test "the highest rate isn't always the best offer" {
  ranked = compared(sample, """
    [\{"client": "high", "rate": 1.2, "per": "word", "of": "source", "repeat_discount": 100},
     \{"client": "low", "rate": 0.5, "per": "word", "of": "translation"},
     \{"client": "split", "rate": 1, "per": "word", "of": "source", "hyphens": "split"},
     \{"client": "tied", "rate": 5, "per": "line", "of": "source", "characters": 25}]
    """)
  expect ranked.quotes.map(it => "{ranked.place_of(it)} {it.offer.client} {it.fee} {it.hourly}")
    == ["1 split 11.00 110.00", "2 low 10.00 100.00", "2 tied 10.00 100.00", "4 high 7.20 72.00"]
}

test "a fee below its minimum is raised, and is ranked as it's then paid" {
  ranked = compared(sample, """
    [\{"client": "none", "rate": 1, "per": "word", "of": "source"},
     \{"client": "above", "rate": 1.1, "per": "word", "of": "source", "minimum_fee": 10.99},
     \{"client": "tied", "rate": 0.1, "per": "word", "of": "source", "minimum_fee": 10},
     \{"client": "below", "rate": 0.1, "per": "word", "of": "source", "minimum_fee": 12}]
    """)
  expect ranked.quotes.map(it => "{ranked.place_of(it)} {it.offer.client} {it.fee} {it.hourly}")
    == [
      "1 below 12.00 120.00",
      "2 above 11.00 110.00",
      "3 none 10.00 100.00",
      "3 tied 10.00 100.00",
    ]
}

test "a translation is estimated by the ratio that suits the client's rules" {
  ranked = compared(sample, """
    [\{"client": "A", "rate": 1, "per": "character", "of": "translation", "spaces": "ignored"},
     \{"client": "B", "rate": 1, "per": "character", "of": "translation"}]
    """)
  expect ranked.quotes[0].count == Count { first: 27 * 4, repeated: 14 * 4 }
  expect ranked.quotes[1].count == Count { first: 33 * 3, repeated: 17 * 3 }
}

test "any text is either quoted for or has no words that can be counted" (
  text: Text,
  measure: counting.Measure,
  side: offers.Side,
  repeat_discount: offers.Discount,
) {
  plain = offers.read(`[{"client": "A", "rate": 1, "per": "word", "of": "source"}]`)[0]
  offer = Offer { ..plain, measure, side, repeat_discount }
  once = "{text}{each("", "ปิดฝาให้สนิท")}"
  twice = Document.read("{once}\n\n{once}", :wrapped)
  if twice.count(counting.plain_words).total() == 0 {
    expect compare(twice, [offer], past()) fails NoWords {}
  } else if measure is :words(_) and twice.has_uncountable_words() {
    expect compare(twice, [offer], past()) fails UncountableWords { client: "A" }
  } else {
    expect compare(twice, [offer], past()).quotes[0].fee >= 1
  }
}

// This Thai vowel joins a space but not a tab, so only the repeat has a letter of its own.
test "a text whose only word is in a repeat has no words to translate" {
  offer = `[{"client": "A", "rate": 1, "per": "word", "of": "source", "repeat_discount": 100}]`
  expect compared("* \u{e33}\n\n*\t\u{e33}", offer) fails NoWords {}
}

data Terms {
  rate: u16,
  unit_size: u8,
  side: offers.Side,
  measure: counting.Measure,
  repeat_discount: offers.Discount,
  bills_whole_units: Bool,
  minimum_cents: u16,
  repeat_time: offers.RepeatTime,
  extra_minutes: u16,
}

fn Terms.offer(self, client: Str) -> Offer {
  Offer {
    client,
    rate: offers.Rate.units(Int(@rate) + 1),
    unit: :line,
    side: @side,
    measure: @measure,
    unit_size: Int(@unit_size) + 1,
    repeat_discount: @repeat_discount,
    round_up_to: if @bills_whole_units { 1 } else { 0.01 },
    minimum_fee: Money.units(Int(@minimum_cents)),
    repeat_time: @repeat_time,
    extra_minutes: @extra_minutes,
  }
}

test "a client who agrees to the matching rate comes first" (one: Terms, another: Terms) {
  text = Document.read(sample, :wrapped)
  quotes = compare(text, [one.offer("A"), another.offer("B")], past()).quotes
  raised = Offer { ..quotes[1].offer, rate: quotes[0].match_in(quotes[1]).rate }
  expect compare(text, [raised, quotes[0].offer], past()).quotes[0].offer == raised
}

test "a client who agrees to the rate for the target pays it" (terms: Terms, cents: u32) {
  text = Document.read(sample, :wrapped)
  target: Target = Money.units(Int(cents) + 1)
  rate = compare(text, [terms.offer("A")], past()).quotes[0].rate_for(target)
  expect compare(text, [Offer { ..terms.offer("A"), rate }], past()).quotes[0].hourly >= target
}

test "an offer's time changes no count, no fee and no other quote" (one: Terms, another: Terms) {
  text = Document.read(sample, :wrapped)
  untimed = Terms { ..one, repeat_time: 100, extra_minutes: 0 }
  [before, after] = [untimed, one].map(terms => {
    compare(text, [terms.offer("A"), another.offer("B")], past()).quotes
      .sorted_by(it => it.offer.client)
  }) else panic("there are two")

  expect after[0].count == before[0].count and after[0].fee == before[0].fee
  expect after[1] == before[1]
}

test "a minimum lowers no fee, and changes no count, no time and no other quote" (
  one: Terms,
  another: Terms,
) {
  text = Document.read(sample, :wrapped)
  [before, after] = [Terms { ..one, minimum_cents: 0 }, one].map(terms => {
    compare(text, [terms.offer("A"), another.offer("B")], past()).quotes
      .sorted_by(it => it.offer.client)
  }) else panic("there are two")

  expect after[0].fee >= before[0].fee and after[0].fee.units >= one.minimum_cents
  expect after[0].count == before[0].count and after[0].quantity == before[0].quantity
  expect after[0].work == before[0].work
  expect after[1] == before[1]
}

// Only the rate, the quantity, the fee and the time bear on a matching rate.
fn billed(rate: OfferedRate, quantity: PositiveQuantity, hundredths: Int = 100) -> Quote {
  plain = compared(sample, `[{"client": "A", "rate": 1, "per": "word", "of": "source"}]`).quotes[0]
  fee = billing.fee(rate, quantity) catch _ { Money.units(Int.max_value()) }
  Quote {
    ..plain,
    offer: Offer { ..plain.offer, rate },
    quantity,
    fee_at_rate: fee,
    fee,
    work: Work { ..plain.work, pace: Ratio { source: 10, outcome: hundredths, jobs: 1 } },
  }
}

test "a matching rate is rounded up" {
  expect billed(0.12, 1000).match_in(billed(1, 125)).rate == 0.96
  expect billed(0.10, 100).match_in(billed(1, 30)).rate == 0.3334
  expect billed(0.0001, 0.01).match_in(billed(1, 1_000_000)).rate == 0.0001
}

test "a client who counts the same way matches at the same rate" (
  rate: OfferedRate,
  quantity: PositiveQuantity,
) {
  expect billed(rate, quantity).match_in(billed(1, quantity)).rate == rate
}

test "a matching rate makes up for the time, before the fees are rounded and after" {
  expect billed(0.2, 20).match_in(billed(1, 20, hundredths: 50)).rate == 0.1
  expect billed(0.2002, 20).match_in(billed(1, 20, hundredths: 300)).rate == 0.6006
  expect billed(0.2003, 20).match_in(billed(1, 20, hundredths: 300)).rate == 0.6013
}

// Each is for the sample's ten words, at the given rate and with the given minimum.
fn by_word(rate: Str, minimum: Str) -> Quote {
  terms = "\"rate\": {rate}, \"minimum_fee\": {minimum}"
  compared(sample, `[{"client": "A", "per": "word", "of": "source", ` + terms + "}]").quotes[0]
}

test "a raised fee is matched in full, and one that only rounds to its minimum as before" {
  other = by_word("1", "0")
  expect by_word("0.1", "30").match_in(other).rate == 3  // 2.9995 would do only once it's rounded.
  expect by_word("2.9994", "30").match_in(other).rate == 3
  expect by_word("2.9996", "30").match_in(other).rate == 2.9996
  expect by_word("3.0004", "30").match_in(other).rate == 3.0004
}

test "a rate to ask of a client leaves out their minimum" {
  asked = by_word("0.1", each("0", "1", "4", "30"))
  expect by_word("0.4", "0").match_in(asked).rate == 0.4
  expect by_word("0.1", "5").match_in(asked).rate == 0.5
  expect asked.rate_for(45) == 0.45
}
