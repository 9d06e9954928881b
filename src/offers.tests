fn offer(fields: Str) -> Offer {
  read(`[{"client": "A", "rate": 1.1, "of": "source", ` + fields + "}]")[0]
}

fn problem(text: Str) -> Text {
  _ = read(text) catch e { return e.message }
  "none"
}

fn problem_with(fields: Str) -> Text {
  _ = offer(fields) catch e { return e.message }
  "none"
}

test "a line is 55 characters with spaces and hyphens, unless the client says otherwise" {
  expect offer(`"per": "line"`) == Offer {
    client: "A",
    rate: 1.1,
    unit: :line,
    side: :source,
    measure: counting.with_spaces,
    unit_size: 55,
    repeat_discount: 0,
    round_up_to: 0.01,
    minimum_fee: 0,
    repeat_time: 100,
    extra_minutes: 0,
  }

  expect offer(`"per": "line", "characters": 50`).unit_size == 50
}

test "each rule is read" {
  expect offer(`"per": "word"`).measure == counting.plain_words
  expect offer(`"per": "word", "hyphens": "join"`).measure == counting.plain_words
  expect offer(`"per": "word", "hyphens": "split"`).measure
    == :words(WordRules { splits_at_hyphens: true })
  expect offer(`"per": "character", "spaces": "ignored"`).measure == counting.without_spaces
  expect offer(`"per": "line", "spaces": "counted", "hyphens": "ignored"`).measure
    == :characters(CharacterRules { counts_hyphens: false })

  page = offer(`"per": "page", "words": 250, "repeat_discount": 66.67, "round_up_to": 0.5`)
  expect page.measure == counting.plain_words and page.unit_size == 250
  expect page.repeat_discount == 66.67 and page.round_up_to == 0.5

  timed = offer(`"per": "word", "repeat_time": 12.25, "extra_minutes": 20`)
  expect timed.repeat_time == 12.25 and timed.extra_minutes == 20

  expect offer(`"per": "word", "minimum_fee": 1250.5`).minimum_fee == 1250.50
}

test "a rule that makes no sense for the unit is refused" {
  one_size = `A: give its size in either "characters" or "words"`
  expect problem_with(`"per": "page"`) == one_size
  expect problem_with(`"per": "page", "words": 250, "characters": 1500`) == one_size
  expect problem_with(`"per": "word", "characters": 5`) == "A: only a line or a page has a size"
  expect problem_with(`"per": "word", "spaces": "ignored"`)
    == `A: "spaces" only applies when characters are counted`
  expect problem_with(`"per": "word", "hyphens": "ignored"`)
    == `A: when words are counted, "hyphens" is "join" or "split"`
  expect problem_with(`"per": "line", "hyphens": "split"`)
    == `A: when characters are counted, "hyphens" is "counted" or "ignored"`
}

test "a mistake in the JSON is refused with its line" {
  expect problem("[\n\{,") == "must be JSON, but has a syntax error at line 2, column 2"
  expect problem_with(`"per": "line", "hyphen": "counted"`)
    .ends_with("line 1: hyphen isn't allowed here. Did you mean hyphens?")
}

test "a value that's out of range is refused by its name" {
  (name, value) = each(
    ("spaces", `"yes"`),
    ("characters", "0"),
    ("repeat_discount", "100.01"),
    ("repeat_discount", "-1"),
    ("round_up_to", "0"),
    ("minimum_fee", "-1"),
    ("minimum_fee", "-0.01"),
    ("minimum_fee", "30.005"),
    ("minimum_fee", "1e30"),
    ("minimum_fee", `"thirty"`),
    ("repeat_time", "120"),
    ("repeat_time", "100.01"),
    ("repeat_time", "-0.01"),
    ("repeat_time", "12.345"),
    ("extra_minutes", "-1"),
    ("extra_minutes", "1.5"),
    ("extra_minutes", `"soon"`),
  )
  expect problem_with(`"per": "line", ` + "\"{name}\": {value}").contains("[0].{name}")
}

test "a rate is above zero, and is never rounded as it's read" {
  rate = each("0", "-0.1", "0.00005", "0.12345", "1e30")
  expect problem(`[{"client": "A", "per": "word", "of": "source", "rate": ` + rate + "}]")
    .contains("[0].rate")
}

test "there's at least one offer, and each has its own name" {
  terms = `"rate": 1, "per": "word", "of": "source"}`
  expect problem("[]") == "there are no offers"
  expect problem(`[{"client": " ", ` + terms + "]") == "a client's name is blank"
  expect problem(`[{"client": "Élan", ` + terms + `, {"client": "élan", ` + terms + "]")
    == "élan: another offer has the same name"
}
