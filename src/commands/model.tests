// Checks `compare` against a model that shares no code with it.
import server/scenarios
import ../main { Files, listed, run_compare, table_cells, with_tool, write_files }

const model_text =
  "Shut the off-site lid.\n\nNow sign the hand-made day-book.\n\nShut the off-site lid."

// She does 260 words an hour, so the text's 13 take a twentieth of one.
pub const model_jobs =
  "hours,source_words,translated_words,source_characters,translated_characters,"
    + "source_characters_without_spaces,translated_characters_without_spaces\n"
    + "5,1300,1170,8000,9600,7000,9100"

// `first` and `again` are the text's counts by hand, and `growth` is the history's, in percent.
pub table Rules | hyphens: Str | spaces: Str | first: Int | again: Int | growth: Int {
  joined        | "join"       | ""          | 9          | 4          | 90
  split         | "split"      | ""          | 12         | 5          | 90
  full          | "counted"    | "counted"   | 54         | 22         | 120
  no_hyphens    | "ignored"    | "counted"   | 51         | 21         | 120
  no_spaces     | "counted"    | "ignored"   | 47         | 19         | 130
  bare          | "ignored"    | "ignored"   | 44         | 18         | 130
}

table rules_name(rules: Rules) -> Str {
  :joined     => "words"
  :split      => "words, split at hyphens"
  :full       => "characters with spaces"
  :no_hyphens => "characters with spaces, no hyphens"
  :no_spaces  => "characters without spaces"
  :bare       => "characters without spaces, no hyphens"
}

// A client's past jobs, as hours and words. With one for nobody, they keep the usual pace at 260.
pub table Past | theirs: List<Text>          | nobodys: Str | timed: Int | pace: Int? {
  nothing      | []                          | ","          | 0          | none
  one          | ["10,1300", ",900", "7,"]   | "5,2600"     | 2          | none
  slow         | ["1,1000", "9,300", ",900"] | "5,2600"     | 3          | 130
  usual        | ["1,500", "1,20"]           | ","          | 2          | 260
  fast         | ["2.5,600", "2.5,2000"]     | "10,1300"    | 3          | 520
}

pub type Percentage = Int where 0 <= it <= 100
pub type Hundredths = Int where 0 <= it <= 10_000
pub type Cents = Int where 0 <= it <= 100_000
pub type Positive = Int where 1 <= it <= 100_000

pub data Terms {
  rules: Rules,
  is_translation: Bool,
  rate: Positive = 1_250,  // in ten-thousandths
  discount: Percentage = 30,
  page_size: Positive? = none,
  step: Positive = 1,               // in hundredths
  repeat_time: Hundredths? = none,  // of a percent
  extra_minutes: u16? = none,
  minimum: Cents? = none,
  past: Past = :nothing,
}

pub data Bid { client: Text, terms: Terms }

fn decimal(units: Int, places: Int) -> Text {
  one = Int(10).pow(places)
  "{(units / one).with_commas()}.{(units % one).zero_pad(places)}"
}

fn shown_rate(units: Int) -> Text {
  if units % 100 == 0 { decimal(units / 100, 2) } else { decimal(units, 4) }
}

fn est(figure: Str, is_estimate: Bool) -> Text {
  if is_estimate { "est. {figure}" } else { figure }
}

pub fn Terms.counted(self) -> Str {
  if @rules.spaces == "" { "word" } else { "character" }
}

fn Terms.per(self) -> Str {
  if @page_size is none { @counted() } else { "page" }
}

fn Terms.unit(self) -> Text {
  "{if @is_translation { "translated" } else { "source" }} {@per()}"
}

fn Terms.grown(self, length: Int) -> Int {
  if @is_translation { (length * @rules.growth).ceil_div(100) } else { length }
}

fn Terms.total(self) -> Int { @grown(@rules.first + @rules.again) }
fn Terms.repeated(self) -> Int { @total() - @grown(@rules.first) }

fn Terms.billed(self) -> Int {
  (@total() * 100 - @repeated() * @discount).ceil_div((@page_size else 1) * @step) * @step
}

fn Terms.fee_at(self, rate: Int) -> Int { (rate * @billed() + 5_000) / 10_000 }
fn Terms.is_raised(self) -> Bool { @minimum is some(cents) and @fee_at(@rate) < cents }

fn Terms.fee(self) -> Int {
  if @is_raised() { @minimum else 0 } else { @fee_at(@rate) }
}

// The model's times are whole numbers of these. At 260 words an hour, a word takes 30,000.
const ticks_a_minute = 130_000
const ticks_an_hour = 60 * ticks_a_minute

fn Terms.ticks(self) -> Int {
  word = ticks_an_hour / (@past.pace else 260)
  9 * word
    + 4 * word * (@repeat_time else 10_000) / 10_000
    + (@extra_minutes else 0) * ticks_a_minute
}

fn Terms.has_own_time(self) -> Bool {
  @past.pace is not none or (@extra_minutes else 0) > 0 or (@repeat_time else 10_000) < 10_000
}

fn Terms.pays_more(self, other: Terms) -> Bool {
  i128(@fee()) * other.ticks() > i128(other.fee()) * @ticks()
}

// Searches for the lowest rate that pays as much by the hour as `amount` does in `ticks` before its
// fee is rounded, and as `fee` does after. The client is taken to have no minimum.
fn Terms.lowest_rate(self, amount: Int, fee: Int, ticks: Int) -> Int {
  var too_low = 0, enough = Int.max_value() / 2 / @billed()
  while enough - too_low > 1 {
    rate = (too_low + enough) / 2
    is_enough = i128(rate) * @billed() * ticks >= i128(amount) * @ticks()
      and i128(@fee_at(rate)) * ticks >= i128(fee) * @ticks()
    if is_enough { enough = rate } else { too_low = rate }
  }

  enough
}

pub fn Bid.entry(self) -> Text {
  terms = @terms
  var fields: List<Text> = [
    "\"client\": \"{@client}\", \"rate\": {terms.rate}e-4, \"per\": \"{terms.per()}\"",
    "\"of\": \"{if terms.is_translation { "translation" } else { "source" }}\"",
    "\"hyphens\": \"{terms.rules.hyphens}\"",
    "\"repeat_discount\": {terms.discount}, \"round_up_to\": {terms.step}e-2",
  ]
  if terms.rules.spaces != "" { fields.push("\"spaces\": \"{terms.rules.spaces}\"") }
  if terms.page_size is some(size) { fields.push("\"{terms.counted()}s\": {size}") }
  if terms.repeat_time is some(share) { fields.push("\"repeat_time\": {share}e-2") }
  if terms.extra_minutes is some(extra) { fields.push("\"extra_minutes\": {extra}") }
  if terms.minimum is some(cents) { fields.push("\"minimum_fee\": {cents}e-2") }

  "\{{fields.join(", ")}}"
}

fn ranking_cells(ranked: [Bid]) -> List<Text> {
  var cells: List<Text> = ["#", "Client", "Per hour", "Fee", "Billed", "Unit", "Rate"]
  var place = 1
  for at, bid in ranked {
    terms = bid.terms
    if at > 0 and ranked[at - 1].terms.pays_more(terms) { place = at + 1 }
    cells.append([
      "{place}",
      bid.client,
      est(decimal(terms.fee() * ticks_an_hour / terms.ticks(), 2), true),
      est(
        "{if terms.is_raised() { "min. " } else { "" }}{decimal(terms.fee(), 2)}",
        terms.is_translation,
      ),
      est(decimal(terms.billed(), 2), terms.is_translation),
      terms.unit(),
      shown_rate(terms.rate),
    ])
  }

  cells
}

fn Bid.minimum_line(self) -> Text {
  billed = est(decimal(@terms.billed(), 2), @terms.is_translation)
  only = est(decimal(@terms.fee_at(@terms.rate), 2), @terms.is_translation)
  "Minimum for {@client}: {billed} at {shown_rate(@terms.rate)} would pay only {only}."
}

fn matching_cells(ranked: [Bid]) -> List<Text> {
  var cells = ranked.map(bid => "{bid.client}, per")
  cells.push("To match")
  cells.append(ranked.map(bid => bid.terms.unit()))
  for bid in ranked {
    cells.push(bid.client)
    terms = bid.terms
    amount = if terms.is_raised() { terms.fee() * 10_000 } else { terms.rate * terms.billed() }
    for other in ranked {
      rate = other.terms.lowest_rate(amount, terms.fee(), terms.ticks())
      is_estimate = [terms, other.terms].any(it => it.is_translation or it.has_own_time())
      cells.push(if other == bid { "-" } else { est(shown_rate(rate), is_estimate) })
    }
  }

  cells
}

fn target_cells(ranked: [Bid], cents: Int) -> List<Text> {
  var cells: List<Text> = [
    "Rates that would earn {decimal(cents, 2)} an hour",
    "Client",
    "Unit",
    "Rate",
  ]
  for bid in ranked {
    rate = bid.terms.lowest_rate(cents * 10_000, cents, ticks_an_hour)
    cells.append([bid.client, bid.terms.unit(), est(shown_rate(rate), true)])
  }

  cells
}

fn count_cells(ranked: [Bid]) -> List<Text> {
  var cells: List<Text> = ["Client", "Counted", "In all", "In repeats", "Discount", "Per unit"]
  for bid in ranked {
    terms = bid.terms
    cells.append([
      bid.client,
      rules_name(terms.rules),
      est("{terms.total()}", terms.is_translation),
      est("{terms.repeated()}", terms.is_translation),
      "{terms.discount}%",
      (terms.page_size else 1).with_commas(),
    ])
  }

  cells
}

fn Bid.time_line(self, usual: Str) -> Text {
  minutes = @terms.ticks().ceil_div(ticks_a_minute)
  var line =
    "Time for {@client}: est. {(minutes / 60).with_commas()} h {(minutes % 60).zero_pad(2)} min"
  line.add(
    if @terms.past.pace is some(pace) {
      ", at {pace} an hour, as in 2 past jobs for them"
    } else {
      ", {usual}"
    }
  )
  if @terms.repeat_time is some(share) and share < 10_000 {
    line.add(", with repeats at {F64(share) / 100.0}%")
  }

  if @terms.extra_minutes is some(extra) and extra > 0 {
    line.add(", including {Int(extra).with_commas()} min extra")
  }

  "{line}."
}

fn ground_lines(ranked: [Bid], timed_jobs: Int) -> List<Text> {
  usual = "at 260 an hour, as in {timed_jobs} past job{if timed_jobs == 1 { "" } else { "s" }}"
  var lines: List<Text> = ["Time: est. 0 h 03 min for 13 source words, {usual}."]
  lines.append(ranked.filter(bid => bid.terms.has_own_time()).map(bid => bid.time_line(usual)))
  for bid in ranked.filter(bid => bid.terms.is_translation) {
    rules = bid.terms.rules
    (name, _) = rules_name(rules).cut(',')
    _ = lines.push_unique("Length: {rules.growth}.0% of the source's {name}, as in 1 past job.")
  }

  lines
}

fn history_of(bids: [Bid]) -> Text {
  var text = "client,{model_jobs.replace("\n", "\n,")}\n"
  for bid in bids {
    for job in bid.terms.past.theirs { text.add("{bid.client.lower_ascii()},{job},,,,,\n") }
    text.add(",{bid.terms.past.nobodys},,,,,\n")
  }

  // This has no figures, so that the last job is never taken for a row of totals.
  "{text}somebody,,,,,,,\n"
}

fn expect_model(offered: [Terms], is_by_client: Bool = false, target: Positive? = none) {
  var bids = List.filled_by(offered.size, at => Bid { client: "C{at}", terms: offered[at] })
  offers = listed(bids.map(bid => bid.entry()))
  write_files(Files { text: model_text, offers, jobs: history_of(bids) })
  var options: Text = if is_by_client { "--pace-by-client" } else { "" }
  if target is some(cents) {
    options.add(" --target {decimal(cents, 2).replace(",", "")}")
  }

  result = run_compare(options)
  expect result.exit_code == 0 and result.stderr == ""

  if not is_by_client {
    for edit bid in bids { bid.terms.past = :nothing }
  }

  ranked = bids.sorted_by(bid => bids.count(other => other.terms.pays_more(bid.terms)))
  var cells: List<Text> = ["Offers by estimated earnings per working hour"]
  cells.append(ranking_cells(ranked))
  cells.append(ranked.filter(bid => bid.terms.is_raised()).map(bid => bid.minimum_line()))
  cells.push("Rates that would earn the same")
  cells.append(matching_cells(ranked))
  if target is some(cents) { cells.append(target_cells(ranked, cents)) }

  cells.push("Counts by each client's rules")
  cells.append(count_cells(ranked))
  expect table_cells(result.stdout) == cells

  grounds = ground_lines(ranked, 1 + offered.sum(terms => terms.past.timed))
  expect result.stdout.ends_with("rest on\n{grounds.join("\n")}\n")
}

test "every figure and label is the model's, for each pair of rules and sides" with scenarios {
  one = Terms { rules: each(Rules.all), is_translation: each(false, true) }
  with_tool(() => {
    for rules in Rules.all {
      for is_translation in [false, true] { expect_model([one, Terms { rules, is_translation }]) }
    }
  })
}

test "every figure and label is the model's, for each kind of time" with scenarios {
  repeat_time = each<Hundredths?>(none, 0, 1_250, 9_999, 10_000)
  extra_minutes = each<u16?>(none, 0, 1, 1_000)
  usual = Terms { rules: :split, is_translation: false }
  with_tool(() => {
    for past in Past.all {
      timed = Terms { ..usual, repeat_time, extra_minutes, past }
      expect_model(
        [usual, timed, Terms { ..usual, rules: :full }],
        is_by_client: true,
        target: 100_000,
      )
    }
  })
}

test "every figure and label is the model's, for minimums around the fee" with scenarios {
  // At these rates the source's fee is rounded up from half a cent, rounded down, and exact.
  plain = Terms {
    rules: :joined,
    is_translation: each(false, true),
    rate: each<Positive>(1_250, 1_249, 1_000),
  }

  fee = plain.fee()
  other = Terms { rules: :full, is_translation: false, minimum: 1_000, extra_minutes: 20 }
  with_tool(() => {
    for cents in [0, fee - 1, fee, fee + 1, 100_000] {
      expect_model([Terms { ..plain, minimum: cents }, plain, other], target: 4_500)
    }
  })
}

type MoreTerms = List<Terms> where it.size <= 4

test "every figure and label is the model's, for any offers" (
  one: Terms,
  other: Terms,
  more: MoreTerms,
  is_by_client: Bool,
  target: Positive?,
) with scenarios {
  with_tool(() => expect_model([one, other] + more, is_by_client, target))
}
