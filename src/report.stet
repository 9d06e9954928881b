// Lays out what the commands print.
import unicode
import ./comparison { Comparison, Quote, Target }
import ./counting { Measure }
import ./document { Count, Document }
import ./estimates { Work }
import ./history { Ratio }
import ./offers { Offer, Percent, Rate }

pub fn plain_counts(text: Document) -> Text {
  rows: List<List<Text>> = [
    ["", "In all", "In repeats"],
    count_row("Sentences", text.count_sentences()),
    count_row("Words", text.count(counting.plain_words)),
    count_row("Characters with spaces", text.count(counting.with_spaces)),
    count_row("Characters without spaces", text.count(counting.without_spaces)),
  ]
  unicode.format_table(rows, [:left, :right, :right])
}

fn count_row(title: Str, count: Count) -> List<Text> {
  [title, count.total().with_commas(), count.repeated.with_commas()]
}

pub fn repeats(text: Document) -> Text {
  rows: List<List<Text>> = text.repeats().map((wording, times) => [times.with_commas(), wording])
  if rows.is_empty() { return "No sentence is repeated.\n" }

  unicode.format_table([["Repeats", "Sentence"]] + rows, [:right, :left])
}

pub fn comparison_of(compared: Comparison, target: Target?) -> Text {
  var sections: List<Text> = ["Offers by estimated earnings per working hour\n{ranking(compared)}"]
  if compared.quotes.size > 1 {
    sections.push("Rates that would earn the same\n{matching_rates(compared.quotes)}")
  }

  if target is some(hourly) {
    title = "Rates that would earn {hourly.text().with_commas()} an hour"
    sections.push("{title}\n{target_rates(compared.quotes, hourly)}")
  }

  sections.push("Counts by each client's rules\n{client_counts(compared.quotes)}")
  sections.push("What the estimates (est.) rest on\n{grounds(compared)}")
  sections.join("\n")
}

fn labeled(figure: Str, is_estimate: Bool) -> Text {
  claim shows(result, figure, is_estimate)

  if is_estimate { "est. {figure}" } else { figure }
}

spec fn shows(cell: [u8], figure: [u8], is_estimate: Bool) -> Bool {
  if is_estimate { cell == "est. ".bytes + figure } else { cell == figure }
}

fn ranking(compared: Comparison) -> Text {
  header: List<Text> = ["#", "Client", "Per hour", "Fee", "Billed", "Unit", "Rate"]
  rows = compared.quotes.map(quote => ranking_row(compared.place_of(quote), quote))
  minimums = compared.quotes.filter(quote => quote.is_raised()).map(quote => minimum_line(quote))
  unicode.format_table([header] + rows, [:right, :left, :right, :right, :right, :left, :right])
    + minimums.join("")
}

fn ranking_row(place: Int, quote: Quote) -> List<Text> {
  // Hourly earnings are always labeled, and the fee and the quantity if they're estimates.
  claim result.size == 7
    and shows(result[2], quote.hourly.text().with_commas(), true)
    and shows(result[3], fee_text(quote), quote.is_estimate())
    and shows(result[4], quote.quantity.text().with_commas(), quote.is_estimate())

  [
    "{place}",
    quote.offer.client,
    labeled(quote.hourly.text().with_commas(), true),
    labeled(fee_text(quote), quote.is_estimate()),
    labeled(quote.quantity.text().with_commas(), quote.is_estimate()),
    unit_name(quote.offer),
    rate_text(quote.offer.rate),
  ]
}

fn fee_text(quote: Quote) -> Text {
  // A fee is marked just when the rate would pay less than the minimum.
  claim if quote.fee_at_rate < quote.offer.minimum_fee {
    result.bytes == "min. ".bytes + quote.fee.text().with_commas().bytes
  } else {
    result == quote.fee.text().with_commas()
  }

  figure = quote.fee.text().with_commas()
  if quote.is_raised() { "min. {figure}" } else { figure }
}

fn minimum_line(quote: Quote) -> Text {
  billed = labeled(quote.quantity.text().with_commas(), quote.is_estimate())
  fee = labeled(quote.fee_at_rate.text().with_commas(), quote.is_estimate())
  rate = rate_text(quote.offer.rate)
  "Minimum for {quote.offer.client}: {billed} at {rate} would pay only {fee}.\n"
}

fn matching_rates(quotes: [Quote]) -> Text {
  var rows: List<List<Text>> = [
    [""] + quotes.map(quote => "{quote.offer.client}, per"),
    ["To match"] + quotes.map(quote => unit_name(quote.offer)),
  ]
  for row, quote in quotes {
    var cells: List<Text> = [quote.offer.client]
    for column, other in quotes {
      cells.push(if column == row { "-" } else { matching_cell(quote, other) })
    }

    rows.push(cells)
  }

  unicode.format_table(rows, [:left] + List.filled(quotes.size, unicode.Align.right))
}

fn matching_cell(quote: Quote, other: Quote) -> Text {
  claim if succeeds {
    shows(
      result,
      rate_text(quote.match_in(other).rate),
      quote.has_estimated_terms() or other.has_estimated_terms(),
    )
  }

  found = quote.match_in(other)
  labeled(rate_text(found.rate), found.is_estimate)
}

fn target_rates(quotes: [Quote], target: Target) -> Text {
  header: List<Text> = ["Client", "Unit", "Rate"]
  rows = quotes.map(quote => target_row(quote, target))
  unicode.format_table([header] + rows, [:left, :left, :right])
}

fn target_row(quote: Quote, target: Target) -> List<Text> {
  claim if succeeds {
    result.size == 3 and shows(result[2], rate_text(quote.rate_for(target)), true)
  }

  [quote.offer.client, unit_name(quote.offer), labeled(rate_text(quote.rate_for(target)), true)]
}

fn unit_name(offer: Offer) -> Text { "{offer.side.adjective} {offer.unit.name}" }

// A rate shows its cents, and its other two places only if it needs them.
fn rate_text(rate: Rate) -> Text { rate.text().with_commas().trim_suffix("00") }

fn percent_text(percent: Percent) -> Text { "{percent.text().without_trailing_zeros()}%" }

fn client_counts(quotes: [Quote]) -> Text {
  header: List<Text> = ["Client", "Counted", "In all", "In repeats", "Discount", "Per unit"]
  rows = quotes.map(quote => client_count_row(quote))
  unicode.format_table([header] + rows, [:left, :left, :right, :right, :right, :right])
}

fn client_count_row(quote: Quote) -> List<Text> {
  claim result.size == 6
    and shows(result[2], quote.count.total().with_commas(), quote.is_estimate())
    and shows(result[3], quote.count.repeated.with_commas(), quote.is_estimate())

  [
    quote.offer.client,
    rules_text(quote.offer.measure),
    labeled(quote.count.total().with_commas(), quote.is_estimate()),
    labeled(quote.count.repeated.with_commas(), quote.is_estimate()),
    percent_text(quote.offer.repeat_discount),
    quote.offer.unit_size.with_commas(),
  ]
}

fn rules_text(measure: Measure) -> Text {
  hyphens = match measure {
    :words(rules) => if rules.splits_at_hyphens { ", split at hyphens" } else { "" }
    :characters(rules) => if rules.counts_hyphens { "" } else { ", no hyphens" }
  }

  "{measure_name(measure)}{hyphens}"
}

fn measure_name(measure: Measure) -> Str {
  match measure {
    :words(_) => "words"
    :characters(rules) if rules.counts_spaces => "characters with spaces"
    :characters(_) => "characters without spaces"
  }
}

fn grounds(compared: Comparison) -> Text {
  usual = compared.usual
  words = usual.words.total().with_noun("source word", "source words")
  var lines: List<Text> = ["Time: {time_text(usual)} for {words}, {pace_text(usual)}.\n"]

  for quote in compared.quotes {
    if quote.work.is_own() {
      lines.push("Time for {quote.offer.client}: {own_time(quote.work)}.\n")
    }
  }

  for quote in compared.quotes {
    growth = quote.growth else continue
    percent = (F64(growth.outcome) / F64(growth.source) * 100.0).to_fixed(1)
    name = measure_name(quote.offer.measure)
    _ = lines.push_unique("Length: {percent}% of the source's {name}, as in {past_jobs(growth)}.\n")
  }

  lines.join("")
}

fn own_time(work: Work) -> Text {
  var parts: List<Text> = [time_text(work), pace_text(work)]
  if work.repeat_time < 100 {
    parts.push("with repeats at {percent_text(work.repeat_time)}")
  }

  if work.extra_minutes > 0 {
    parts.push("including {work.extra_minutes.with_commas()} min extra")
  }

  parts.join(", ")
}

fn time_text(work: Work) -> Text {
  minutes = work.minutes()
  labeled("{(minutes / 60).with_commas()} h {(minutes % 60).zero_pad(2)} min", true)
}

fn pace_text(work: Work) -> Text {
  whose = if work.is_clients_pace { " for them" } else { "" }
  "at {work.words_per_hour().with_commas()} an hour, as in {past_jobs(work.pace)}{whose}"
}

fn past_jobs(ratio: Ratio) -> Text { ratio.jobs.with_noun("past job", "past jobs") }
