// Works out what each offer would pay for one text, and ranks them.
import ./billing
import ./counting
import ./document { Count, Document }
import ./estimates { Work }
import ./history { History, Ratio }
import ./offers { Money, Offer, OfferedRate, PositiveQuantity }
import ./scales { nearest_cent, parts_in_a_cent, spec_parts_in_a_cent }

part proofs/comparison

pub data Quote {
  offer: Offer,
  growth: Ratio?,  // what the count was estimated with, if it was
  count: Count,
  quantity: PositiveQuantity,
  fee_at_rate: Money,  // what the fee would be with no minimum
  fee: Money,
  work: Work,
  hourly: Money,
}

// The quotes are in order, with the best first. Each has the usual time unless it has its own.
pub data Comparison { usual: Work, quotes: List<Quote> }

pub data Match { rate: OfferedRate, is_estimate: Bool }

// What she wants to earn in an hour.
pub type Target = Money where it > 0

pub data NoWords {}

// The client counts words, and the text's script doesn't show where they end.
pub data UncountableWords { client: Text }

// This is about the count, the quantity and the fee. Hourly earnings are always an estimate.
pub fn Quote.is_estimate(self) -> Bool { @growth is not none }

// Its minimum is paid, because its rate would pay less.
pub fn Quote.is_raised(self) -> Bool { @fee_at_rate < @offer.minimum_fee }

pub fn compare(text: Document, offered: [Offer], past: History) -> Comparison {
  // Only a text with no word outside its repeats is refused as having none.
  claim (fails NoWords) == (text.count(counting.plain_words).first == 0)

  // Words that can't be counted are never billed, and no other offer is refused for its script.
  claim if succeeds and text.has_uncountable_words() {
    every each in result.quotes { each.offer.measure is :characters(_) }
  }

  claim if fails UncountableWords(_) {
    text.has_uncountable_words() and offered.any(offer => offer.measure is :words(_))
  }

  // Every offer is ranked once.
  claim if succeeds {
    is_permutation(result.quotes.map(each => each.offer), offered)
  }

  // Each has the quote for its own terms, and for the same text, history and usual time as the
  // others.
  claim if succeeds {
    every each in result.quotes { each == quote(text, each.offer, past, result.usual) }
  }

  // The usual time is for all of the text's words, at her past jobs' pace.
  claim if succeeds {
    result.usual.words == text.count(counting.plain_words)
      and past.has_pace(result.usual.pace)
      and not result.usual.is_own()
  }

  // Nothing about a translation passes for exact, and an exact bill covers every first appearance.
  claim if succeeds {
    every each in result.quotes {
      if not each.is_estimate() {
        each.offer.side == :source
          and each.quantity.units * each.offer.unit_size
            >= text.count(each.offer.measure).first * 100
      }
    }
  }

  // She's never shown less than a client's minimum, nor less than their rate would pay.
  claim if succeeds {
    every each in result.quotes {
      each.fee >= each.offer.minimum_fee and each.fee >= billing.fee(each.offer.rate, each.quantity)
    }
  }

  // No offer is above one that pays more by the hour, either exactly or as it's shown.
  claim if succeeds {
    every below in 0..result.quotes.size {
      every above in 0..below {
        not result.quotes[below].spec_pays_more(result.quotes[above])
          and result.quotes[above].hourly >= result.quotes[below].hourly
      }
    }
  }

  words = text.count(counting.plain_words)
  if words.first == 0 { fail NoWords {} }

  by_words = offered.first_where(offer => offer.measure is :words(_))
  if by_words is some(offer) and text.has_uncountable_words() {
    fail UncountableWords { client: offer.client }
  }

  usual = Work { words, pace: past.pace() }
  quotes = offered.map(offer => quote(text, offer, past, usual))

  // Without this step, showing that no offer is lost takes a long search.
  prove identical(quotes.map(each => each.offer), offered)

  proof shown_earnings_follow(quotes)
  Comparison { usual, quotes: best_first(quotes) }
}

fn best_first(quotes: [Quote]) -> List<Quote> {
  claim is_permutation(result, quotes)
  claim every below in 0..result.size {
    every above in 0..below { not result[below].spec_pays_more(result[above]) }
  }

  proof earnings_are_ordered(quotes)
  prove every a in quotes {
    every b in quotes {
      if a.spec_pays_more(b) {
        quotes.count(it => it.spec_pays_more(a)) < quotes.count(it => it.spec_pays_more(b))
      }
    }
  }

  quotes.sorted_by(each => each.count_better(quotes))
}

fn Quote.count_better(self, quotes: [Quote]) -> Int {
  claim result == quotes.count(other => other.spec_pays_more(self))

  quotes.count(other => other.pays_more(self))
}

fn quote(text: Document, offer: Offer, past: History, usual: Work) -> Quote {
  proved require text.has_new_word()

  claim if succeeds { result.offer == offer and result.shows_earnings() }

  claim if succeeds {
    result.quantity == billing.billed_quantity(result.count, offer)
      and result.fee_at_rate == billing.fee(offer.rate, result.quantity)
      and result.hourly == result.work.hourly(result.fee)
  }

  // Only a fee that's below the minimum changes, and it becomes the minimum.
  claim if succeeds {
    result.fee
      == if result.fee_at_rate < offer.minimum_fee { offer.minimum_fee } else { result.fee_at_rate }
  }

  // Its time is for the same words as the usual time, on its own terms.
  claim if succeeds {
    result.work.words == usual.words
      and result.work.repeat_time == offer.repeat_time
      and result.work.extra_minutes == offer.extra_minutes
  }

  // It has its client's pace if her history gives one, and otherwise the usual pace.
  claim if succeeds and result.work.is_clients_pace {
    past.has_pace_for(offer.client, result.work.pace)
  }

  claim if succeeds and not result.work.is_clients_pace {
    past.has_pace_for(offer.client, none) and result.work.pace == usual.pace
  }

  // A quote is an estimate if the client pays for the translation. Any other is of the text itself.
  claim if succeeds { result.is_estimate() == (offer.side == :translation) }
  claim if succeeds and not result.is_estimate() { result.count == text.count(offer.measure) }
  claim if succeeds and result.growth is some(ratio) {
    past.has_growth(offer.measure, ratio)
      and result.count == estimates.translated_count(text.count(offer.measure), ratio)
  }

  source = text.count(offer.measure)
  growth: Ratio? = if offer.side == :translation { past.growth(offer.measure) } else { none }
  count = if growth is some(ratio) { estimates.translated_count(source, ratio) } else { source }
  quantity = billing.billed_quantity(count, offer)
  prove quantity > 0  // A text with a word has something to bill, by any rules.
  fee_at_rate = billing.fee(offer.rate, quantity)
  fee = max(fee_at_rate, offer.minimum_fee)

  clients_pace = past.pace_for(offer.client)
  work = Work {
    words: usual.words,
    pace: clients_pace else usual.pace,
    is_clients_pace: clients_pace is not none,
    repeat_time: offer.repeat_time,
    extra_minutes: offer.extra_minutes,
  }

  Quote { offer, growth, count, quantity, fee_at_rate, fee, work, hourly: work.hourly(fee) }
}

// The claims use this, and the code uses `pays_more`, which is proved to agree with it.
spec fn Quote.spec_pays_more(self, other: Quote) -> Bool {
  opaque

  @work.spec_pays_more(@fee.units, other.work, other.fee.units)
}

fn Quote.pays_more(self, other: Quote) -> Bool {
  claim result == @spec_pays_more(other)

  @work.pays_more(@fee, other.work, other.fee)
}

// Offers that pay the same by the hour share a place.
pub fn Comparison.place_of(self, ranked: Quote) -> Int { 1 + ranked.count_better(@quotes) }

// Returns the rate to ask of `other`'s client, in their unit and by their rules, to earn as much by
// the hour as from this quote. Their own minimum plays no part, or any rate at all might do.
pub fn Quote.match_in(self, other: Quote) -> Match {
  // It's the lowest rate at which she's no worse off, and it's refused only if it's too large.
  claim if succeeds {
    @is_matched(other, result.rate.units) and not @is_matched(other, result.rate.units - 1)
  }

  claim fails == not @is_matched(other, Int.max_value())

  // It's an estimate if either count is, or if either offer has its own time.
  claim if succeeds {
    result.is_estimate == (@has_estimated_terms() or other.has_estimated_terms())
  }

  proof fee_fits_if_matched(self, other)
  Match {
    rate: billing.lowest_rate(
      other.quantity,
      other.work.pay_to_match(@work, @unrounded_fee()),
      other.work.pay_to_match(@work, @fee.units),
    ),
    is_estimate: @is_estimate() or other.is_estimate() or @work.is_own() or other.work.is_own(),
  }
}

// It's in parts of a cent. A minimum is paid as it stands, with nothing to round.
fn Quote.unrounded_fee(self) -> i128 {
  if @is_raised() {
    i128(@offer.minimum_fee.units) * parts_in_a_cent
  } else {
    i128(@offer.rate.units) * @quantity.units
  }
}

pub spec fn Quote.has_estimated_terms(self) -> Bool {
  @is_estimate() or @work.is_clients_pace or @work.extra_minutes > 0 or @work.repeat_time < 100
}

// At `rate`, the other pays as much by the hour, both before the fees are rounded and after.
spec fn Quote.is_matched(self, other: Quote, rate: Int) -> Bool {
  minimum = @offer.minimum_fee.units
  wanted = if @fee_at_rate.units < minimum {
    minimum * spec_parts_in_a_cent
  } else {
    @offer.rate.units * @quantity.units
  }

  amount = rate * other.quantity.units
  not @work.spec_pays_more(wanted, other.work, amount)
    and not @work.spec_pays_more(@fee.units, other.work, nearest_cent(amount))
}

// Returns the rate to ask of this client, in their unit and by their rules, to earn the target.
// Their minimum plays no part.
pub fn Quote.rate_for(self, target: Target) -> OfferedRate {
  // It's the lowest rate that earns it, and it's refused only if it's too large.
  claim if succeeds {
    @earns(target, result.units) and not @earns(target, result.units - 1)
  }

  claim fails == not @earns(target, Int.max_value())

  cents = i128(target.units)
  billing.lowest_rate(
    @quantity,
    @work.pay_to_earn(cents * parts_in_a_cent),
    @work.pay_to_earn(cents),
  )
}

// At `rate`, it earns the target in its own time, both before the fee is rounded and after.
spec fn Quote.earns(self, target: Target, rate: Int) -> Bool {
  amount = rate * @quantity.units
  amount * @work.ticks_per_hour() >= target.units * spec_parts_in_a_cent * @work.ticks()
    and nearest_cent(amount) * @work.ticks_per_hour() >= target.units * @work.ticks()
}
