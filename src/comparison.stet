// Works out what each offer would pay for one text, and ranks them.
import ./billing { Money }
import ./counting
import ./document { Count, Document }
import ./estimates { Work }
import ./history { History, Ratio }
import ./offers { Offer, OfferedRate, PositiveQuantity }

pub data Quote {
  offer: Offer,
  growth: Ratio?,  // what the count was estimated with, if it was
  count: Count,
  quantity: PositiveQuantity,
  fee: Money,
  hourly: Money,
}

// The quotes are in order, with the best first.
pub data Comparison { work: Work, quotes: List<Quote> }

pub data Match { rate: OfferedRate, is_estimate: Bool }

pub data NoWords {}

// The client counts words, and the text's script doesn't show where they end.
pub data UncountableWords { client: Text }

// This is about the count, the quantity and the fee. Hourly earnings are always an estimate.
pub fn Quote.is_estimate(self) -> Bool { @growth is not none }

pub fn compare(text: Document, offered: [Offer], past: History) -> Comparison {
  // Only a text with no word outside its repeats is refused as having none.
  claim (fails NoWords) == (text.count(counting.plain_words).first == 0)

  // Words that can't be counted are never billed, and no other offer is refused for its script.
  claim if succeeds and text.has_uncountable_words() {
    every each in result.quotes { each.offer.measure is :characters(_) }
  }

  claim if fails UncountableWords(_) {
    text.has_uncountable_words() and offered.any(offer => offer.measure is :words(_))
  }

  // Every offer is ranked once.
  claim if succeeds {
    is_permutation(result.quotes.map(each => each.offer), offered)
  }

  // Each has the quote for its own terms, and for the same text, history and time as the others.
  claim if succeeds {
    every each in result.quotes { each == quote(text, each.offer, past, result.work) }
  }

  // The time is for all of the text's words, at her past jobs' pace.
  claim if succeeds {
    result.work.source_words == text.count(counting.plain_words).total()
      and past.has_pace(result.work.pace)
  }

  // Nothing about a translation passes for exact, and an exact bill covers every first appearance.
  claim if succeeds {
    every each in result.quotes {
      if not each.is_estimate() {
        each.offer.side == :source
          and each.quantity.units * each.offer.unit_size
            >= text.count(each.offer.measure).first * 100
      }
    }
  }

  // No offer is above one that pays more, for the job or by the hour.
  claim if succeeds {
    every below in 0..result.quotes.size {
      every above in 0..below {
        result.quotes[above].fee >= result.quotes[below].fee
          and result.quotes[above].hourly >= result.quotes[below].hourly
      }
    }
  }

  words = text.count(counting.plain_words)
  if words.first == 0 { fail NoWords {} }

  by_words = offered.first_where(offer => offer.measure is :words(_))
  if by_words is some(offer) and text.has_uncountable_words() {
    fail UncountableWords { client: offer.client }
  }

  work = Work { source_words: words.total(), pace: past.pace() }
  quotes = offered.map(offer => quote(text, offer, past, work))

  // The work is the same whoever pays for it, so the best fee is also the best by the hour.
  prove every one in quotes {
    every other in quotes {
      if one.fee >= other.fee { one.hourly >= other.hourly }
    }
  }

  // Without this step, showing that no offer is lost takes a long search.
  prove identical(quotes.map(each => each.offer), offered)

  Comparison { work, quotes: quotes.sorted_by(each => -each.fee.units) }
}

fn quote(text: Document, offer: Offer, past: History, work: Work) -> Quote {
  proved require text.has_new_word()

  claim if succeeds { result.offer == offer }

  claim if succeeds {
    result.quantity == billing.billed_quantity(result.count, offer)
      and result.fee == billing.fee(offer.rate, result.quantity)
      and result.hourly == work.hourly(result.fee)
  }

  // A quote is an estimate if the client pays for the translation. Any other is of the text itself.
  claim if succeeds { result.is_estimate() == (offer.side == :translation) }
  claim if succeeds and not result.is_estimate() { result.count == text.count(offer.measure) }
  claim if succeeds and result.growth is some(ratio) {
    past.has_growth(offer.measure, ratio)
      and result.count == estimates.translated_count(text.count(offer.measure), ratio)
  }

  source = text.count(offer.measure)
  growth: Ratio? = if offer.side == :translation { past.growth(offer.measure) } else { none }
  count = if growth is some(ratio) { estimates.translated_count(source, ratio) } else { source }
  quantity = billing.billed_quantity(count, offer)
  prove quantity > 0  // A text with a word has something to bill, by any rules.
  fee = billing.fee(offer.rate, quantity)
  Quote { offer, growth, count, quantity, fee, hourly: work.hourly(fee) }
}

// Offers that pay the same share a place.
pub fn Comparison.place_of(self, ranked: Quote) -> Int {
  1 + @quotes.count(other => other.fee > ranked.fee)
}

// An offer has a better place just when it pays more.
pub proof fn places_follow_fees(compared: Comparison, one: Quote, other: Quote) {
  require compared.quotes.has(one), compared.quotes.has(other)

  claim (compared.place_of(one) < compared.place_of(other)) == (one.fee > other.fee)
}

// Returns the rate to ask of `other`'s client, in their unit and by their rules, to earn as much as
// from this quote.
pub fn Quote.match_in(self, other: Quote) -> Match {
  // She's never worse off for asking it.
  claim if succeeds {
    billing.cents_for(result.rate, other.quantity) >= billing.cents_for(@offer.rate, @quantity)
  }

  // It's an estimate if either count is.
  claim if succeeds {
    result.is_estimate == (@is_estimate() or other.is_estimate())
  }

  Match {
    rate: billing.matching_rate(@offer.rate, @quantity, other.quantity),
    is_estimate: @is_estimate() or other.is_estimate(),
  }
}

// If the other client agrees to the matching rate, their new quote pays at least as much.
pub proof fn matching_pays(text: Document, past: History, work: Work, one: Offer, other: Offer) {
  require text.has_new_word()

  claim if quote(text, one, past, work) returns wanted
      and quote(text, other, past, work) returns offered
      and wanted.match_in(offered) returns asked
      and quote(text, Offer { ..other, rate: asked.rate }, past, work) returns agreed {
    agreed.fee >= wanted.fee
  }
}
