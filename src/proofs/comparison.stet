// The rules that relate several quotes, and then the lemmas that they and comparison.stet use.
part of comparison

// Extra minutes and a repeat time change no count and no fee.
pub proof fn time_is_not_billed(
  text: Document,
  past: History,
  usual: Work,
  one: Offer,
  other: Offer,
) {
  require text.has_new_word()
  require other
    == Offer { ..one, repeat_time: other.repeat_time, extra_minutes: other.extra_minutes }

  claim if quote(text, one, past, usual) returns first
      and quote(text, other, past, usual) returns second {
    (first.count, first.quantity, first.fee) == (second.count, second.quantity, second.fee)
  }
}

// A minimum changes no count and no time, and lowers no fee. It changes a fee only if that's below
// it.
pub proof fn minimum_only_raises(text: Document, past: History, usual: Work, offer: Offer) {
  require text.has_new_word()

  claim if quote(text, Offer { ..offer, minimum_fee: 0 }, past, usual) returns plain
      and quote(text, offer, past, usual) returns quoted {
    (quoted.count, quoted.quantity, quoted.work) == (plain.count, plain.quantity, plain.work)
      and quoted.fee >= plain.fee
      and (if plain.fee >= offer.minimum_fee { quoted.fee == plain.fee })
  }
}

// An offer has a better place just when it pays more by the hour.
pub proof fn places_follow_earnings(compared: Comparison, one: Quote, other: Quote) {
  require compared.quotes.has(one), compared.quotes.has(other)

  claim (compared.place_of(one) < compared.place_of(other)) == one.spec_pays_more(other)

  earnings_are_ordered(compared.quotes)
}

// If the other client agrees to the matching rate, their new quote pays at least as much by the
// hour.
pub proof fn matching_pays(text: Document, past: History, usual: Work, one: Offer, other: Offer) {
  require text.has_new_word()

  claim if quote(text, one, past, usual) returns wanted
      and quote(text, other, past, usual) returns offered
      and wanted.match_in(offered) returns asked
      and quote(text, Offer { ..other, rate: asked.rate }, past, usual) returns agreed {
    not wanted.spec_pays_more(agreed) and agreed.hourly >= wanted.hourly
  }

  prove every a: Quote {
    every b: Quote {
      if b.fee >= b.fee_at_rate
          and not a.work.spec_pays_more(a.fee.units, b.work, b.fee_at_rate.units) {
        not a.spec_pays_more(b)
      }
    }
  } by {
    raising_keeps_a_match(a, b)  // The client's minimum can only add to what they pay.
  }

  prove every a: Quote {
    every b: Quote {
      if a.shows_earnings() and b.shows_earnings() and not b.spec_pays_more(a) {
        a.hourly >= b.hourly
      }
    }
  } by {
    shown_in_order(a, b)
  }
}

// If a client agrees to the rate for her target, their new quote shows at least that much an hour.
pub proof fn target_is_met(
  text: Document,
  past: History,
  usual: Work,
  offer: Offer,
  target: Target,
) {
  require text.has_new_word()

  claim if quote(text, offer, past, usual) returns offered
      and offered.rate_for(target) returns asked
      and quote(text, Offer { ..offer, rate: asked }, past, usual) returns agreed {
    agreed.hourly >= target
  }

  prove every a: Quote {
    if a.shows_earnings()
        and a.fee >= a.fee_at_rate
        and a.fee_at_rate.units * a.work.ticks_per_hour() >= target.units * a.work.ticks() {
      a.hourly >= target
    }
  }
}

// A rate to ask of a client is the one that she'd ask if they had no minimum.
pub proof fn asking_ignores_minimum(
  text: Document,
  past: History,
  usual: Work,
  offer: Offer,
  wanted: Quote,
  target: Target,
) {
  require text.has_new_word()

  claim if quote(text, Offer { ..offer, minimum_fee: 0 }, past, usual) returns plain
      and quote(text, offer, past, usual) returns quoted {
    (if wanted.match_in(plain) returns asked { wanted.match_in(quoted) == asked })
      and (if plain.rate_for(target) returns asked { quoted.rate_for(target) == asked })
  }
}

// Hourly earnings are fractions that are compared by cross-multiplying, which orders them as usual.
proof fn earnings_are_ordered(quotes: [Quote]) {
  claim every a in quotes {
    every b in quotes {
      every c in quotes { a.is_ordered_with(b, c) }
    }
  } by {
    three_are_ordered(a, b, c)
  }
}

spec fn Quote.is_ordered_with(self, b: Quote, c: Quote) -> Bool {
  not (@spec_pays_more(b) and b.spec_pays_more(self))
    and (if @spec_pays_more(c) { @spec_pays_more(b) or b.spec_pays_more(c) })
}

proof fn three_are_ordered(a: Quote, b: Quote, c: Quote) {
  claim a.is_ordered_with(b, c)

  fractions_are_ordered(
    a.fee.units * a.work.ticks_per_hour(),
    a.work.ticks(),
    b.fee.units * b.work.ticks_per_hour(),
    b.work.ticks(),
    c.fee.units * c.work.ticks_per_hour(),
    c.work.ticks(),
  )
}

// If a / x <= b / y <= c / z, then a / x <= c / z.
proof fn fractions_are_ordered(a: Int, x: Int, b: Int, y: Int, c: Int, z: Int) {
  require x >= 1, y >= 1, z >= 1

  claim if a * y <= b * x and b * z <= c * y { a * z <= c * x }
}

// Its hourly earnings are its fee divided by its time, less any part of a cent.
spec fn Quote.shows_earnings(self) -> Bool {
  @hourly.units * @work.ticks()
    <= @fee.units * @work.ticks_per_hour()
    < (@hourly.units + 1) * @work.ticks()
}

proof fn shown_earnings_follow(quotes: [Quote]) {
  require every each in quotes { each.shows_earnings() }

  claim every a in quotes {
    every b in quotes {
      if not b.spec_pays_more(a) { a.hourly >= b.hourly }
    }
  }
}

proof fn shown_in_order(a: Quote, b: Quote) {
  claim if a.shows_earnings() and b.shows_earnings() and not b.spec_pays_more(a) {
    a.hourly >= b.hourly
  }

  fractions_are_ordered(
    b.hourly.units,
    1,
    b.fee.units * b.work.ticks_per_hour(),
    b.work.ticks(),
    a.fee.units * a.work.ticks_per_hour(),
    a.work.ticks(),
  )
}

// If any rate matches, the fee that it needs isn't too large to work out.
proof fn fee_fits_if_matched(wanted: Quote, other: Quote) {
  claim if wanted.is_matched(other, Int.max_value()) {
    not wanted.work.spec_pays_more(wanted.fee.units, other.work, i128.max_value())
  }

  cents = nearest_cent(Int.max_value() * other.quantity.units)
  mul_monotonic(cents, i128.max_value(), other.work.ticks_per_hour() * wanted.work.ticks())
}

// What's enough at the client's rate is still enough if their minimum raises it.
proof fn raising_keeps_a_match(wanted: Quote, agreed: Quote) {
  claim if agreed.fee >= agreed.fee_at_rate
      and not wanted.work.spec_pays_more(wanted.fee.units, agreed.work, agreed.fee_at_rate.units) {
    not wanted.spec_pays_more(agreed)
  }
}
