// Hourly earnings are fractions that are compared by cross-multiplying, which orders them as usual.
part of comparison

proof fn earnings_are_ordered(quotes: [Quote]) {
  claim every a in quotes {
    every b in quotes {
      every c in quotes { a.is_ordered_with(b, c) }
    }
  } by {
    three_are_ordered(a, b, c)
  }
}

spec fn Quote.is_ordered_with(self, b: Quote, c: Quote) -> Bool {
  not (@earns_more(b) and b.earns_more(self))
    and (if @earns_more(c) { @earns_more(b) or b.earns_more(c) })
}

proof fn three_are_ordered(a: Quote, b: Quote, c: Quote) {
  claim a.is_ordered_with(b, c)

  fractions_are_ordered(
    a.fee.units * a.work.ticks_per_hour(),
    a.work.ticks(),
    b.fee.units * b.work.ticks_per_hour(),
    b.work.ticks(),
    c.fee.units * c.work.ticks_per_hour(),
    c.work.ticks(),
  )
}

// If a / x <= b / y <= c / z, then a / x <= c / z.
proof fn fractions_are_ordered(a: Int, x: Int, b: Int, y: Int, c: Int, z: Int) {
  require x >= 1, y >= 1, z >= 1

  claim if a * y <= b * x and b * z <= c * y { a * z <= c * x }
}

// Its hourly earnings are its fee divided by its time, less any part of a cent.
spec fn Quote.shows_earnings(self) -> Bool {
  @hourly.units * @work.ticks()
    <= @fee.units * @work.ticks_per_hour()
    < (@hourly.units + 1) * @work.ticks()
}

proof fn shown_earnings_follow(quotes: [Quote]) {
  require every each in quotes { each.shows_earnings() }

  claim every a in quotes {
    every b in quotes {
      if not b.earns_more(a) { a.hourly >= b.hourly }
    }
  }
}

proof fn shown_in_order(a: Quote, b: Quote) {
  claim if a.shows_earnings() and b.shows_earnings() and not b.earns_more(a) {
    a.hourly >= b.hourly
  }

  fractions_are_ordered(
    b.hourly.units,
    1,
    b.fee.units * b.work.ticks_per_hour(),
    b.work.ticks(),
    a.fee.units * a.work.ticks_per_hour(),
    a.work.ticks(),
  )
}

// If any rate matches, the fee that it needs isn't too large to work out.
proof fn fee_fits_if_matched(wanted: Quote, other: Quote) {
  claim if wanted.is_matched(other, Int.max_value()) {
    not wanted.work.earns_more(wanted.fee.units, other.work, i128.max_value())
  }

  cents = (Int.max_value() * other.quantity.units + 5_000) / 10_000
  mul_monotonic(cents, i128.max_value(), other.work.ticks_per_hour() * wanted.work.ticks())
}

// What's enough at the client's rate is still enough if their minimum raises it.
proof fn raising_keeps_a_match(wanted: Quote, agreed: Quote) {
  claim if agreed.fee >= agreed.fee_at_rate
      and not wanted.work.earns_more(wanted.fee.units, agreed.work, agreed.fee_at_rate.units) {
    not wanted.earns_more(agreed)
  }
}
