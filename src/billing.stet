// Turns a count into what a client is billed. A Decimal's `units` are its last place: hundredths
// of a quantity, of a percent or of money, and ten-thousandths of a rate.
import ./document { Count }
import ./offers { Money, Offer, OfferedRate, PositiveQuantity, Quantity, Rate }
import ./scales { hundred_percent, nearest_cent, parts_in_a_cent, spec_hundred_percent }

// A figure doesn't fit in 18 digits.
pub data TooLarge {}

// Returns the number of units on the invoice, after the discount for repeats.
pub fn billed_quantity(count: Count, offer: Offer) -> Quantity {
  // It's the fewest of the client's steps that cover the first appearances at the full price, and
  // the repeats at the discounted one.
  claim if succeeds {
    result.units % offer.round_up_to.units == 0
      and covers(result.units, count, offer)
      and not covers(result.units - offer.round_up_to.units, count, offer)
  }

  // Whatever the discount, every first appearance is paid for in full.
  claim if succeeds { result.units * offer.unit_size >= count.first * 100 }

  // It's refused only if it's within a step of the largest Quantity, or above it.
  claim if fails {
    not covers(Int.max_value() - offer.round_up_to.units, count, offer)
  }

  repeat_price = hundred_percent - offer.repeat_discount.units
  weighted = i128(count.first) * hundred_percent + i128(count.repeated) * repeat_price
  hundredths = divide_up(weighted, i128(offer.unit_size) * 100)
  step = i128(offer.round_up_to.units)
  Quantity.units(Int.of(divide_up(hundredths, step) * step) else fail TooLarge {})
}

fn divide_up(amount: i128, divisor: i128) -> i128 {
  require amount >= 0, divisor >= 1
  claim (result - 1) * divisor < amount <= result * divisor

  amount / divisor + if amount % divisor == 0 { 0 } else { 1 }
}

spec fn covers(hundredths: Int, count: Count, offer: Offer) -> Bool {
  hundredths * offer.unit_size * 100
    >= (count.first + count.repeated) * spec_hundred_percent
      - count.repeated * offer.repeat_discount.units
}

pub fn fee(rate: OfferedRate, quantity: Quantity) -> Money {
  require quantity >= 0

  claim if succeeds { result.units == cents_for(rate, quantity) }
  claim fails == (cents_for(rate, quantity) > Int.max_value())

  Money.units(quantity.units.mul_div(rate.units, parts_in_a_cent, :half_up) else fail TooLarge {})
}

spec fn cents_for(rate: OfferedRate, quantity: Quantity) -> Int {
  nearest_cent(rate.units * quantity.units)
}

// Returns the lowest rate at which `quantity` comes to at least `unrounded` parts of a cent before
// its fee is rounded, and to at least `cents` after.
pub fn lowest_rate(quantity: PositiveQuantity, unrounded: i128, cents: i128) -> OfferedRate {
  require unrounded >= 1, cents >= 0

  claim if succeeds {
    reaches(result.units * quantity.units, unrounded, cents)
      and not reaches((result.units - 1) * quantity.units, unrounded, cents)
  }

  claim fails == not reaches(Int.max_value() * quantity.units, unrounded, cents)

  rounds_to_cents = (cents.checked_mul(parts_in_a_cent) else fail TooLarge {}) - parts_in_a_cent / 2
  units = divide_up(max(unrounded, rounds_to_cents), quantity.units)
  Rate.units(Int.of(units) else fail TooLarge {})
}

spec fn reaches(amount: Int, unrounded: Int, cents: Int) -> Bool {
  amount >= unrounded and nearest_cent(amount) >= cents
}
