import ./counting
import ./offers { Discount, PositiveQuantity, UnitSize }

fn terms(size: UnitSize, discount: Discount = 0, step: PositiveQuantity = 0.01) -> Offer {
  Offer {
    client: "A",
    rate: 1,
    unit: :line,
    side: :source,
    measure: counting.with_spaces,
    unit_size: size,
    repeat_discount: discount,
    round_up_to: step,
  }
}

test "only repeats are discounted" {
  count = Count { first: 800, repeated: 200 }
  expect billed_quantity(count, terms(1)) == 1000
  expect billed_quantity(count, terms(1, discount: 70)) == 860
  expect billed_quantity(count, terms(1, discount: 100)) == 800
  expect billed_quantity(Count { first: 800, repeated: 0 }, terms(1, discount: 100)) == 800
}

test "a part of a unit is rounded up once, to the client's step" {
  expect billed_quantity(Count { first: 110, repeated: 0 }, terms(55, step: 1)) == 2
  expect billed_quantity(Count { first: 111, repeated: 0 }, terms(55, step: 1)) == 3
  expect billed_quantity(Count { first: 111, repeated: 0 }, terms(55, step: 0.5)) == 2.5
  expect billed_quantity(Count { first: 111, repeated: 0 }, terms(55)) == 2.02
  expect billed_quantity(Count { first: 80, repeated: 60 }, terms(55, 50, 1)) == 2
}

test "a fee is rounded to the nearest cent" {
  expect fee(0.12, 860) == 103.20
  expect fee(0.125, 1) == 0.13
  expect fee(0.1249, 1) == 0.12
}

test "a fee that's too large to hold is refused" {
  expect fee(900_000_000_000_000, 1000) fails TooLarge {}
}

test "the lowest rate is enough both before its fee is rounded and after" {
  expect lowest_rate(20, 4_001_000, 400) == 0.2001  // 0.20 would do only once it's rounded.
  expect lowest_rate(20, 4_001_000, 401) == 0.2003  // 0.2002 would be rounded down to 4.00.
  expect lowest_rate(20, 1, 0) == 0.0001
  expect lowest_rate(0.01, 1, each(i128(Int.max_value()), i128.max_value())) fails TooLarge {}
}
