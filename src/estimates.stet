// Applies her history's ratios to the text in hand.
import big { Integer }
import ./billing { TooLarge }
import ./document { Count }
import ./history { Ratio }
import ./offers { Minutes, Money, RepeatTime }
import ./scales { hundred_percent, spec_hundred_percent }

// Returns the likely count of the translation, whose repeats grow as the rest does.
pub fn translated_count(source: Count, growth: Ratio) -> Count {
  // The whole and the first appearances each grow by the ratio, and are rounded up.
  claim if succeeds {
    is_scaled(source.first, growth, result.first)
      and is_scaled(source.first + source.repeated, growth, result.first + result.repeated)
  }

  first = scale(source.first, growth)
  total = scale(source.total(), growth)
  Count { first, repeated: total - first }
}

fn scale(count: Int, ratio: Ratio) -> Size {
  require count >= 0
  claim if succeeds { is_scaled(count, ratio, result) }

  scaled = count.mul_div(ratio.outcome, ratio.source, :ceiling) else fail TooLarge {}
  Size.of(scaled) else fail TooLarge {}
}

spec fn is_scaled(count: Int, ratio: Ratio, scaled: Int) -> Bool {
  (scaled - 1) * ratio.source < count * ratio.outcome <= scaled * ratio.source
}

// The time that a text will take. It's kept as a fraction, so that earnings are rounded only once.
pub data Work {
  words: Count,
  pace: Ratio,
  is_clients_pace: Bool = false,
  repeat_time: RepeatTime = 100,
  extra_minutes: Minutes = 0,
} where words.first >= 1

// It's an offer's own time, and not the usual one, even if the two come to the same.
pub fn Work.is_own(self) -> Bool { @is_clients_pace or @repeat_time < 100 or @extra_minutes > 0 }

// The time is exactly `ticks() / ticks_per_hour()` hours. The repeat time is in hundredths of a
// percent, and the pace in hundredths of an hour.
pub spec fn Work.ticks(self) -> Int {
  opaque

  claim result >= 1

  (@words.first * spec_hundred_percent + @words.repeated * @repeat_time.units) * @pace.outcome * 60
    + @extra_minutes * spec_hundred_percent * @pace.source * 100
}

pub spec fn Work.ticks_per_hour(self) -> Int {
  opaque

  claim result >= 1

  spec_hundred_percent * @pace.source * 100 * 60
}

// Getting `pay` for this work is more by the hour than getting `other_pay` for the other.
pub spec fn Work.spec_pays_more(self, pay: Int, other: Work, other_pay: Int) -> Bool {
  pay * @ticks_per_hour() * other.ticks() > other_pay * other.ticks_per_hour() * @ticks()
}

// Comparing two of these multiplies several figures from her files, which can outgrow an i128.
data Fraction { numerator: Integer, denominator: Integer }

fn Work.hours(self) -> Fraction {
  claim result.numerator.value() == @ticks()
  claim result.denominator.value() == @ticks_per_hour()

  weighted = i128(@words.first) * hundred_percent + i128(@words.repeated) * @repeat_time.units
  translating = Integer.from_i128(weighted * 60).mul_int(@pace.outcome)
  minute = Integer.from_i128(i128(@pace.source) * hundred_percent * 100)
  Fraction {
    numerator: translating.add(minute.mul_int(@extra_minutes)),
    denominator: minute.mul_int(60),
  }
}

pub fn Work.minutes(self) -> Int {
  // It's the time, rounded up to a minute.
  claim if succeeds {
    (result - 1) * @ticks_per_hour() < @ticks() * 60 <= result * @ticks_per_hour()
  }

  hours = @hours()
  fit(divide(hours.numerator.mul_int(60), hours.denominator, :ceiling))
}

pub fn Work.words_per_hour(self) -> Int {
  @pace.source.mul_div(100, @pace.outcome, :half_up) else fail TooLarge {}
}

pub fn Work.hourly(self, fee: Money) -> Money {
  require fee >= 0

  // It's the fee divided by the hours, less any part of a cent.
  claim if succeeds {
    result.units * @ticks() <= fee.units * @ticks_per_hour() < (result.units + 1) * @ticks()
  }

  hours = @hours()
  Money.units(fit(divide(hours.denominator.mul_int(fee.units), hours.numerator, :floor)))
}

pub fn Work.pays_more(self, fee: Money, other: Work, other_fee: Money) -> Bool {
  claim result == @spec_pays_more(fee.units, other, other_fee.units)

  if self == other { return fee > other_fee }  // This is the usual case, and much quicker.

  share = @share_of(other)
  share.denominator.mul_int(fee.units).compare(share.numerator.mul_int(other_fee.units)) > 0
}

// Returns the least pay for this work that's as much by the hour as `other_pay` is for the other.
pub fn Work.pay_to_match(self, other: Work, other_pay: i128) -> i128 {
  require other_pay >= 0

  claim if succeeds {
    not other.spec_pays_more(other_pay, self, result)
      and other.spec_pays_more(other_pay, self, result - 1)
  }

  claim fails == other.spec_pays_more(other_pay, self, i128.max_value())

  if self == other { return other_pay }  // This is the usual case, and much quicker.

  share = @share_of(other)
  divide(share.numerator.mul(Integer.from_i128(other_pay)), share.denominator, :ceiling)
}

// Returns the least pay for this work that comes to `hourly` an hour.
pub fn Work.pay_to_earn(self, hourly: i128) -> i128 {
  require hourly >= 0

  claim if succeeds {
    (result - 1) * @ticks_per_hour() < hourly * @ticks() <= result * @ticks_per_hour()
  }

  claim fails == (hourly * @ticks() > i128.max_value() * @ticks_per_hour())

  hours = @hours()
  divide(hours.numerator.mul(Integer.from_i128(hourly)), hours.denominator, :ceiling)
}

// Returns this time divided by the other.
fn Work.share_of(self, other: Work) -> Fraction {
  claim result.numerator.value() == @ticks() * other.ticks_per_hour()
  claim result.denominator.value() == @ticks_per_hour() * other.ticks()

  (own, others) = (@hours(), other.hours())
  Fraction {
    numerator: own.numerator.mul(others.denominator),
    denominator: own.denominator.mul(others.numerator),
  }
}

fn divide(amount: Integer, divisor: Integer, rounding: Round) -> i128 {
  proved require amount.value() >= 0, divisor.value() >= 1

  claim if rounding == :ceiling {
    fails == (amount.value() > i128.max_value() * divisor.value())
  }

  quotient = amount.div_rounded(divisor, rounding) else panic("no work is done in no time")
  quotient.to_i128() else fail TooLarge {}
}

fn fit(figure: i128) -> Int { Int.of(figure) else fail TooLarge {} }
