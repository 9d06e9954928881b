// Applies her history's ratios to the text in hand.
import ./billing { Money, TooLarge }
import ./document { Count }
import ./history { Ratio }

// Returns the likely count of the translation, whose repeats grow as the rest does.
pub fn translated_count(source: Count, growth: Ratio) -> Count {
  // The whole and the first appearances each grow by the ratio, and are rounded up.
  claim if succeeds {
    is_scaled(source.first, growth, result.first)
      and is_scaled(source.first + source.repeated, growth, result.first + result.repeated)
  }

  first = scale(source.first, growth)
  total = scale(source.total(), growth)
  Count { first, repeated: total - first }
}

fn scale(count: Int, ratio: Ratio) -> Size {
  require count >= 0
  claim if succeeds { is_scaled(count, ratio, result) }

  scaled = count.mul_div(ratio.outcome, ratio.source, :ceiling) else fail TooLarge {}
  Size.of(scaled) else fail TooLarge {}
}

spec fn is_scaled(count: Int, ratio: Ratio, scaled: Int) -> Bool {
  (scaled - 1) * ratio.source < count * ratio.outcome <= scaled * ratio.source
}

// The time that a text will take. It's kept as a fraction, so that earnings are rounded only once.
pub data Work { source_words: Size, pace: Ratio } where source_words >= 1

pub fn Work.minutes(self) -> Int {
  // It's the words at her pace, rounded up to a minute.
  claim if succeeds {
    (result - 1) * @pace.source * 100
      < @source_words * @pace.outcome * 60
      <= result * @pace.source * 100
  }

  hundredths = i128(@source_words) * @pace.outcome
  fit(hundredths.mul_div(60, i128(@pace.source) * 100, :ceiling))
}

pub fn Work.words_per_hour(self) -> Int {
  fit(i128(@pace.source).mul_div(100, @pace.outcome, :half_up))
}

pub fn Work.hourly(self, fee: Money) -> Money {
  require fee >= 0

  // It's the fee divided by the hours, less any part of a cent.
  claim if succeeds {
    result.units == fee.units * @pace.source * 100 / (@source_words * @pace.outcome)
  }

  per_hour =
    i128(fee.units).mul_div(i128(@pace.source) * 100, i128(@source_words) * @pace.outcome, :floor)
  Money.units(fit(per_hour))
}

fn fit(quotient: i128?) -> Int { Int.of(quotient else fail TooLarge {}) else fail TooLarge {} }
