test "a translation's repeats grow with the rest" {
  growth = Ratio { source: 1000, outcome: 1150, jobs: 1 }
  expect translated_count(Count { first: 800, repeated: 200 }, growth)
    == Count { first: 920, repeated: 230 }
  expect translated_count(Count { first: 1, repeated: 0 }, growth)
    == Count { first: 2, repeated: 0 }
}

test "a text that's shorter in translation still has a length" {
  expect translated_count(Count { first: 1, repeated: 1 }, Ratio { source: 9, outcome: 1, jobs: 1 })
    == Count { first: 1, repeated: 0 }
}

test "earnings come from the exact time, and not the rounded one" {
  work = Work {
    words: Count { first: 90, repeated: 11 },
    pace: Ratio { source: 3000, outcome: 1000, jobs: 2 },
  }

  expect work.words_per_hour() == 300
  expect work.minutes() == 21
  expect work.hourly(10.10) == 30
}

test "pay by the hour is compared exactly, however large the figures are" {
  most = Int.max_value()
  words = Count { first: 1 << 56, repeated: 1 << 56 }
  slower = Work { words, pace: Ratio { source: most - 1, outcome: most - 2, jobs: 1 } }
  faster = Work { words, pace: Ratio { source: most, outcome: most - 2, jobs: 1 } }
  expect faster.pays_more(Money.units(most), slower, Money.units(most))
  expect not faster.pays_more(Money.units(most - 1), slower, Money.units(most))
  expect not slower.pays_more(Money.units(most), faster, Money.units(most - 1))
}

test "an estimate that's too large to hold is refused" {
  growth = Ratio { source: 1, outcome: Int.max_value(), jobs: 1 }
  expect translated_count(Count { first: each(1, 2), repeated: 0 }, growth) fails TooLarge {}
}
