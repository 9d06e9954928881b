// Reads the offers file, which has each client's rate and counting rules.
import json { Json }
import unicode
import ./counting { CharacterRules, Measure, WordRules }

pub type Money = Decimal(2)
pub type Rate = Decimal(4)
pub type Quantity = Decimal(2)  // of billing units
pub type Percent = Decimal(2)

pub type OfferedRate = Rate where it > 0
pub type PositiveQuantity = Quantity where it > 0
pub type Discount = Percent where 0 <= it <= 100
pub type RepeatTime = Percent where 0 <= it <= 100
pub type MinimumFee = Money where it >= 0
pub type Minutes = Int where it >= 0
pub type UnitSize = Int where it >= 1

pub type Unit = word | character | line | page

// Which text is counted.
pub table Side | adjective: Str {
  source       | "source"
  translation  | "translated"
}

pub data Offer {
  client: Text,
  rate: OfferedRate,
  unit: Unit,
  side: Side,
  measure: Measure,
  unit_size: UnitSize,  // how many of `measure`'s words or characters make one unit
  repeat_discount: Discount,
  round_up_to: PositiveQuantity,
  minimum_fee: MinimumFee = 0,
  repeat_time: RepeatTime = 100,  // of the usual time for its words
  extra_minutes: Minutes = 0,
}

pub type BadOffers { pub message: Text }

const standard_line = 55

// An offer as it's written. Not every mix of these fields makes sense.
data Entry {
  client: Text,
  rate: OfferedRate,
  per: Unit,
  of: Side,
  characters: UnitSize?,
  words: UnitSize?,
  spaces: SpaceRule?,
  hyphens: HyphenRule?,
  repeat_discount: Discount = 0,
  round_up_to: PositiveQuantity = 0.01,
  minimum_fee: MinimumFee = 0,
  repeat_time: RepeatTime = 100,
  extra_minutes: Minutes = 0,
}

type SpaceRule = counted | ignored
type HyphenRule = join | split | counted | ignored

Entry is Json

// A rule that's misspelled, or that could have no effect, is refused and not skipped.
pub fn read(text: Str) -> List<Offer> {
  // Each entry in the file becomes one offer, on the terms that it gives.
  claim if succeeds and json.decode_strict<List<Entry>>(text) returns written {
    result.size == written.size and every at in 0..written.size { written[at].says(result[at]) }
  }

  entries = json.decode_strict<List<Entry>>(text) catch e { fail BadOffers { message: "{e}" } }
  if entries.is_empty() { fail BadOffers { message: "there are no offers" } }

  var offers = List<Offer>(), names = Set<Text>()
  for entry in entries {
    name = unicode.name_key(entry.client)
    if name.is_empty() { fail BadOffers { message: "a client's name is blank" } }
    if not names.add(name) { fail entry.problem("another offer has the same name") }

    offers.push(entry.to_offer())
  }

  offers
}

spec fn Entry.says(self, offer: Offer) -> Bool {
  (offer.client, offer.rate, offer.unit, offer.side) == (@client, @rate, @per, @of)
    and (offer.repeat_discount, offer.round_up_to) == (@repeat_discount, @round_up_to)
    and offer.minimum_fee == @minimum_fee
    and (offer.repeat_time, offer.extra_minutes) == (@repeat_time, @extra_minutes)
    and offer.unit_size == (@characters else @words else if @per == :line { 55 } else { 1 })
    and (if @per is :word | :character { @characters is none and @words is none })
    and (if @per == :page { @characters is not none or @words is not none })
    and @asks_for(offer.measure)
}

// No rule that she wrote is dropped, and one that she left out is as a word processor has it.
spec fn Entry.asks_for(self, measure: Measure) -> Bool {
  match measure {
    :words(rules) => (@per == :word or @words is not none)
      and @characters is none
      and @spaces is none
      and (@hyphens else :join) == if rules.splits_at_hyphens { HyphenRule.split } else { :join }
    :characters(rules) => @per != :word
      and @words is none
      and (@spaces else :counted)
        == (if rules.counts_spaces { SpaceRule.counted } else { :ignored })
      and (@hyphens else :counted)
        == if rules.counts_hyphens { HyphenRule.counted } else { :ignored }
  }
}

fn Entry.to_offer(self) -> Offer {
  claim if succeeds { @says(result) }

  is_in_words = @per == :word or @words is not none
  Offer {
    client: @client,
    rate: @rate,
    unit: @per,
    side: @of,
    unit_size: @unit_size(),
    measure: if is_in_words { :words(@word_rules()) } else { :characters(@character_rules()) },
    repeat_discount: @repeat_discount,
    round_up_to: @round_up_to,
    minimum_fee: @minimum_fee,
    repeat_time: @repeat_time,
    extra_minutes: @extra_minutes,
  }
}

fn Entry.unit_size(self) -> UnitSize {
  match (@per, @characters, @words) {
    (:word | :character, none, none) => 1
    (:word | :character, _, _) => fail @problem("only a line or a page has a size")
    (:line, none, none) => standard_line
    (:line | :page, some(size), none) | (:line | :page, none, some(size)) => size
    (:line | :page, _, _) => fail @problem(`give its size in either "characters" or "words"`)
  }
}

fn Entry.word_rules(self) -> WordRules {
  if @spaces is not none {
    fail @problem(`"spaces" only applies when characters are counted`)
  }

  if @hyphens is some(:counted | :ignored) {
    fail @problem(`when words are counted, "hyphens" is "join" or "split"`)
  }

  WordRules { splits_at_hyphens: @hyphens is some(:split) }
}

fn Entry.character_rules(self) -> CharacterRules {
  if @hyphens is some(:join | :split) {
    fail @problem(`when characters are counted, "hyphens" is "counted" or "ignored"`)
  }

  CharacterRules {
    counts_spaces: @spaces is not some(:ignored),
    counts_hyphens: @hyphens is not some(:ignored),
  }
}

fn Entry.problem(self, message: Str) -> BadOffers { BadOffers { message: "{@client}: {message}" } }
