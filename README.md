# Words, Lines and Pages

`wlp` measures a translation job in each client's billing unit, ranks their offers by what they would pay per working hour, and gives the matching rate in every other unit. Figures marked `est.` depend on work that you haven't done yet.

    stet build -o tmp/wlp
    tmp/wlp compare example/kettle.txt --offers example/offers.json --history example/jobs.csv

That prints:

    Offers by estimated earnings per working hour
    #  Client    Per hour         Fee     Billed  Unit              Rate
    1  Alder   est. 44.58       23.39     146.20  source word       0.16
    2  Birke   est. 41.16       21.60      16.00  source line       1.35
    3  Cedro   est. 39.79  est. 20.88  est. 0.58  translated page  36.00

    Rates that would earn the same
               Alder, per   Birke, per       Cedro, per
    To match  source word  source line  translated page
    Alder               -       1.4620     est. 40.3311
    Birke          0.1478            -     est. 37.2414
    Cedro     est. 0.1429  est. 1.3050                -

    Counts by each client's rules
    Client  Counted                      In all  In repeats  Discount  Per unit
    Alder   words, split at hyphens         170          34       70%         1
    Birke   characters with spaces          872         178        0%        55
    Cedro   characters without spaces  est. 859    est. 175        0%     1,500

    What the estimates (est.) rest on
    Time: est. 0 h 32 min for 163 source words, at 311 an hour, as in 3 past jobs.
    Length: 119.7% of the source's characters without spaces, as in 3 past jobs.

So to earn as much per hour as Alder offers, ask Birke for 1.462 a line. A matching rate allows for [each client's time](#each-clients-time), so with a quicker client its fee may be lower.

To find the rate that would earn what you need, add `--target 45`, or any other hourly amount above 0 with up to two decimal places. That adds this before the counts:

    Rates that would earn 45.00 an hour
    Client  Unit                     Rate
    Alder   source word       est. 0.1615
    Birke   source line       est. 1.4756
    Cedro   translated page  est. 40.7061

To get a text's plain counts for your records, and see which sentences are taken as repeats:

    tmp/wlp count example/kettle.txt --repeats

It exits with 1 if a file is wrong, 2 if the command line is, and 3 if its output was lost. It changes no file.

## The text
Save it as plain text in UTF-8. An RTF file is refused. A blank line ends a paragraph, and any other line break counts as a space. A page break, with any blank lines around it, counts as one line break. If each line is a paragraph, as word processors save them, add `--paragraph-per-line`.

Thai, Lao, Khmer and Burmese have no spaces between words. If more than half of a text's letters are in those scripts, `compare` refuses any offer that counts words, also in lines or pages of words.

## The offers

    [
      { "client": "Alder", "rate": 0.16, "per": "word", "of": "source",
        "hyphens": "split", "repeat_discount": 70 },
      { "client": "Birke", "rate": 1.35, "per": "line", "of": "source",
        "characters": 55, "round_up_to": 1 },
      { "client": "Cedro", "rate": 36, "per": "page", "of": "translation",
        "characters": 1500, "spaces": "ignored" }
    ]

| Field | Meaning | If left out |
|-|-|-|
| `client` | A name for the offer | required |
| `rate` | The price of one unit, with up to four decimal places. Use one currency for all offers | required |
| `per` | `word`, `character`, `line` or `page` | required |
| `of` | `source` or `translation` | required |
| `characters` or `words` | The size of a line or a page | 55 characters for a line, and required for a page |
| `spaces` | For characters, `counted` or `ignored` | `counted` |
| `hyphens` | For words, `join` (well-known is one) or `split` (it's two). For characters, `counted` or `ignored` | `join`, `counted` |
| `repeat_discount` | The percentage taken off a sentence after its first appearance | 0 |
| `round_up_to` | 1 if a started unit is billed in full, 0.5 for half pages, and so on | 0.01 |
| `minimum_fee` | [The least that they pay for a job](#minimum-fees), from 0, with up to two decimal places | 0 |
| `extra_minutes` | Fixed time for the job, such as in their portal, in whole minutes | 0 |
| `repeat_time` | The percentage of the usual time that a repeat takes with their tools, from 0 to 100, with up to two decimal places | 100 |

## Minimum fees
A fee is first worked out from the rate, with the discount for repeats, and rounded to cents. If that's below the offer's `minimum_fee`, it's raised to the minimum, and the hourly earnings and the ranking follow. A raised fee is marked `min.`, and gets a line under the ranking. With `"minimum_fee": 30` for Birke, the example begins:

    Offers by estimated earnings per working hour
    #  Client    Per hour         Fee     Billed  Unit              Rate
    1  Birke   est. 57.18  min. 30.00      16.00  source line       1.35
    2  Alder   est. 44.58       23.39     146.20  source word       0.16
    3  Cedro   est. 39.79  est. 20.88  est. 0.58  translated page  36.00
    Minimum for Birke: 16.00 at 1.35 would pay only 21.60.

If the client pays for the translation, a raised fee is still an estimate, since a longer translation could take it above the minimum. It's shown as `est. min. 30.00`, and its line has `est.` before what's billed and before the fee.

A rate to ask of a client, to match another offer or to earn your target, is worked out as if that client had no minimum. So it's a rate that you can quote, even where their minimum alone would be enough. The offer that's being matched keeps its minimum: to match Birke here, ask Alder for 0.2052 a word, which pays 30.00.

## The history
It's a CSV file with a row for each past job, as in [example/jobs.csv](example/jobs.csv). Leave blank what you didn't record, and don't use thousands separators. If semicolons separate the cells, write hours with a decimal comma. Other columns are ignored.

The last row that isn't blank is left out as a row of totals if two or more jobs are above it, it gives at least one figure, and each figure that it gives is exactly the sum of that column above it. Its pair and its other columns play no part in that. Every other row is a job.

| Columns | Needed for |
|-|-|
| `source_words` and `hours`, such as 4.25 | every comparison |
| `translated_words` | an offer for translated words |
| `source_characters` and `translated_characters` | an offer for translated characters with spaces |
| `source_characters_without_spaces` and `translated_characters_without_spaces` | the same without spaces |
| `pair`, such as en-de | a history of several language pairs. Choose one with `--pair en-de`. If no column is headed `pair`, one headed `language pair` or `language_pair` is used |
| `client` | `--pace-by-client`. Without that option it's ignored |

## Each client's time
Offers rank by their fee divided by their time. An offer's time is the words outside repeats, plus `repeat_time` percent of those inside, at its pace, plus its `extra_minutes`. Neither field changes a count or a fee.

The usual pace comes from all of the pair's jobs. With `--pace-by-client`, an offer has its client's pace instead, if two or more of those jobs are theirs and have both `source_words` and `hours`. A name's case, and the spaces around it, don't matter, within the [limits](#the-history-and-the-offers-can-be-misread) below. Lengths always come from all of the pair's jobs.

An offer with its client's pace, extra minutes or a repeat time below 100 gets a line of its own, and its matching rates are marked `est.`:

    Time for Alder: est. 0 h 26 min, at 50 an hour, as in 2 past jobs for them, with repeats at 20%, including 6 min extra.

- **Time that you give as extra mustn't also be in the history's hours,** or it's counted twice. Likewise, if quick repeats already shortened those hours, `repeat_time` counts that saving again.
- **A client's pace also reflects how hard their past texts were,** and not just how they work. If this text is unlike those, the usual pace may be the better guide.

[NOTES.md](NOTES.md) has the finer rules of counting and rounding.

## Limits
None of these gets a warning.

### Repeats can be missed or wrongly found
The program has to guess where sentences end, so look at `count --repeats` if a client discounts them.

A false end can get new text discounted, so that the fee shown is too low. A sentence is wrongly ended:
- after a name such as Yahoo!, a label such as `1a.` and some common abbreviations, such as max. or Dr. med. A no-break space after the stop keeps the sentence going, but not at a line's end, and not if it's a figure space (U+2007).
- after an ordinal with another script's full stop, such as ১২।, if no sentence was found to end just before it.
- at a page number or a running head that has a blank line between it and the text.

A missed repeat makes the fee shown too high. A repeat can be missed:
- if it ends in a short word with a capital, such as Tür or PDF, or in an address, a file name or a footnote mark, or if the next sentence begins with a digit. Each of these hides its end.
- if it ends in a full stop that [NOTES.md](NOTES.md#sentences) doesn't list, such as Khmer's, or in a ． that isn't after hiragana.
- if it ends in a plain `.` between two Chinese or Japanese characters, or in a 。 with a straight quote right after it. So write 。 and “ ” or 「 」.
- if a non-joiner (U+200C) or a list number makes the two sentences differ.
- if a page number or a running head joins it, or if a line break changes it, as described next.

### Counts can be off
- Page numbers, running heads and any markup but RTF, such as HTML's tags, are counted as text, so take them out.
- A hyphen at a line's end is taken to be inside its word, which suits well-known. But Ein- und Ausgang, wrapped at its hyphen, loses a word or a space, and a typesetter's trans-lation keeps its hyphen. A hyphen after a comma, a colon or a number's stop is taken to end a price, as in 10.-, so 2.-Klasse and C:-Laufwerk gain a word if they're wrapped there.
- A line break after a dash or a slash is a space, except inside Chinese or Japanese text.
- Each Chinese or Japanese character is a word. In Thai, Lao, Khmer, Burmese and other such scripts, a run between spaces is one, though it may be a whole sentence. That's so in `count`, in a fee by the word for a text that isn't refused, and in the time. So the hourly earnings are right only if your past jobs' words were counted in the same way.
- Japanese in ISO-2022-JP passes for UTF-8, and is miscounted.

### The history and the offers can be misread
- Only the last row can be a row of totals. A subtotal counts as a job, and so do totals that have a subtotal above them, a note below them, an average or a rounded figure. Take such rows out. A last job whose figures happen to be the sums is left out, unless you move it up.
- Turkish capitals, or an odd or invisible space, can keep a name or a heading from matching.
- Language pairs are pooled if their column is missed. That happens if its heading doesn't match, as `languages` doesn't, or if an empty `pair` column stands beside it.
- `--pair` skips the jobs whose pair is blank.
- Jobs for Alder Ltd aren't Alder's, so that offer has the usual pace. Look for "for them" in its line.
- `"minimum_fee": 1.000` is read as 1.00.

## What's proved, and what's tested
The rules below are proved for every input. Two gaps apply to all of them:
- **Reading is only tested.** That covers the command line, the exit codes, refusing RTF, decoding the JSON, and reading the CSV, which includes finding its `pair` and `client` columns and any row of totals.
- **Printing is only tested,** apart from the labels that are named below. That covers the order of the rows, putting each figure in its cell and writing it out, the lines below the tables with their `est.` labels, and all that `count` prints. The comparison is checked against a model, on every pair of counting rules and on generated offers.

**Counting**
- An offer has the rate, the minimum and the rules that its entry in the offers file gives.
- A word count follows the client's rule for hyphens. Splitting at hyphens never gives fewer words than joining, and adds at most one for each hyphen. A character count leaves out just the spaces and hyphens that the client's rules do. Telling what is one character, and which are letters, spaces and hyphens, is only tested.
- If a text is found to be mostly Thai, Lao, Khmer or Burmese, no offer that counts words is ranked. A comparison is refused for its script only then, and only if it has such an offer. Finding that most letters are in those scripts, and naming the first such client, are only tested.
- Cutting a paragraph into sentences loses nothing and doubles nothing, and each sentence is counted once. Finding the paragraphs is only tested, which includes how line breaks, page breaks and invisible characters count.
- A paragraph's sentences add up to its own count, as long as each cut comes after a space, a Chinese or Japanese character or one of 。！？, with only quotes, brackets or other stops between, and not inside a character. That the cuts always do is only tested.

**Repeats**
- A sentence is a repeat just when one with the same wording came before it. That only spacing, the encoding of accents and the width of 。 are ignored in comparing them is only tested.
- A sentence's first appearance is billed in full, and its repeats at the client's discount. The total is rounded up to the client's step. The fee is that times the rate, to the nearest cent, or the offer's minimum if that's more.
- Both rules depend on where sentences end. Finding that is only tested, and it [can go wrong either way](#repeats-can-be-missed-or-wrongly-found).

**Minimum fees**
- No offer's fee is below its minimum, and a minimum never lowers a fee. A fee that's equal to it or above isn't changed.
- A minimum changes no count, no billed quantity, no time, and no other offer's fee or hourly earnings.
- A matching rate, or a rate for your target, is the same as if the client that you'd ask had no minimum.
- A fee has `min.` just when it was raised.

**Estimates**
- A count is an estimate just when the client pays for the translation. It's then the source's count by their rules, times the history's ratio, rounded up. That ratio is for words, or for characters with or without spaces, whichever they count. Their rule for hyphens doesn't change it.
- A ratio or a pace comes from the totals of the past jobs that have both figures, in one language pair. The usual time is for all of the text's words, at that pair's pace.
- With `--pace-by-client`, an offer has its client's pace just when two or more of the pair's jobs are theirs and have both figures. Which spellings count as one client, or one pair, is only tested.
- An offer's time is exactly its words, with repeats at its repeat time, at its pace, plus its extra minutes.
- An offer's extra minutes and repeat time change no count and no fee, and no other offer's hourly earnings.
- In the tables, hourly earnings and a rate for your target always have `est.`. A fee, a billed quantity or a count has it just when it's an estimate. A matching rate has it just when either offer's count is an estimate, or either has its own time.

**Ranking and rates**

Pay per hour here means the estimate. The real job may take longer, or come out at another length.
- A ranking has every offer once, with the count, fee, time and hourly earnings for its own terms. None is above one that pays more per hour, and an offer has a better place just when its fee divided by its time is higher. That ties keep the file's order is only tested.
- A client who agrees to a matching rate pays at least as much per hour as the offer that it matches.
- A client who agrees to the rate for your target pays at least that much per hour.
- Each of those rates is the lowest, to four places, that's enough both before fees are rounded to cents and after, without the help of that client's minimum.

**Refusals**
- A text with a word outside its repeats has something to bill by any rules, and isn't refused as having no words.
- A fee or a rate is refused only if it's too large to hold. A ratio is refused only if it's too large, or no job has its figures.
- That good files aren't refused for some other reason is only tested.
