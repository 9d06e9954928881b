# Words, Lines and Pages

`wlp` is a command for a translator whose clients pay in different units, such as by the word, the line or the translated page. It counts a job by each client's rules, ranks their offers by what they would pay per working hour, and gives the matching rate in every other unit. Figures marked `est.` depend on work that you haven't done yet.

## Comparing offers
It needs [the text](#the-text), [the offers](#the-offers) and [a history of your past jobs](#the-history). To build it and try the example, run these in this folder:

    stet build -o tmp/wlp
    tmp/wlp compare example/kettle.txt --offers example/offers.json --history example/jobs.csv

That prints:

    Offers by estimated earnings per working hour
    #  Client    Per hour         Fee     Billed  Unit              Rate
    1  Alder   est. 44.58       23.39     146.20  source word       0.16
    2  Birke   est. 41.16       21.60      16.00  source line       1.35
    3  Cedro   est. 39.79  est. 20.88  est. 0.58  translated page  36.00

    Rates that would earn the same
               Alder, per   Birke, per       Cedro, per
    To match  source word  source line  translated page
    Alder               -       1.4620     est. 40.3311
    Birke          0.1478            -     est. 37.2414
    Cedro     est. 0.1429  est. 1.3050                -

    Counts by each client's rules
    Client  Counted                      In all  In repeats  Discount  Per unit
    Alder   words, split at hyphens         170          34       70%         1
    Birke   characters with spaces          872         178        0%        55
    Cedro   characters without spaces  est. 859    est. 175        0%     1,500

    What the estimates (est.) rest on
    Time: est. 0 h 32 min for 163 source words, at 311 an hour, as in 3 past jobs.
    Length: 119.7% of the source's characters without spaces, as in 3 past jobs.

So to earn as much per hour as Alder offers, ask Birke for 1.462 a line. A matching rate allows for [each client's time](#each-clients-time), so with a quicker client its fee may be lower. It's marked `est.` if either offer is for the translation, or has its own time.

To find the rate that would earn what you need, add `--target 45`, or any other hourly amount above 0 with up to two decimal places. That adds this before the counts:

    Rates that would earn 45.00 an hour
    Client  Unit                     Rate
    Alder   source word       est. 0.1615
    Birke   source line       est. 1.4756
    Cedro   translated page  est. 40.7061

A rate to ask is the lowest, to four places, that's enough both before fees are rounded to cents and after.

This command gives a text's plain counts for your records, and lists the sentences that are taken as repeats:

    tmp/wlp count example/kettle.txt --repeats

Both commands exit with 1 if a file is wrong, 2 if the command line is, and 3 if their output was lost. They change no file.

## The text
Save it as plain text in UTF-8. An RTF file is refused. A blank line ends a paragraph, and any other line break counts as a space, except after a word's hyphen or inside Chinese or Japanese text. A page break, with any blank lines around it, counts as one line break. If each line is a paragraph, as word processors save them, add `--paragraph-per-line`.

Thai, Lao, Khmer and Burmese have no spaces between words. If more than half of a text's letters are in those scripts, `compare` refuses any offer that counts words, also in lines or pages of words.

## The offers
This is a JSON file with an entry for each offer:

    [
      { "client": "Alder", "rate": 0.16, "per": "word", "of": "source",
        "hyphens": "split", "repeat_discount": 70 },
      { "client": "Birke", "rate": 1.35, "per": "line", "of": "source",
        "characters": 55, "round_up_to": 1 },
      { "client": "Cedro", "rate": 36, "per": "page", "of": "translation",
        "characters": 1500, "spaces": "ignored" }
    ]

| Field | Meaning | If left out |
|-|-|-|
| `client` | A name for the offer | required |
| `rate` | The price of one unit, with up to four decimal places. Use one currency for all offers | required |
| `per` | `word`, `character`, `line` or `page` | required |
| `of` | `source` or `translation` | required |
| `characters` or `words` | The size of a line or a page | 55 characters for a line, and required for a page |
| `spaces` | For characters, `counted` or `ignored` | `counted` |
| `hyphens` | For words, `join` (well-known is one) or `split` (it's two). For characters, `counted` or `ignored` | `join`, `counted` |
| `repeat_discount` | The percentage taken off a sentence after its first appearance | 0 |
| `round_up_to` | 1 if a started unit is billed in full, 0.5 for half pages, and so on | 0.01 |
| `minimum_fee` | [The least that they pay for a job](#minimum-fees), from 0, with up to two decimal places | 0 |
| `extra_minutes` | Fixed time for the job, such as in their portal, in whole minutes | 0 |
| `repeat_time` | The percentage of the usual time that a repeat takes with their tools, from 0 to 100, with up to two decimal places | 100 |

## Minimum fees
A fee is first worked out from the rate, with the discount for repeats, and rounded to cents. If that's below the offer's `minimum_fee`, it's raised to the minimum, and the hourly earnings and the ranking follow. A raised fee is marked `min.`, and gets a line under the ranking. With `"minimum_fee": 30` for Birke, the example begins:

    Offers by estimated earnings per working hour
    #  Client    Per hour         Fee     Billed  Unit              Rate
    1  Birke   est. 57.18  min. 30.00      16.00  source line       1.35
    2  Alder   est. 44.58       23.39     146.20  source word       0.16
    3  Cedro   est. 39.79  est. 20.88  est. 0.58  translated page  36.00
    Minimum for Birke: 16.00 at 1.35 would pay only 21.60.

If the client pays for the translation, a raised fee is still an estimate, since a longer translation could take it above the minimum. It's shown as `est. min. 30.00`, and its line has `est.` before what's billed and before the fee.

A rate to ask of a client, to match another offer or to earn your target, is worked out as if that client had no minimum. So it's a rate that you can quote, even where their minimum alone would be enough. The offer that's being matched keeps its minimum: to match Birke here, ask Alder for 0.2052 a word, which pays 30.00.

## The history
It's a CSV file with a row for each past job, as in [example/jobs.csv](example/jobs.csv). Leave blank what you didn't record, and don't use thousands separators. If semicolons separate the cells, write hours with a decimal comma. Other columns are ignored.

Your pace, and how much a text grows in translation, each come from the totals of the jobs that have both figures, so a long job weighs more. A translation's count is estimated as the source's count by the client's rules, times that growth, rounded up.

The last row that isn't blank is left out as a row of totals if two or more jobs are above it, it gives at least one figure, and each figure that it gives is exactly the sum of that column above it. Its pair and its other columns play no part in that. Every other row is a job.

| Columns | Needed for |
|-|-|
| `source_words` and `hours`, such as 4.25 | every comparison |
| `translated_words` | an offer for translated words |
| `source_characters` and `translated_characters` | an offer for translated characters with spaces |
| `source_characters_without_spaces` and `translated_characters_without_spaces` | the same without spaces |
| `pair`, such as en-de | a history of several language pairs. Choose one with `--pair en-de`. If no column is headed `pair`, one headed `language pair` or `language_pair` is used |
| `client` | `--pace-by-client`. Without that option it's ignored |

## Each client's time
Offers rank by their fee divided by their time. An offer's time is the words outside repeats, plus `repeat_time` percent of those inside, at its pace, plus its `extra_minutes`. Neither field changes a count or a fee.

The usual pace comes from all of the pair's jobs. With `--pace-by-client`, an offer has its client's pace instead, if two or more of those jobs are theirs and have both `source_words` and `hours`. A name's case, and the spaces around it, don't matter, within the [limits](#the-history-and-the-offers-can-be-misread) below. Lengths always come from all of the pair's jobs.

An offer has its own time if it has its client's pace, extra minutes or a repeat time below 100. It then gets a line of its own:

    Time for Alder: est. 0 h 26 min, at 50 an hour, as in 2 past jobs for them, with repeats at 20%, including 6 min extra.

- **Time that you give as extra mustn't also be in the history's hours,** or it's counted twice. Likewise, if quick repeats already shortened those hours, `repeat_time` counts that saving again.
- **A client's pace also reflects how hard their past texts were,** and not just how they work. If this text is unlike those, the usual pace may be the better guide.

[NOTES.md](NOTES.md) has the finer rules of counting and rounding.

## Limits
None of these gets a warning.

### Repeats can be missed or wrongly found
The program has to guess where sentences end, so look at `count --repeats` if a client discounts them.

A false end can get new text discounted, so that the fee shown is too low. A sentence is wrongly ended:
- after a name such as Yahoo!, a label such as `1a.` and some common abbreviations, such as max. or Dr. med. A no-break space after the stop keeps the sentence going, but not at a line's end, and not if it's a figure space (U+2007).
- after an ordinal with another script's full stop, such as ১২।, if no sentence was found to end just before it.
- at a page number or a running head that has a blank line between it and the text.

A missed repeat makes the fee shown too high. A repeat can be missed:
- if it ends in a short word with a capital, such as Tür or PDF, or in an address, a file name or a footnote mark, or if the next sentence begins with a digit. Each of these hides its end.
- if it ends in a full stop that [NOTES.md](NOTES.md#sentences) doesn't list, such as Khmer's, or in a ． that isn't after hiragana.
- if it ends in a plain `.` between two Chinese or Japanese characters, or in a 。 with a straight quote right after it. So write 。 and “ ” or 「 」.
- if a non-joiner (U+200C) or a list number makes the two sentences differ.
- if a page number or a running head joins it, or if a line break changes it, as described next.

### Counts can be off
- Page numbers, running heads and any markup but RTF, such as HTML's tags, are counted as text, so take them out.
- A hyphen at a line's end is taken to be inside its word, which suits well-known. But Ein- und Ausgang, wrapped at its hyphen, loses a word or a space, and a typesetter's trans-lation keeps its hyphen. A hyphen after a comma, a colon or a number's stop is taken to end a price, as in 10.-, so 2.-Klasse and C:-Laufwerk gain a word if they're wrapped there.
- A line break after a dash or a slash is a space, except after a — inside Chinese or Japanese text.
- Each Chinese or Japanese character is a word. In Thai, Lao, Khmer, Burmese and other such scripts, a run between spaces is one, though it may be a whole sentence. That's so in `count`, in a fee by the word for a text that isn't refused, and in the time. So the hourly earnings are right only if your past jobs' words were counted in the same way.
- Japanese in ISO-2022-JP passes for UTF-8, and is miscounted.

### The history and the offers can be misread
- Only the last row can be a row of totals. A subtotal counts as a job, and so do totals that have a subtotal above them, a note below them, an average or a rounded figure. Take such rows out. A last job whose figures happen to be the sums is left out, unless you move it up.
- Turkish capitals, or an odd or invisible space, can keep a name or a heading from matching.
- Language pairs are pooled if their column is missed. That happens if its heading doesn't match, as `languages` doesn't, or if an empty `pair` column stands beside it.
- `--pair` skips the jobs whose pair is blank.
- Jobs for Alder Ltd aren't Alder's, so that offer has the usual pace. Look for "for them" in its line.
- `"minimum_fee": 1.000` is read as 1.00.

## What's proved, and what's tested
`stet prove` proves these rules for every input. They're about the sentences, offers and past jobs as they were read, so they don't rule out the limits above. Pay per hour means the estimate, and the real job may take longer.
- Words and characters are counted by each client's rules for spaces and hyphens. Cutting a paragraph into sentences loses nothing and doubles nothing.
- A sentence is a repeat just when the same wording came before it. Its first appearance is billed in full, and its repeats at the client's discount.
- A fee is the billed quantity times the rate, to the nearest cent, or the minimum if that's more. A minimum changes no count or time, and extra minutes and a repeat time change no count or fee.
- Lengths and times are estimated as described above, from past jobs in one language pair.
- In the tables, hourly earnings have `est.`, and so does each count, fee or rate that depends on the translation's length.
- Every offer is ranked once, and none is above one that pays more per hour.
- A client who agrees to a rate that's shown pays at least as much per hour as the matched offer, or as your target, and the rate is the lowest as described above.
- If a text is found to be mostly Thai, Lao, Khmer or Burmese, no offer that counts words is ranked.

`stet prove --list-claims` lists the finer points. Three jobs have no proof, and `stet test --scripts` tests them:
- Reading is only tested. That covers the command line, the JSON and the CSV with its headings and totals, which names count as the same, and that good files aren't refused.
- Making sense of the text is only tested. That covers its script, what is one character and of what kind, how lines are joined, where sentences end, that they never end inside a word, and which wordings are the same.
- Printing is only tested, apart from the labels above. That covers the order of the rows, the figure in each cell, the lines below the tables and all that `count` prints. The output of `compare` is checked against a separate model.
