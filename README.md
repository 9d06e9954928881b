# Words, Lines and Pages

`wlp` measures a translation job in each client's billing unit, ranks their offers by what they would pay per working hour, and gives the matching rate in every other unit. Figures marked `est.` depend on work that you haven't done yet.

    stet build -o tmp/wlp
    tmp/wlp compare example/kettle.txt --offers example/offers.json --history example/jobs.csv

That prints:

    Offers by estimated earnings per working hour
    #  Client    Per hour         Fee     Billed  Unit              Rate
    1  Alder   est. 44.58       23.39     146.20  source word       0.16
    2  Birke   est. 41.16       21.60      16.00  source line       1.35
    3  Cedro   est. 39.79  est. 20.88  est. 0.58  translated page  36.00

    Rates that would earn the same
               Alder, per   Birke, per       Cedro, per
    To match  source word  source line  translated page
    Alder               -       1.4620     est. 40.3311
    Birke          0.1478            -     est. 37.2414
    Cedro     est. 0.1429  est. 1.3050                -

    Counts by each client's rules
    Client  Counted                      In all  In repeats  Discount  Per unit
    Alder   words, split at hyphens         170          34       70%         1
    Birke   characters with spaces          872         178        0%        55
    Cedro   characters without spaces  est. 859    est. 175        0%     1,500

    What the estimates (est.) rest on
    Time: est. 0 h 32 min for 163 source words, at 311 an hour, as in 3 past jobs.
    Length: 119.7% of the source's characters without spaces, as in 3 past jobs.

So to earn what Alder offers, ask Birke for 1.462 a line.

To get a text's plain counts for your records, and see which sentences are taken as repeats:

    tmp/wlp count example/kettle.txt --repeats

It exits with 1 if a file is wrong, 2 if the command line is, and 3 if its output was lost. It changes no file.

## The text
Save it as plain text in UTF-8. A blank line ends a paragraph, and any other line break counts as a space. If each line is a paragraph, as word processors save them, add `--paragraph-per-line`.

## The offers

    [
      { "client": "Alder", "rate": 0.16, "per": "word", "of": "source",
        "hyphens": "split", "repeat_discount": 70 },
      { "client": "Birke", "rate": 1.35, "per": "line", "of": "source",
        "characters": 55, "round_up_to": 1 },
      { "client": "Cedro", "rate": 36, "per": "page", "of": "translation",
        "characters": 1500, "spaces": "ignored" }
    ]

| Field | Meaning | If left out |
|-|-|-|
| `client` | A name for the offer | required |
| `rate` | The price of one unit, with up to four decimal places. Use one currency for all offers | required |
| `per` | `word`, `character`, `line` or `page` | required |
| `of` | `source` or `translation` | required |
| `characters` or `words` | The size of a line or a page | 55 characters for a line, and required for a page |
| `spaces` | For characters, `counted` or `ignored` | `counted` |
| `hyphens` | For words, `join` (well-known is one) or `split` (it's two). For characters, `counted` or `ignored` | `join`, `counted` |
| `repeat_discount` | The percentage taken off a sentence after its first appearance | 0 |
| `round_up_to` | 1 if a started unit is billed in full, 0.5 for half pages, and so on | 0.01 |

## The history
It's a CSV file with a row for each past job, as in [example/jobs.csv](example/jobs.csv). Leave blank what you didn't record, and don't use thousands separators. If semicolons separate the cells, write hours with a decimal comma. Other columns are ignored.

| Columns | Needed for |
|-|-|
| `source_words` and `hours`, such as 4.25 | every comparison |
| `translated_words` | an offer for translated words |
| `source_characters` and `translated_characters` | an offer for translated characters with spaces |
| `source_characters_without_spaces` and `translated_characters_without_spaces` | the same without spaces |
| `pair`, such as en-de | a history of several language pairs. Choose one with `--pair en-de` |

[NOTES.md](NOTES.md) has the finer rules of counting and rounding.

## What's proved, and what's tested
These are proved of the figures that are worked out, before they're printed:
- A character count leaves out just the spaces and hyphens that the client's rules do. Telling what is one character, and which are spaces and hyphens, is only tested.
- A sentence is a repeat only if one with the same wording came before it, and then it always is. Finding where sentences end, and their wording, is only tested. It's a heuristic, which an unusual abbreviation can fool, so look at `--repeats` if it matters.
- Every first appearance is billed in full, and repeats at the client's discount, rounded up to the client's step. The fee is that times the rate, to the nearest cent.
- A count is flagged as an estimate just when the client pays for the translation, and a matching rate just when either of its counts is. An estimated count is the source's, scaled by a ratio and rounded up. Printing `est.` beside the figures is only tested.
- A ranking has every offer once, and none is above one that pays more per hour.
- A matching rate gives at least the fee that it matches, and is the lowest rate that comes to as much before fees are rounded.
- Billing refuses only a figure that's too large to hold. That a comparison isn't refused for some other reason is only tested.

Word counts, paragraphs, reading the offers and the history, the history's ratios, and the printed tables are only tested. That a text with a word has something to bill is checked on every run.
