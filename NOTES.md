# Notes

## Open questions about the spec
None.

## Rules that must always hold
1. My text is counted by each client's own rules for spaces and hyphens.
2. A character is one that I see, however many bytes it takes.
3. The first appearance of a sentence is never discounted, and a repeat only by as much as the client requires.
4. Any figure that depends on a translation that I haven't written is labeled as an estimate.
5. No offer is ranked above one that would pay me more per hour, and none is left out.
6. If a client agrees to a matching rate, I earn at least as much per hour as from the offer that it matches, though the fee may be lower.
7. A history with a row of totals is compared on just the jobs above that row.
8. Jobs in two language pairs are never pooled, whether the pair column is headed `pair`, `language pair` or `language_pair`.
9. Without `--paragraph-per-line`, a page break in place of a line break inside a paragraph changes no count and no repeat.
10. If a client agrees to the rate shown for my target, their offer then shows at least that much per hour.
11. An offer's extra minutes and repeat time never change a count, a fee, or another offer's hourly earnings.
12. No offer's fee is below its minimum, and a minimum never lowers a fee.
13. A minimum changes no count, no time, and no other offer's fee or hourly earnings.
14. Without `--paragraph-per-line`, a line break after a hyphen inside a word changes no count and no repeat.
15. An ordinal is never discounted apart from the sentence that it begins.
16. Where sentences end never changes a text's count in all, by any client's rules.

## Other rules
- A word is a run between spaces, dashes or the Chinese and Japanese marks 。！？、，；and ： that has a letter or a digit. An apostrophe or a slash doesn't split it. Each Chinese or Japanese character is a word.
- In telling whether a text is mostly Thai, Lao, Khmer or Burmese, a letter with its marks is one, and so is a Chinese or Japanese character. Repeats count, and digits don't. The refusal covers offers for translated words too, and names the first such client in the offers file.
- A letter with its accents is one character, and so is an emoji. Invisible characters, such as a soft hyphen, aren't counted.
- A tab or a no-break space is a space. Spaces at the ends of a line, and the breaks between paragraphs, aren't counted. Those after a sentence belong to it.
- Hyphens are -, U+2010 and the non-breaking U+2011. An en or em dash isn't one: it always splits words, and is always a character.
- A line break isn't a space after a word's hyphen, or inside Chinese or Japanese text, with its quotes and dashes. Between that and a Latin word or a digit it is one, except beside 。！？、，；or ：.
- A hyphen is a word's after a letter, a digit, a Chinese or Japanese character, a quote, a bracket, a stop or a symbol. It isn't if it stands alone, even in an opening quote or bracket, or comes after another hyphen, a dash, a comma, a colon or a semicolon. Nor is it in a price such as 10.- or 10/-, or in +/-.
- Several page breaks with only blank lines between them are one line break. A paragraph separator (U+2029) ends a paragraph, even beside a page break.
- A sentence ends with its paragraph, or at a stop, question mark or exclamation mark before a letter that isn't lower case. It doesn't end at 、，；or ：, or after what may be an abbreviation (which includes any word of up to four letters that begins with a capital, such as Ann or PDF), an initial, an ordinal, an ellipsis, or a quoted question or exclamation. Those count even at the end of a longer word, as in ex-Gov., though not in E-Mail or isn't. A no-break space after a stop also keeps it going, and so does an accent on the stop or on its space.
- The full stops are the plain one, 。 and those of Urdu, Hindi, Armenian and Ethiopic. Only the plain one can be an abbreviation's. The full-width ． is one only after hiragana, and not if another follows it. A Georgian letter counts as having no case.
- The marks 。！？ and that ． need no space after them. Nor does a plain ? or !, or a run of them, between two Chinese or Japanese characters.
- A quote that ends in 。 or that ． ends its sentence only if another quote opens next, and neither is straight. So 「雨です。」と言った。 is one sentence. A quote that ends in Urdu's or Hindi's full stop always goes on.
- The half-width ｡ is read as 。 in every rule, so two sentences that differ only in that are the same. `--repeats` lists each as it's written.
- An ordinal is up to three digits in any script, a Roman numeral in capitals, or one from i to xxxix in lower case. Any word of just I, V, X, L and C passes for one. At the start of a sentence it may also have another script's full stop, as in ১২। or 12。, or be typed as 1°.
- A full stop after a closing quote, or after a sign, is no abbreviation's or ordinal's, even with a closing bracket between, as in (20%). Signs are %, ‰, #, primes and symbols such as €, +, ° and ®, but not § or *. A bracket alone changes nothing, so (PDF). goes on, and so does a stop that's quoted by itself.
- A space before a closing quote or a sign doesn't change where a sentence ends. After a stop and a space, a " that stands alone closes a quote if one is open, and so does a “ after „. A « there always opens one.
- Sentences are matched, not paragraphs. Two are the same if they have the same letters, case and punctuation. The size or kind of a space, and the encoding of accents, don't make them different.
- An offer's time is the words outside repeats, plus its `repeat_time` percent of those inside, at its pace, plus its `extra_minutes`. Words are as `count` gives them, whatever the client's rules. The time is rounded only for showing.
- With `--pace-by-client`, an offer has its client's pace if two or more of the chosen pair's jobs are theirs and have both source words and hours. Names match as pairs do, whatever their case, the spaces around them and the encoding of accents. The usual pace, and all lengths, come from all of the pair's jobs.
- An offer has its own time if it has its client's pace, extra minutes above 0 or a repeat time below 100, even if that comes to the usual time.
- A heading's case, and the spaces around it, don't matter. Nor does the kind of space in `language pair`. Two columns for one thing are refused, such as `language pair` and `language_pair` with no `pair`. Two `client` columns are refused only with `--pace-by-client`.
- A row of totals is left out before a pair is chosen or checked. It may give 0 for an empty column, though a job can't. A row with only a name, a note or a pair isn't blank, and is a job with no figures.
- Pace and growth come from the totals of the past jobs that record both figures, so a long job weighs more. If no job has the figures that an offer needs, the comparison is refused.
- An estimated count is the source's count by the client's rules, times the growth, rounded up. Its repeats grow in the same way.
- The billed quantity is rounded up once, after the discount. Hourly earnings are rounded down to a cent, and the time up to a minute.
- A fee is compared with its minimum after the discount and after it's rounded to cents. One that rounds to the minimum isn't raised.
- A matching rate, or a rate for the target, is the lowest to four places that pays as much per hour both before fees are rounded to cents and after. It keeps the client's rules, discount, rounding and time, and holds for this text only.
- A rate to ask of a client leaves out that client's own minimum. The offer that it matches keeps its minimum, and a raised fee is matched as exactly that amount, both before rounding and after.
- A matching rate is an estimate if either offer's count is, or either has its own time. A rate for the target always is.
- Offers rank by fee divided by time, compared exactly, so two that show the same hourly earnings may have different places. Equal ones share a place, in the order of the file.
- A target is written with a decimal point, and no exponent or thousands separator. A third decimal place is refused even if it's 0, since 1.000 may mean a thousand.
- A rule in the offers file that's misspelled, or doesn't apply to its unit, is refused. So are two offers with one name, and a comparison of a text with no words outside its repeats.
