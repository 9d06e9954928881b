# Notes

## Open questions about the spec
- **Does a repeated sentence take less time to translate?** The spec doesn't say. Here it takes as long as any other, since her past jobs' hours already cover whatever repeats they had. So the job takes the same time for every client, and an unusually repetitive text will pay more per hour than is shown. The ranking is the same either way.
- **What is the same sentence?** Here, one with the same letters, case and punctuation. Where it's doubtful whether a sentence has ended, it goes on, so a doubt can miss a repeat but doesn't discount new text. A client's own software may find more, such as the sentence after one that ends in Ann, PDF or 120.
- **Should only whole paragraphs be discounted?** A break that looks sure can still be false, and then part of a new sentence can be discounted. That happens after an unknown abbreviation (art. L, Hindi प्रो.), and after a name such as Yahoo!. Here sentences are matched, as the spec asks, and `--repeats` shows them. Matching whole paragraphs would miss most repeats.
- **Is a hyphen at the end of a line inside a word?** Here it always is, which suits well-known. But Ein- und Ausgang, wrapped at its hyphen, loses a word or a space, and a typesetter's trans-lation gains a hyphen. Telling them apart takes a dictionary.
- **Can offers be in different currencies?** The spec gives no exchange rates, so all are taken to be in one currency, with cents.

## Rules that must always hold
1. My text is counted by each client's own rules for spaces and hyphens.
2. A character is one that I see, however many bytes it takes.
3. The first appearance of a sentence is never discounted, and a repeat only by as much as the client requires.
4. Any figure that depends on a translation that I haven't written is labeled as an estimate.
5. No offer is ranked above one that would pay me more per hour, and none is left out.
6. If I ask for a matching rate, I don't earn less than from the offer that it matches.
7. A history with a row of totals is compared on just the jobs above that row.
8. Jobs in two language pairs are never pooled, whether the pair column is headed `pair`, `language pair` or `language_pair`.
9. Without `--paragraph-per-line`, a page break in place of a line break inside a paragraph changes no count and no repeat.

## Other rules
- A word is a run between spaces, dashes or the Chinese and Japanese marks 。！？、，；and ： that has a letter or a digit. The last four end no sentence. An apostrophe or a slash doesn't split it. Each Chinese or Japanese character is a word.
- In telling whether a text is mostly Thai, Lao, Khmer or Burmese, a letter with its marks is one, and so is a Chinese or Japanese character. Repeats count, and digits don't. The refusal covers offers for translated words too, and names the first such client in the offers file.
- A letter with its accents is one character, and so is an emoji. Invisible characters, such as a soft hyphen, aren't counted.
- A tab or a no-break space is a space. Spaces at the ends of a line, and the breaks between paragraphs, aren't counted. Those after a sentence belong to it.
- Hyphens are -, U+2010 and the non-breaking U+2011. An en or em dash isn't one: it always splits words, and is always a character.
- A line break isn't a space after a word's hyphen, or inside Chinese or Japanese text, with its quotes and dashes. Between that and a Latin word or a digit it is one, except beside 。！？、，；or ：.
- Several page breaks with only blank lines between them are one line break. A paragraph separator (U+2029) ends a paragraph, even beside a page break.
- A sentence ends with its paragraph, or at a stop, question mark or exclamation mark before a letter that isn't lower case. It doesn't end after what may be an abbreviation (which includes any word of up to four letters that begins with a capital, such as Ann or PDF), an initial, an ordinal (up to three digits, or Roman), an ellipsis, or a quoted question or exclamation. Those count even at the end of a longer word, as in ex-Gov., though not in E-Mail or isn't. A no-break space after a stop also keeps it going, and so does an accent on the stop or on its space.
- The size or kind of a space, and the encoding of accents, don't make two sentences different.
- A heading's case, and the spaces around it, don't matter. Nor does the kind of space in `language pair`. Two columns for one thing are refused, such as `language pair` and `language_pair` with no `pair`.
- A row of totals is left out before a pair is chosen or checked. It may give 0 for an empty column, though a job can't. A row with only a name, a note or a pair isn't blank, and is a job with no figures.
- Pace and growth come from the totals of the past jobs that record both figures, so a long job weighs more. If no job has the figures that an offer needs, the comparison is refused.
- An estimated count is the source's count by the client's rules, times the growth, rounded up. Its repeats grow in the same way.
- The billed quantity is rounded up once, after the discount. Hourly earnings are rounded down to a cent, the time up to a minute, and a matching rate up to four places.
- A matching rate keeps the other client's rules, discount and rounding, and holds for this text only.
- Offers with the same fee share a place, in the order of the file.
- A rule in the offers file that's misspelled, or doesn't apply to its unit, is refused. So are two offers with one name, and a comparison of a text with no words outside its repeats.
