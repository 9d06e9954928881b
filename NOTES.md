# Notes

## Open questions about the spec
None.

## Rules that must always hold
1. My text is counted by each client's own rules for spaces and hyphens.
2. A character in a UTF-8 text is one that I see, however many bytes it takes.
3. The first appearance of a sentence is never discounted, and a repeat only by as much as the client requires. This is about the sentences that are found, and [README.md](README.md#limits) says where a false end can split one.
4. An ordinal is never discounted apart from the sentence that it begins. The exception is one with another script's full stop, such as ১২।, if no sentence was found to end just before it.
5. Where sentences end never changes a text's count in all, by any client's rules.
6. Without `--paragraph-per-line`, no count and no repeat changes if a paragraph has a page break in place of a line break, or if a word is wrapped after its hyphen. The exception is a hyphen that looks like the end of a price, as in 2.-Klasse or C:-Laufwerk.
7. Any figure that depends on a translation that I haven't written is labeled as an estimate.
8. No offer is ranked above one that would pay me more per hour, and none is left out.
9. If a client agrees to a rate that I'm shown, their offer then pays at least as much per hour as the offer that it matches, or as my target, though the fee may be lower.
10. No offer's fee is below its minimum, and a minimum never lowers a fee.
11. An offer's extra minutes, repeat time and minimum change no count, and no other offer's fee or hourly earnings. The first two don't change its own fee, and the minimum changes no time.
12. A history whose last row is a row of totals is compared on just the jobs above that row.
13. Jobs with different pairs in the pair column are never pooled, whether it's headed `pair`, `language pair` or `language_pair`. [README.md](README.md#limits) says how that column can be missed.

## Other rules
These are the rules that neither SPEC.md nor README.md gives. They hold apart from the [limits](README.md#limits) in README.md.

### Counting
- A word is a run between spaces, dashes or the Chinese and Japanese marks 。！？、，；and ： that has a letter or a digit. An apostrophe or a slash doesn't split it.
- A letter with its accents is one character, and so is an emoji. Invisible characters, such as a soft hyphen, aren't counted.
- A tab or a no-break space is a space. Spaces at the ends of a line, and the breaks between paragraphs, aren't counted. Those after a sentence belong to it.
- Hyphens are -, U+2010 and the non-breaking U+2011. An en or em dash isn't one: it always splits words, and is always a character.
- In telling whether a text is mostly Thai, Lao, Khmer or Burmese, a letter with its marks is one, and so is a Chinese or Japanese character. Repeats count, and digits don't. The refusal covers offers for translated words too, and names the first such client in the offers file.

### Line breaks
- A line break isn't a space after a word's hyphen, or inside Chinese or Japanese text, with its quotes and dashes. Between that text and a Latin word, a digit or a sign such as % it is one, except beside 。！？、，；or ：.
- A hyphen is a word's after a letter, a digit, a Chinese or Japanese character, a quote, a bracket, a stop or a symbol. It isn't if it stands alone, even in an opening quote or bracket, or comes after another hyphen, a dash, a comma, a colon or a semicolon. Nor is it in a price such as 10.- or 10/-, or in +/-.
- Several page breaks with only blank lines between them are one line break. A paragraph separator (U+2029) ends a paragraph, even beside a page break.

### Sentences
- A sentence ends with its paragraph, or at a full stop, question mark or exclamation mark before a letter that isn't lower case. A Georgian letter counts as having no case.
- The full stops are the plain one, 。 and those of Urdu, Hindi, Armenian and Ethiopic. The full-width ． is one only after hiragana, and not if another follows it.
- A stop needs a space after it, except for 。！？ and that ．, and for a plain ? or !, or a run of them, between two Chinese or Japanese characters.
- A sentence goes on after what may be an abbreviation, an initial or an ordinal with a plain full stop. That includes any word of up to four letters that begins with a capital, such as Ann or (PDF). Those count even at the end of a longer word, as in ex-Gov., though not in E-Mail or isn't.
- It also goes on after an ellipsis of plain stops, a quoted question or exclamation, a stop that's quoted by itself, and a stop or a space that has an accent. A no-break space (U+00A0 or U+202F) just before the next word keeps it going too, if that word is on the same line.
- An ordinal is up to three digits in any script, a Roman numeral in capitals, or one from i to xxxix in lower case. Any word of just I, V, X, L and C passes for one. At the start of a sentence it may also have another script's full stop, as in ১২। or 12。, or be typed as 1°.
- A full stop after a closing quote, or after a sign, is no abbreviation's or ordinal's, even with a closing bracket between, as in (20%). Signs are %, ‰, #, primes and symbols such as €, +, ° and ®, but not § or *.
- A quote that ends in 。 or that ． ends its sentence only if another quote opens next, and neither is straight. So 「雨です。」と言った。 is one sentence. A quote that ends in Urdu's or Hindi's full stop always goes on.
- A space before a closing quote or a sign doesn't change where a sentence ends. After a stop and a space, a " that stands alone closes a quote if one is open, and so does a “ after „. A « there always opens one.
- Sentences are matched, not paragraphs. Two are the same if they have the same letters, digits, case and punctuation, unless only one has a joiner, a non-joiner or a variation selector. The size or kind of a space, and the encoding of accents, don't make them different.
- The half-width ｡ is read as 。 in every rule, so two sentences that differ only in that are the same. `--repeats` lists each as it's written.

### The history
- Headings, pairs and clients' names match whatever their case, the spaces around them and the encoding of accents, but the Turkish İ and ı don't match i and I. The kind of space in `language pair` doesn't matter.
- Two columns for one thing are refused, such as `language pair` and `language_pair` with no `pair`. Two `client` columns are refused only with `--pace-by-client`.
- A row of totals is left out before a pair is chosen or checked. It may give 0 for an empty column, though a job can't. A row with only a name, a note or a pair isn't blank, and is a job with no figures.
- If no job has the figures that an offer needs, the comparison is refused.

### Offers, times and rates
- The words in a time are as `count` gives them, whatever the client's rules. An offer has its own time even if that comes to the usual one.
- A translation's repeats grow by the same ratio as the rest of it. A client's rule for hyphens doesn't change that ratio.
- The billed quantity is rounded up once, after the discount, and half a cent in a fee is rounded up. Hourly earnings are rounded down to a cent, and the time up to a minute, but only for showing.
- Offers rank by their exact earnings, so two that show the same hourly figure may have different places. Equal ones share a place, in the order of the file.
- A rate to ask keeps the client's rules, discount, rounding and time, and holds for this text only. A raised fee is matched as exactly that amount, both before rounding and after.
- A target is written with a decimal point, and no exponent or thousands separator. A third decimal place is refused even if it's 0, since 1.000 may mean a thousand.
- A rule in the offers file that's misspelled, or doesn't apply to its unit, is refused. So are two offers with one name, and a comparison of a text with no words outside its repeats.
