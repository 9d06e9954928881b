# Reviews

## 2027-01-07, at 07bf793

Four bugs, all in reading text or names. None was found in fees, minimums, times, the ranking or the rates to ask.

### What was tried
- 1,500 random comparisons against a separate model in exact fractions, mixing minimums, discounts, estimates, own times and a target. Every figure in the ranking and the rates agreed.
- About 100 short texts in a dozen scripts, with abbreviations, quotes, lists, emoji and invisible characters. The example was also rewrapped at 84 widths with four kinds of break, and no count changed.
- About 70 histories and 35 offers files: separators, decimal marks, byte order marks, quoted cells, totals, doubled fields, huge figures, and files cut short or swapped. Nothing panicked.
- A text doubled, piped in and reached through a link. Ten million words took 3 s, and 500 offers on a million words with 20,000 jobs took 11 s. No odd shape of text was slow.

### Bugs, worst first
Unless another is given, the history is one job of 1,000 words in 4 hours, and the offers are:

    [{"client": "A", "rate": 0.2, "per": "word", "of": "source", "repeat_discount": 100},
     {"client": "B", "rate": 0.15, "per": "word", "of": "source"}]

**1. Some full stops never end a sentence, so repeats inside a paragraph aren't discounted, and the wrong offer wins.**
- Input: `ふたを閉める．ふたを閉める．ふたを閉める．`, with the full-width stop (U+FF0E) that's common in Japanese technical writing.
- Right: two repeats, so A pays 1.20 and B wins with 2.70, as happens with `。`. SPEC.md discounts repeated sentences, and NOTES.md ends one at a stop before a letter that isn't lower case.
- Seen: no repeats. A wins with a fee of 3.60, shown as exact, with no warning.
- The half-width `｡` does the same. So do three copies, on one line with spaces between, of Armenian `Փակեք դուռը։`, Amharic `በሩን ይዝጉት።` or Georgian `დახურეთ კარი.`: A wins with 1.20, and should lose with 0.40. Georgian has an ordinary stop, but doesn't begin its sentences with capitals.

**2. A Turkish client's name in capitals loses that client's pace.**
- Input: `--pace-by-client`, the text `One two three four.`, one offer from `Dil Ofisi` at 0.10 a source word, and this history:

      client,source_words,hours
      DİL OFİSİ,1000,2
      DİL OFİSİ,1000,2
      X,1000,8

- Right: 50.00 an hour, at their pace of 500, as when the history says `Dil Ofisi`. README.md says that a name's case doesn't matter.
- Seen: 25.00 an hour, at the usual pace. `IŞIK` misses `Işık` too, though `STRAUSS` finds `Strauß`.

**3. A Roman ordinal in lower case ends a sentence, so part of a new one is discounted.**
- Input: the paragraphs `ii. Open the tap.` and `ii. Close the lid.`
- Right: no repeat, and A pays 1.60, as with `II.` NOTES.md says that a sentence doesn't end after a Roman ordinal, and a first appearance is never discounted.
- Seen: `ii.` is a repeated sentence, and A pays 1.40.

**4. Wrapping Chinese after a hyphen adds a space and hides a repeat.**
- Input: `count` on `请乘坐北京-上海的列车。` twice in one paragraph, with a line break after the second hyphen.
- Right: 24 characters with spaces, 12 of them in repeats, as without the break. NOTES.md says that a line break isn't a space after a word's hyphen, or inside Chinese text.
- Seen: 25 characters, and no repeat.

### For the owner to decide
None of these gets a warning.

- **Should `"minimum_fee": 1.000` be refused?** It's read as 1.00, even in quotes, though `--target 1.000` is refused because it may mean a thousand. With four words, an offer at 2 a word and that minimum loses to one at 3, with a fee of 8.00. With `1000` it wins.
- **Should a numbered list's items be matched without their numbers?** `1. Close the lid.`, `2. Close the lid.` and `3. Close the lid.` have no repeat, even with `--paragraph-per-line`. If a client's tool strips the numbers, the fee shown is too high.

These gaps are named in README.md or NOTES.md, and earlier tickets accepted most of them. Here is what they cost.

- **Everyday abbreviations get new text discounted.** In `Beachten Sie bitte die max. Drehzahl. Beachten Sie bitte die max. Temperatur.`, 5 of the 12 words are taken as a repeat. A pays 1.40 and loses, when it should pay 2.40 and win. `Dr. med.`, `einschl.`, `Suppl.`, `mevr.`, `św.`, the Hindi initial `एम.`, `Yahoo!` and the title `《你好！世界》` all end a sentence too.
- **A short last word hides repeats.** Three copies of `Schließen Sie die Tür.` on one line have none, so A wins with 2.40, when it should lose with 0.80. Many German nouns are that short. A repeat is also missed if the next sentence begins with a digit, or if a page break joins it to a heading.
- **A note below the totals** took a pace of 250 to 625, with jobs of 1,000 words in 4 hours (twice) and one of 6,000 with no hours.
- **Other headings and spellings.** A column headed `languages` or `Language-Pair` pools the pairs, and jobs for `Alder Ltd` aren't Alder's.
- **Page breaks.** A page number after a blank line got `Ask at the desk of the` discounted in two different sentences. With `--paragraph-per-line`, any page break or soft return inside a sentence can do that.
- **Scripts without spaces.** A Tibetan sentence is billed as one word, and so is a Thai one in a mostly English text.
- **Smaller ones.** `Ein-` wrapped before `und Ausgang` loses a word, and an HTML tag's attributes are billed as words.

## 2027-01-07, at fba41ef

A second look at the same code, so the four bugs above still stand. It found six more, all in reading text, and none in the history, the offers or the command line.

### What was tried
- 2,000 random histories against a separate model, mixing four separators, quoting, shuffled columns, blank rows, totals, pairs, clients' paces and all three ratios of length. Every fee, hourly figure and refusal agreed.
- 1,500 random texts with page breaks in place of line breaks, beside hyphens, emoji and invisible characters. Rule 9 held in all that had no paragraph separator, and the rest weren't judged.
- About 27,000 real sentences in 18 languages, from programs' translated messages, each written twice, and five software licenses. Then about 100 short texts on what comes just before and after a stop, or before a line break.
- About 90 odd histories, options, targets and offer fields. Nothing panicked, and a sheet of 16,000 columns or a million blank rows took under 2 s.

### Bugs, worst first
The history and the offers A and B are as in the first review. None of these gets a warning, and each fee is shown as exact.

**5. A stop beside a spaced quote or symbol doesn't end a sentence, so ordinary French hides repeats, and the wrong offer wins.**
- Input: three copies of `Cliquez sur « Enregistrer ».` on one line, with a space between copies. The spaces inside the quotes may be plain or no-break.
- Right: two repeats, so A pays 0.60 and B wins with 1.35, as happens with `«Enregistrer»`. NOTES.md ends a sentence at a stop before a capital, and none of its exceptions fits.
- Seen: one sentence, and no repeat. A wins with 1.80.
- `« Fermez la porte. »` does the same, though it's no question or exclamation. So does `Der Versand kostet 1250 €.`, where A wins with 2.40, and loses with 0.80 if it's written `1250€`. About 3% of the real French sentences were missed after such a mark.

**6. A line break after a hyphen splits the word if a quote or a symbol comes before the hyphen.**
- Input: two paragraphs of `Drücken Sie die „Start“-Taste.`, with a line break after the hyphen in the second.
- Right: 8 words, 4 of them in repeats, so A pays 0.80 and B wins with 1.20, as without the break. NOTES.md says that a line break isn't a space after a word's hyphen, and both clients join at hyphens.
- Seen: 9 words, one more character, and no repeat. A wins with 1.80, and B's fee of 1.35 is wrong too.
- `20%-Rabatt`, `Bluetooth®-Verbindung`, `C++-Programm` and `U.S.-made` do the same. The real German, Swedish and Finnish messages each had hundreds of such words.

**7. Chinese sentences aren't ended by a plain `?`, `!` or `.`, or by a `。` beside a quote.**
- Input: `准备好了吗?准备好了吗?准备好了吗?`, with the ASCII question mark. Real Chinese messages had such stops, with no space after them.
- Right: two repeats, so A pays 1.00 and B wins with 2.25, as with `？`. NOTES.md ends a sentence at a stop, question mark or exclamation mark before a letter that isn't lower case.
- Seen: no repeat, and A wins with 3.00.
- Three copies of `"请关上门"他说。` have no repeat either, so A wins with 3.60, and should lose with 1.20. Nor do three of `“请关上门。”`, though three of `“Close the door.”` have two, and NOTES.md excepts only a quoted question or exclamation.

**8. An ordinal in other digits ends a sentence, so part of a new one is discounted.**
- Input: the Persian paragraphs `۱۲. در را باز کنید.` and `۱۲. شیر را ببندید.`
- Right: no repeat, and A pays 1.80, as with `12.` NOTES.md says that a sentence doesn't end after an ordinal of up to three digits, and a first appearance is never discounted.
- Seen: `۱۲.` is a repeated sentence, and A pays 1.60.
- The Arabic `١٢.`, Hindi `१२.` and full-width `１２.` do the same. So do the Roman `MCMXC.` and `DCCXII.`, which unlike bug 3 are in capitals.

**9. An invisible non-joiner makes two sentences different.**
- Input: two paragraphs of `Die Auflage ist vergriffen.`, one with U+200C after `Auf`, where German typesetting breaks the ligature.
- Right: a repeat, so A pays 0.80 and B wins with 1.20, as with a soft hyphen there. NOTES.md says that two sentences are the same if they have the same letters, case and punctuation.
- Seen: no repeat, and A wins with 1.60.

**10. A no-break space after a stop doesn't keep the sentence going if it ends a line.**
- Input: the paragraphs `Ask the Archbp. Open the tap.` and `Ask the Archbp. Close the lid.`, each with U+00A0 and then a line break after `Archbp.`
- Right: no repeat. NOTES.md says that a no-break space after a stop keeps a sentence going, and that's her only way to mend a false end.
- Seen: `Ask the Archbp.` is a repeat, with 3 of the 12 words. A figure space (U+2007), which is also no-break, fails even inside a line.

### For the owner to decide
None of these gets a warning either.

- **Should an address, a file name or a footnote mark end a sentence?** Three copies of `Write to help@example.com.` on one line have no repeat, so A wins with 1.80, and would lose with 0.60. `readme.txt.`, `Close the lid.¹` and `Close the lid.[1]` do the same, and so do the Greek question mark `;` and Gujarati's everyday last word `છે.` README.md's examples of a missed end include none of these.
- **Should a line break after a dash be a space?** `Press the button—then wait.`, wrapped at its dash, gains a character and doesn't match its unwrapped copy. A pays 2.00 for the two, and not 1.00. Wrapping `and/or` or Thai text also adds a word, and wrapping Chinese after `%`, `℃` or `→` hides a repeat.
- **Should `1a.`, `Q1.` and `Art. 12a.` end a sentence?** They do, and so does `。。。` as an ellipsis, so two different sentences that begin alike are partly discounted.
- **Should names and headings ignore what can't be seen?** With a no-break space inside `Alder Ltd` in the history, that offer has the usual pace, and shows 25.00 an hour for 50.00. A direction mark (U+200E) after the heading `pair` pools the pairs, so paces of 250 and 1,000 become 400. An empty `pair` column beside a filled `language pair` pools them too, as the ticket allows.
- **Should `--pair` warn of the jobs that it leaves out?** `--pair en-de` skips those with a blank pair or `en–de`, and the only sign is the number of past jobs. Given twice, the last `--pair` wins.
- **Should Japanese in ISO-2022-JP be refused?** It passes for UTF-8, so `ふたを閉める。` is billed as 1 word and 18 characters, and not 6 and 7.
