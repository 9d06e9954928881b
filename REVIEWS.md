# Reviews

## 2027-01-07, at 07bf793

Four bugs, all in reading text or names. None was found in fees, minimums, times, the ranking or the rates to ask.

### What was tried
- 1,500 random comparisons against a separate model in exact fractions, mixing minimums, discounts, estimates, own times and a target. Every figure in the ranking and the rates agreed.
- About 100 short texts in a dozen scripts, with abbreviations, quotes, lists, emoji and invisible characters. The example was also rewrapped at 84 widths with four kinds of break, and no count changed.
- About 70 histories and 35 offers files: separators, decimal marks, byte order marks, quoted cells, totals, doubled fields, huge figures, and files cut short or swapped. Nothing panicked.
- A text doubled, piped in and reached through a link. Ten million words took 3 s, and 500 offers on a million words with 20,000 jobs took 11 s. No odd shape of text was slow.

### Bugs, worst first
Unless another is given, the history is one job of 1,000 words in 4 hours, and the offers are:

    [{"client": "A", "rate": 0.2, "per": "word", "of": "source", "repeat_discount": 100},
     {"client": "B", "rate": 0.15, "per": "word", "of": "source"}]

**1. Some full stops never end a sentence, so repeats inside a paragraph aren't discounted, and the wrong offer wins.**
- Input: `ふたを閉める．ふたを閉める．ふたを閉める．`, with the full-width stop (U+FF0E) that's common in Japanese technical writing.
- Right: two repeats, so A pays 1.20 and B wins with 2.70, as happens with `。`. SPEC.md discounts repeated sentences, and NOTES.md ends one at a stop before a letter that isn't lower case.
- Seen: no repeats. A wins with a fee of 3.60, shown as exact, with no warning.
- The half-width `｡` does the same. So do three copies, on one line with spaces between, of Armenian `Փակեք դուռը։`, Amharic `በሩን ይዝጉት።` or Georgian `დახურეთ კარი.`: A wins with 1.20, and should lose with 0.40. Georgian has an ordinary stop, but doesn't begin its sentences with capitals.

**2. A Turkish client's name in capitals loses that client's pace.**
- Input: `--pace-by-client`, the text `One two three four.`, one offer from `Dil Ofisi` at 0.10 a source word, and this history:

      client,source_words,hours
      DİL OFİSİ,1000,2
      DİL OFİSİ,1000,2
      X,1000,8

- Right: 50.00 an hour, at their pace of 500, as when the history says `Dil Ofisi`. README.md says that a name's case doesn't matter.
- Seen: 25.00 an hour, at the usual pace. `IŞIK` misses `Işık` too, though `STRAUSS` finds `Strauß`.

**3. A Roman ordinal in lower case ends a sentence, so part of a new one is discounted.**
- Input: the paragraphs `ii. Open the tap.` and `ii. Close the lid.`
- Right: no repeat, and A pays 1.60, as with `II.` NOTES.md says that a sentence doesn't end after a Roman ordinal, and a first appearance is never discounted.
- Seen: `ii.` is a repeated sentence, and A pays 1.40.

**4. Wrapping Chinese after a hyphen adds a space and hides a repeat.**
- Input: `count` on `请乘坐北京-上海的列车。` twice in one paragraph, with a line break after the second hyphen.
- Right: 24 characters with spaces, 12 of them in repeats, as without the break. NOTES.md says that a line break isn't a space after a word's hyphen, or inside Chinese text.
- Seen: 25 characters, and no repeat.

### For the owner to decide
None of these gets a warning.

- **Should `"minimum_fee": 1.000` be refused?** It's read as 1.00, even in quotes, though `--target 1.000` is refused because it may mean a thousand. With four words, an offer at 2 a word and that minimum loses to one at 3, with a fee of 8.00. With `1000` it wins.
- **Should a numbered list's items be matched without their numbers?** `1. Close the lid.`, `2. Close the lid.` and `3. Close the lid.` have no repeat, even with `--paragraph-per-line`. If a client's tool strips the numbers, the fee shown is too high.

These gaps are named in README.md or NOTES.md, and earlier tickets accepted most of them. Here is what they cost.

- **Everyday abbreviations get new text discounted.** In `Beachten Sie bitte die max. Drehzahl. Beachten Sie bitte die max. Temperatur.`, 5 of the 12 words are taken as a repeat. A pays 1.40 and loses, when it should pay 2.40 and win. `Dr. med.`, `einschl.`, `Suppl.`, `mevr.`, `św.`, the Hindi initial `एम.`, `Yahoo!` and the title `《你好！世界》` all end a sentence too.
- **A short last word hides repeats.** Three copies of `Schließen Sie die Tür.` on one line have none, so A wins with 2.40, when it should lose with 0.80. Many German nouns are that short. A repeat is also missed if the next sentence begins with a digit, or if a page break joins it to a heading.
- **A note below the totals** took a pace of 250 to 625, with jobs of 1,000 words in 4 hours (twice) and one of 6,000 with no hours.
- **Other headings and spellings.** A column headed `languages` or `Language-Pair` pools the pairs, and jobs for `Alder Ltd` aren't Alder's.
- **Page breaks.** A page number after a blank line got `Ask at the desk of the` discounted in two different sentences. With `--paragraph-per-line`, any page break or soft return inside a sentence can do that.
- **Scripts without spaces.** A Tibetan sentence is billed as one word, and so is a Thai one in a mostly English text.
- **Smaller ones.** `Ein-` wrapped before `und Ausgang` loses a word, and an HTML tag's attributes are billed as words.
