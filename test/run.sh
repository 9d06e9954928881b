#!/bin/sh
# Tries the built program, $PROGRAM, in an empty folder.
set -e

# Compares the offers on standard input for the text in book, with the history in jobs.
compare_book() {
  cat > offers
  "$PROGRAM" compare book --offers offers --history jobs "$@" > out
}

# Expects this line in the output, however its columns are padded.
expect_row() {
  tr -s ' ' < out | grep -qxF "$1" || { echo "no such row: $1" >&2; exit 1; }
}

printf 'Grüße per E-Mail.' > text
"$PROGRAM" count text > out
expect_row 'Characters with spaces 17 0'

code=0
"$PROGRAM" count missing 2> err || code=$?
[ "$code" = 1 ]
grep -q 'no such file or folder' err

code=0
"$PROGRAM" count text > /dev/full 2> err || code=$?
[ "$code" = 3 ]
grep -q 'the output is incomplete' err

# A million words: 100,000 different sentences of 5 words and 29 characters, each of them twice.
awk 'BEGIN { for (i = 0; i < 200000; i++) printf "Café number %06d is closed.\n\n", i % 100000 }' > book
printf 'hours,source_words,source_characters,translated_characters\n4,1000,5000,6000\n' > jobs
compare_book <<'END'
[{"client": "A", "rate": 0.1, "per": "word", "of": "source", "repeat_discount": 50},
 {"client": "B", "rate": 1, "per": "line", "of": "translation", "characters": 50}]
END
expect_row '1 B est. 34.80 est. 139,200.00 est. 139,200.00 translated line 1.00'
expect_row '2 A est. 18.75 75,000.00 750,000.00 source word 0.10'

# The million words again, with half of them in repeats, and a history of 200,000 jobs.
awk 'BEGIN {
  print "client,hours,source_words"
  for (i = 0; i < 100000; i++) print "A,2,1000\nC,6,1000"
}' > jobs
compare_book --pace-by-client --target 50 <<'END'
[{"client": "A", "rate": 0.1, "per": "word", "of": "source", "repeat_time": 20},
 {"client": "B", "rate": 0.1, "per": "word", "of": "source", "extra_minutes": 90}]
END
expect_row '1 A est. 83.33 100,000.00 1,000,000.00 source word 0.10'
expect_row '2 B est. 24.99 100,000.00 1,000,000.00 source word 0.10'
expect_row 'A source word est. 0.06'
expect_row 'B source word est. 0.2001'
grep -q '^Time for A: est. 1,200 h 00 min, at 500 an hour, as in 100,000 past jobs for them' out

# The million words again, with a minimum on each side of the fee.
compare_book --target 50 <<'END'
[{"client": "A", "rate": 0.1, "per": "word", "of": "source", "minimum_fee": 99999.99},
 {"client": "B", "rate": 0.1, "per": "word", "of": "source", "minimum_fee": 250000}]
END
expect_row '1 B est. 62.50 min. 250,000.00 1,000,000.00 source word 0.10'
expect_row '2 A est. 25.00 100,000.00 1,000,000.00 source word 0.10'
grep -qx 'Minimum for B: 1,000,000.00 at 0.10 would pay only 100,000.00.' out
expect_row 'B - 0.25'
expect_row 'A 0.10 -'
expect_row 'B source word est. 0.20'

# One sentence of a million doubtful breaks takes no longer than ordinary text.
awk 'BEGIN { for (i = 0; i < 1000000; i++) print "Dr." }' > titles
"$PROGRAM" count titles > out
expect_row 'Sentences 1 0'
expect_row 'Words 1,000,000 0'

# A million words in one paragraph, wrapped at their hyphens, with spaced quotes and Chinese marks.
awk 'BEGIN {
  for (i = 0; i < 100000; i++) print "« Der 20%-\nRabatt gilt. » 准备吗?好。“好。”“好。” 说 €."
}' > mixed
"$PROGRAM" count mixed > out
expect_row 'Sentences 500,000 499,995'
expect_row 'Words 1,000,000 999,990'
