#!/bin/sh
# Tries the built program, $PROGRAM, in an empty folder.
set -e

printf 'Grüße per E-Mail.' > text
"$PROGRAM" count text > out
grep -qx 'Characters with spaces  *17  *0' out

code=0
"$PROGRAM" count missing 2> err || code=$?
[ "$code" = 1 ]
grep -q 'no such file or folder' err

code=0
"$PROGRAM" count text > /dev/full 2> err || code=$?
[ "$code" = 3 ]
grep -q 'the output is incomplete' err

cat > offers <<'END'
[{"client": "A", "rate": 0.1, "per": "word", "of": "source", "repeat_discount": 50},
 {"client": "B", "rate": 1, "per": "line", "of": "translation", "characters": 50}]
END
printf 'hours,source_words,source_characters,translated_characters\n4,1000,5000,6000\n' > jobs

# A million words: 100,000 different sentences of 5 words and 29 characters, each of them twice.
awk 'BEGIN { for (i = 0; i < 200000; i++) printf "Café number %06d is closed.\n\n", i % 100000 }' > book
"$PROGRAM" compare book --offers offers --history jobs > out
tr -s ' ' < out > squeezed
grep -qx '1 B est. 34.80 est. 139,200.00 est. 139,200.00 translated line 1.00' squeezed
grep -qx '2 A est. 18.75 75,000.00 750,000.00 source word 0.10' squeezed

# One sentence of a million doubtful breaks takes no longer than ordinary text.
awk 'BEGIN { for (i = 0; i < 1000000; i++) print "Dr." }' > titles
"$PROGRAM" count titles > out
grep -qx 'Sentences  *1  *0' out
grep -qx 'Words  *1,000,000  *0' out
