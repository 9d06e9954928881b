#!/bin/sh
# Tries the built program, $PROGRAM, in an empty folder.
set -e

printf 'Grüße per E-Mail.' > text
"$PROGRAM" count text > out
grep -qx 'Characters with spaces  *17  *0' out

code=0
"$PROGRAM" count missing 2> err || code=$?
[ "$code" = 1 ]
grep -q 'no such file or folder' err
