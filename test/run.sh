#!/bin/sh
# Tries the built program, $PROGRAM, on real files and pipes. It runs in an empty folder.
set -eu

printf '0 1000\n1 3000\n' > frames
"$PROGRAM" frames --buffer 3K > from_file
grep -qx 'peak rate  2000 bytes/s' from_file
cat frames | "$PROGRAM" --buffer 3K | diff from_file -

# Output that can't be written isn't reported as a success.
code=0
"$PROGRAM" frames --buffer 3K > /dev/full 2> errors || code=$?
test "$code" = 3
grep -q 'the output is incomplete' errors
