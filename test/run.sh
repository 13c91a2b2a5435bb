#!/bin/sh
# Tries the built program, $PROGRAM, with real files and pipes. It runs in an empty folder.
set -eu

printf 'P3 2 2 255  255 0 0  0 0 255  255 255 255  0 0 255' > flag.ppm
printf '\033[38;5;196;48;5;231m▀\033[48;5;21m \033[m\n' > expected
"$PROGRAM" flag.ppm -w 2 -b 38 > out
cmp expected out
cat flag.ppm | "$PROGRAM" -w 2 -b 38 > out
cmp expected out

code=0
"$PROGRAM" flag.ppm -w 2 -b 15 > out 2> err || code=$?
test "$code" = 1
test ! -s out
grep -q 'at least 16 bytes' err
