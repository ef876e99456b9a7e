#!/bin/sh
# Tries the built program, $PROGRAM, on a real disk. It runs in an empty folder.
set -eu

mkdir sagas
printf 'Haraldr kon<lb n="2"/>ungr ok Eiríkr konungr.\n' > sagas/egla
printf 'konungr\n' > outside
ln -s ../outside sagas/link
mkfifo sagas/pipe

# Links aren't followed, and pipes aren't opened.
"$PROGRAM" gather sagas konungr -o sheet > out 2> err
grep -q '2 occurrences from 1 text' out
grep -q 'skipped link' err
grep -q 'skipped pipe' err
