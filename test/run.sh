#!/bin/sh
# Tries the built program, $PROGRAM, on a real disk. It runs in an empty folder.
set -eu

# Runs the program, saves what it prints in the files out and err, and checks its exit code.
expect_exit() {
  expected_code=$1
  shift
  code=0
  timeout 30 "$PROGRAM" "$@" > out 2> err || code=$?
  if [ "$code" != "$expected_code" ]; then
    echo "$*: expected exit code $expected_code, but got $code: $(cat out err)"
    exit 1
  fi
}

expect_text() {
  grep -qF -- "$2" "$1" || { echo "expected '$2' in $1, but got: $(cat "$1")"; exit 1; }
}

umask 022
mkdir sagas
odd_name=$(printf 'sagas/odd\377\nname')
printf 'Haraldr kon<lb n="2"/>ungr ok Eiríkr konungr.\n' > sagas/egla
for file in outside sagas/locked sagas/open sagas/swapped "$odd_name"; do
  echo konungr > "$file"
done
chmod 640 sagas/egla
chmod 444 sagas/locked
ln -s ../outside sagas/link
mkfifo sagas/pipe

# Links aren't followed, and pipes aren't opened.
expect_exit 0 gather sagas konungr -o sheet
expect_text out '6 occurrences from 5 texts'
expect_text err 'skipped link'
expect_text err 'skipped pipe'

# A sheet can't be saved to a pipe.
expect_exit 2 gather sagas konungr -o sagas/pipe

# The rows of a file that's read-only, being written or now a link come back. The rest are applied.
sed -i 's/konungr/konungur/g' sheet
ln -sf ../outside sagas/swapped
exec 3>> sagas/open
expect_exit 1 apply sagas sheet
exec 3>&-
expect_text out 'Made 3 edits in 2 texts, as commit 1. 3 rows came back'
expect_text sagas/egla 'Haraldr kon<lb n="2"/>ungur ok Eiríkr konungur.'
expect_text "$odd_name" konungur
[ "$(stat -c %a sagas/egla)" = 640 ]
for file in outside sagas/locked sagas/open; do expect_text "$file" konungr; done

# The records of both sheets hold whole texts, so only their owner may read them.
[ "$(stat -c %a sagas/.concord/sheets/* | tr '\n' ' ')" = '600 600 ' ]

# So do a commit's old versions, which have left the folders that may have kept others out.
[ "$(stat -c %a sagas/.concord/commit-1)" = 700 ]

chmod 644 sagas/locked
rm sagas/swapped
echo konungr > sagas/swapped
expect_exit 0 apply sagas conflicts-*.sheet
for file in sagas/locked sagas/open sagas/swapped; do expect_text "$file" konungur; done

# An unfinished commit above the corpus is seen through a link, and from inside.
mkdir -p sagas/deep/er
echo konungr > sagas/deep/er/text
ln -s sagas/deep/er shortcut
mkdir sagas/.concord/pending
for path in shortcut shortcut/.. "$PWD/shortcut/"; do
  expect_exit 2 gather "$path" konungr -o refused
  expect_text err "$(pwd -P)/sagas"
  expect_text err 'concord recover'
done
(cd shortcut && expect_exit 2 gather . konungr -o refused && expect_text err 'concord recover')
[ ! -e refused ]
expect_exit 0 recover shortcut
rmdir sagas/.concord/pending

# One that's behind a link or in a hidden folder isn't inside the corpus.
mkdir -p elsewhere/.concord/pending sagas/.old/.concord/pending
ln -s ../elsewhere sagas/away
expect_exit 0 apply sagas sheet
