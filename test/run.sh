#!/bin/sh
# Tests the output and exit codes of the built program, $PROGRAM. It runs in an empty folder.
set -eu

# Runs a command, saves what it prints in the files out and err, and checks its exit code.
expect_exit() {
  expected_code=$1
  shift
  code=0
  "$@" > out 2> err || code=$?
  if [ "$code" != "$expected_code" ]; then
    echo "$*: expected exit code $expected_code, but got $code: $(cat err)"
    exit 1
  fi
}

expect_text() {
  grep -qF -- "$2" "$1" || { echo "expected '$2' in $1, but got: $(cat "$1")"; exit 1; }
}

# Samples may hold any byte but a newline.
printf 'ice\r\n\000\377\n' > in
expect_exit 0 "$PROGRAM" init probe
expect_exit 0 "$PROGRAM" append probe < in
expect_exit 0 "$PROGRAM" read probe
cmp in out

# Samples that can't be written out aren't released.
expect_exit 2 sh -c '"$PROGRAM" read probe --release > /dev/full'
expect_exit 2 sh -c '"$PROGRAM" read probe --release >&-'
expect_exit 0 "$PROGRAM" read probe --release
cmp in out
expect_text err 'released 2 samples, 0 kept'

# Nor are they when the reader leaves early. These are far more than a pipe holds.
seq 500000 > in
expect_exit 0 "$PROGRAM" init large --pages 4096
expect_exit 0 "$PROGRAM" append large < in
for option in '' --release; do
  { "$PROGRAM" read large $option 2> err || echo $? > "code$option"; } | head -n 1 > /dev/null
  expect_text "code$option" 141
done
expect_exit 0 "$PROGRAM" read large
cmp in out

# Nor are lost samples that can't be named. A range with none doesn't need standard error.
for stderr in '2> /dev/full' '2>&-'; do
  rm -rf holed
  expect_exit 0 "$PROGRAM" init holed --pages 32
  seq 1000 | expect_exit 0 "$PROGRAM" append holed
  expect_exit 0 "$PROGRAM" flip holed 65 300 364
  expect_exit 2 sh -c '"$PROGRAM" read holed --release '"$stderr"
  expect_exit 1 sh -c '"$PROGRAM" read holed '"$stderr"
  [ "$(wc -l < out)" = 768 ]
  expect_exit 0 sh -c '"$PROGRAM" read holed --to 259 --release '"$stderr"
  expect_exit 1 "$PROGRAM" read holed --release
  expect_text err 'samples 260 to 491 are lost'
  expect_text err 'released 741 samples, 0 kept'
done

expect_exit 2 "$PROGRAM" read missing
expect_text err 'no such file or folder'

# A backup that was put back without being unpacked isn't a store.
mkdir packed
tar cf packed/memory holed
cp packed/memory backup
expect_exit 2 "$PROGRAM" status packed
expect_text err "isn't a store"
cmp backup packed/memory

# Input that never ends is refused.
yes | expect_exit 3 "$PROGRAM" append probe
expect_text err 'the log is full'

# Writers that run at once lose nothing.
expect_exit 0 "$PROGRAM" init shared
for writer in 1 2 3 4 5 6 7 8; do
  echo "$writer" | "$PROGRAM" append shared > /dev/null &
done
wait
expect_exit 0 "$PROGRAM" read shared
[ "$(sort out | tr -d '\n')" = 12345678 ]

expect_exit 0 "$PROGRAM" --help
expect_text out usage
expect_text out --release
expect_exit 0 "$PROGRAM" read --help
expect_text out --release
