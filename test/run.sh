#!/bin/sh
# Tests the output and exit codes of the built program, $PROGRAM. It runs in an empty folder.
set -eu

# Runs a command, saves what it prints in the files out and err, and checks its exit code.
expect_exit() {
  expected_code=$1
  shift
  code=0
  "$@" > out 2> err || code=$?
  if [ "$code" != "$expected_code" ]; then
    echo "$*: expected exit code $expected_code, but got $code: $(cat err)"
    exit 1
  fi
}

expect_text() {
  grep -qF -- "$2" "$1" || { echo "expected '$2' in $1, but got: $(cat "$1")"; exit 1; }
}

expect_exit 0 "$PROGRAM" sample -o fw.wren
expect_exit 0 "$PROGRAM" report fw.wren
expect_text out 'The file has 17,134 bytes'
expect_exit 0 "$PROGRAM" tree fw.wren
expect_text out '└─ vectors  [startup.c]'
expect_exit 0 "$PROGRAM" map fw.wren
expect_text out '300  unexplained'
expect_exit 0 "$PROGRAM" cut fw.wren -m log.c
expect_text out 'Cutting 2 symbols frees 6,517 bytes.'

# A name is matched by its bytes, even if they aren't UTF-8 or it looks like an option.
LC_ALL=C sed "s/log_status/-og_statu$(printf '\377')/" fw.wren > odd.wren
expect_exit 0 "$PROGRAM" cut odd.wren -- "-og_statu$(printf '\377')"
expect_text out 'Cutting 1 symbol frees 6,517 bytes.'
expect_exit 2 "$PROGRAM" cut odd.wren -- "-og_statu$(printf '\376')"
expect_text err 'no symbol is named -og_statu'

# A large file is read in pieces, and a pipe is read whole.
expect_exit 0 "$PROGRAM" sample -o large.wren --symbols 500000
for command in report tree map; do
  expect_exit 0 "$PROGRAM" $command large.wren
  cat large.wren | "$PROGRAM" $command /dev/stdin | cmp - out
done
expect_exit 0 "$PROGRAM" cut large.wren -m module_7.c
cat large.wren | "$PROGRAM" cut /dev/stdin -m module_7.c | cmp - out

# Output that can't be written is reported, however much of it there is.
if [ -w /dev/full ]; then
  expect_exit 2 sh -c '"$PROGRAM" map large.wren > /dev/full'
  expect_text err 'the disk is full'
fi

head -c 17000 fw.wren > short.wren
expect_exit 1 "$PROGRAM" report short.wren
expect_text err 'the file ends before the end of the names'

expect_exit 2 "$PROGRAM" report missing
expect_text err 'no such file or folder'

expect_exit 0 "$PROGRAM" --help
expect_text out usage
