#!/bin/sh
# Tests the output and exit codes of the built program, $PROGRAM. It runs in an empty folder.
set -eu

# Runs a command, saves what it prints in the files out and err, and checks its exit code.
expect_exit() {
  expected_code=$1
  shift
  code=0
  "$@" > out 2> err || code=$?
  if [ "$code" != "$expected_code" ]; then
    echo "$*: expected exit code $expected_code, but got $code: $(cat err)"
    exit 1
  fi
}

expect_text() {
  grep -qF -- "$2" "$1" || { echo "expected '$2' in $1, but got: $(cat "$1")"; exit 1; }
}

printf 'date,reading,kind\n2026-01-31,100,actual\n2026-02-02,120,actual\n' > in
printf 'date,used\n2026-01-31,10\n2026-02-01,10\n' > expected
expect_exit 0 "$PROGRAM" in --format days -o saved
diff expected saved

expect_exit 1 "$PROGRAM" expected
expect_text err 'no column named reading'

expect_exit 2 "$PROGRAM" missing
expect_text err 'no such file or folder'

expect_exit 0 "$PROGRAM" --help
expect_text out usage

# However the readings come in, and whatever --out calls their file, it's left alone. Any other file
# is replaced, even one of the same size.
by_name() { "$PROGRAM" in "$@"; }
by_link() { "$PROGRAM" symlink "$@"; }
by_redirect() { "$PROGRAM" "$@" < in; }
by_pipe() { cat in | "$PROGRAM" "$@"; }
by_named_pipe() { cat in | "$PROGRAM" /dev/stdin "$@"; }

cp in original
ln -s in symlink
ln in hard_link
for give in by_name by_link by_redirect by_pipe by_named_pipe; do
  for name in in ./in "$PWD/in" symlink hard_link; do
    expect_exit 2 $give -o "$name"
    expect_text err 'would overwrite the readings'
    cmp original "$name"
  done

  tr 1 2 < in > other
  expect_exit 0 $give --format days -o other
  diff expected other
  $give --format days -o /dev/stdout | diff expected -
done
