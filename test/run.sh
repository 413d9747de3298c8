#!/bin/sh
# Tests the output and exit codes of the built program, $PROGRAM. It runs in an empty folder.
set -eu

# Runs a command, saves what it prints in the files out and err, and checks its exit code.
expect_exit() {
  expected_code=$1
  shift
  code=0
  "$@" > out 2> err || code=$?
  if [ "$code" != "$expected_code" ]; then
    echo "$*: expected exit code $expected_code, but got $code: $(cat err)"
    exit 1
  fi
}

expect_text() {
  grep -qF -- "$2" "$1" || { echo "expected '$2' in $1, but got: $(cat "$1")"; exit 1; }
}

cat > layout <<'END'
endian little
header {
  count of items: u8
}
table items {
  key id: u8
  attack: u8
  price: u8
}
END
printf '\001\007\012\024' > original
printf '\001\007\014\024' > stronger
printf '\001\007\010\036' > weaker

expect_exit 0 "$PROGRAM" show layout original
expect_text out 'items[7] {id: 7, attack: 10, price: 20}'

expect_exit 1 "$PROGRAM" merge layout original stronger weaker -o merged
expect_text out 'items[7].attack: both changed it from 10, ours to 12 and theirs to 8; kept ours'
printf '\001\007\014\036' | cmp - merged

echo 'items[7].attack: theirs' > choices
expect_exit 0 "$PROGRAM" merge layout original stronger weaker -o merged --choices choices
expect_text out 'ours to 12 and theirs to 8; chose theirs'
cmp weaker merged

ln -s choices chosen
expect_exit 2 "$PROGRAM" merge layout original stronger weaker -o chosen --choices choices
expect_text err 'chosen is one of the inputs'

ln -s stronger link
expect_exit 2 "$PROGRAM" merge layout original stronger weaker -o link
expect_text err 'link is one of the inputs'

for name in /dev/stdout out; do
  expect_exit 2 "$PROGRAM" merge layout original stronger weaker -o $name --choices choices
  expect_text err "$name is where standard output goes"
  cmp /dev/null out
done

expect_exit 1 "$PROGRAM" merge layout original stronger weaker -o /dev/null
expect_text out 'items[7].attack: both changed it'

# Here the choices are the file that standard output goes to.
expect_exit 2 "$PROGRAM" merge layout original stronger weaker -o merged --choices out
expect_text err 'standard output goes to one of the inputs'
cmp /dev/null out

expect_exit 2 "$PROGRAM" show layout missing
expect_text err 'no such file or folder'

expect_exit 0 "$PROGRAM" --help
expect_text out usage
