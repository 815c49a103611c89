#!/bin/sh
# Tests the output and exit codes of the built program, $PROGRAM. It runs in an empty folder.
set -eu

# Runs the program, saves what it prints in the files out and err, and checks its exit code.
expect_exit() {
  expected_code=$1
  shift
  code=0
  "$PROGRAM" --marks marks --table table "$@" > out 2> err || code=$?
  if [ "$code" != "$expected_code" ]; then
    echo "$*: expected exit code $expected_code, but got $code: $(cat err)"
    exit 1
  fi
}

expect_text() {
  grep -qF -- "$2" "$1" || { echo "expected '$2' in $1, but got: $(cat "$1")"; exit 1; }
}

printf 'Acme\n' > marks
printf 'm rn\n' > table
printf 'other.com\ncarne.com\n' > names
cat > expected <<'END'
Acme: 1 name
  carne.com (line 2): 2 slips
    acme -> came: swap "a" and "c" at position 1
    came -> carne: replace "m" with "rn" at position 3

Checked 2 names, and 1 matched.
END
expect_exit 0 names
diff expected out

printf 'not a name\n' | expect_exit 1
expect_text out INCOMPLETE

if [ -c /dev/full ]; then
  ln -sf /dev/full out
  expect_exit 3 names
  expect_text err 'the report was cut short'
  rm out
fi

expect_exit 2 missing
expect_text err 'no such file or folder'

expect_exit 0 --help
expect_text out usage
