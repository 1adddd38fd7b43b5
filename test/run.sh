#!/bin/sh
# Tests the output and exit codes of the built program, $PROGRAM. It runs in an empty folder.
set -eu

# Runs a command, saves what it prints in the files out and err, and checks its exit code.
expect_exit() {
  expected_code=$1
  shift
  code=0
  "$@" > out 2> err || code=$?
  if [ "$code" != "$expected_code" ]; then
    echo "$*: expected exit code $expected_code, but got $code: $(cat err)"
    exit 1
  fi
}

expect_text() {
  grep -qF -- "$2" "$1" || { echo "expected '$2' in $1, but got: $(cat "$1")"; exit 1; }
}

mkdir in
printf 'product,margin\npan,600\ncoat,1200\n' > in/margins.csv
printf 'order,returned,quantity\n' > in/returns.csv
cat > in/schedule.csv <<END
segment,product,kind,start,end
s1,pan,live,2025-03-03 21:00,2025-03-03 22:00
s2,coat,live,2025-03-10 21:00,2025-03-10 22:00
END
cat > in/orders.csv <<END
order,product,placed,quantity
a,pan,2025-03-03 21:05,1
b,coat,2025-03-10 21:05,1
END

expect_exit 0 "$PROGRAM" in --as-of 2025-03-10
tr -s ' ' < out > squeezed
expect_text squeezed '1 coat 60 1 0 0.00 1,200 20 10 10 weekday and hour'
expect_text err 'expected returns are too low'

# A report that doesn't fit on the disk mustn't pass for a whole one.
if [ -w /dev/full ]; then
  expect_exit 3 sh -c '"$PROGRAM" in > /dev/full'
  expect_text err 'the output is incomplete'
fi

echo 'c,hat,2025-03-10 21:05,1' >> in/orders.csv
expect_exit 1 "$PROGRAM" in
expect_text err 'orders.csv, line 4'

expect_exit 2 "$PROGRAM" missing
expect_text err 'no such file or folder'

expect_exit 0 "$PROGRAM" --help
expect_text out usage
