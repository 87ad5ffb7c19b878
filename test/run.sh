#!/bin/sh
# Tests the output and exit codes of the built program, $PROGRAM. It runs in an empty folder.
set -eu

example="$(dirname "$0")/../examples/elm-street.json"

expect_exit() {
  expected_code=$1
  shift
  code=0
  "$@" > out 2> err || code=$?
  if [ "$code" != "$expected_code" ]; then
    echo "$*: expected exit code $expected_code, but got $code: $(cat err)"
    exit 1
  fi
}

expect_text() {
  grep -qF -- "$2" "$1" || { echo "expected '$2' in $1, but got: $(cat "$1")"; exit 1; }
}

expect_exit 0 "$PROGRAM" letters "$example"
expect_text out 'Bo Diaz owes Ann Lee $200.00.'
expect_text out 'The difference of $21.50 is below'

expect_exit 0 "$PROGRAM" shares - < "$example"
expect_text out 'Lot field: $1,725.00'

echo '{}' > empty.json
expect_exit 1 "$PROGRAM" letters empty.json
expect_text err '"parcels": is needed'

sed 's/"due": "2026/"due": "2016/' "$example" > mistyped.json
expect_exit 1 "$PROGRAM" letters mistyped.json
expect_text err "bill T-2025: it's for tax year 2025, so it can't be due on 2016-03-01"

# Bo pays for two lots without naming them, and sells one before the due date.
cat > guessed.json <<'END'
{"parcels": [{"id": "p", "owner": "Bo"}],
 "splits": [{"lot": "p", "date": "2024-06-01", "into": [{"id": "a", "weight": 1}, {"id": "b", "weight": 1}]}],
 "sales": [{"id": "S", "lot": "a", "closing": "2026-01-01", "seller": "Bo", "buyer": "Cy", "clause": {"type": "adjust"}}],
 "bills": [{"id": "T", "lot": "p", "year": 2025, "due": "2026-03-01", "amount": 730, "payments": [{"by": "Bo", "amount": 730}]}]}
END
for command in letters shares; do
  expect_exit 1 "$PROGRAM" "$command" guessed.json
  expect_text err 'bill T: Bo made a payment that could be for several lots'
  test ! -s out
done

# Writes records whose one sale has this type of clause and this transfer.
with_transfer() {
  cat > transfer.json <<END
{"parcels": [{"id": "p", "owner": "Ann"}],
 "sales": [{"id": "S1", "lot": "p", "closing": "2025-02-14", "seller": "Ann", "buyer": "Bo",
            "clause": {"type": "$1"}, "estimates": [{"year": 2025, "credit": 700}], "transfers": [{$2}]}]}
END
}

for clause in final adjust; do
  for command in letters shares open; do
    for bad in '"by": "Cy", "date": "2026-09-01", "amount": 100' \
               '"by": "Ann", "date": "2025-02-13", "amount": 100' \
               '"by": "Ann", "date": "2026-09-01", "amount": 100, "year": 2026' \
               '"by": "Ann", "date": "2026-09-01", "amount": 0'; do
      with_transfer "$clause" "$bad"
      expect_exit 1 "$PROGRAM" "$command" transfer.json
      test ! -s out
    done

    with_transfer "$clause" '"by": "Ann", "date": "2025-02-14", "amount": 100'
    expect_exit 0 "$PROGRAM" "$command" transfer.json
  done
done

# Writes records whose seller stays on until this date.
with_possession() {
  cat > possession.json <<END
{"parcels": [{"id": "p", "owner": "Ann"}],
 "sales": [{"id": "S1", "lot": "p", "closing": "2025-02-14", "possession": "$1", "seller": "Ann", "buyer": "Bo",
            "clause": {"type": "adjust"}, "estimates": [{"year": 2025, "credit": 1500}]}],
 "bills": [{"id": "T25", "lot": "p", "year": 2025, "due": "2026-08-01", "amount": 7300}]}
END
}

with_possession 2025-04-01
expect_exit 0 "$PROGRAM" letters possession.json
expect_text out 'Lot p, closed February 14, 2025, possession April 1, 2025'
expect_text out 'Ann owes Bo $300.00.'

with_possession 2025-02-13
for command in letters shares open; do
  expect_exit 1 "$PROGRAM" "$command" possession.json
  expect_text err 'sale S1: its possession is on 2025-02-13'
  test ! -s out
done

for mistyped in 2052-04-01 2027-11-12; do
  with_possession "$mistyped"
  for command in letters shares open; do
    expect_exit 1 "$PROGRAM" "$command" possession.json
    expect_text err "sale S1: its possession is on $mistyped"
    expect_text err 'closing on 2025-02-14'
    test ! -s out
  done
done

expect_exit 2 "$PROGRAM" letters missing
expect_text err 'no such file or folder'

expect_exit 2 "$PROGRAM" nonsense
expect_text err 'unknown command'

# Not every system has a device that's always full.
if [ -c /dev/full ]; then
  for command in letters open; do
    expect_exit 3 sh -c '"$0" "$1" "$2" > /dev/full' "$PROGRAM" "$command" "$example"
    expect_text err 'the output is incomplete'
  done
fi

expect_exit 0 "$PROGRAM" --help
expect_text out usage
