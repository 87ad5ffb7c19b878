#!/bin/sh
# Runs README.md's steps for taking the library into another project, just as they're written.
set -eu

LIBRARY=$(cd "$(dirname "$0")/.." && pwd)
outside=$(mktemp -d)
trap 'rm -rf "$outside"' EXIT
cd "$outside"

sed -n '/^```sh$/,/^```$/p' "$LIBRARY/README.md" | grep -v '^```' > steps.sh
. ./steps.sh > "$outside/out"
grep -xF 'Bo Diaz owes Ann Lee $200.00.' "$outside/out"

stet run > "$outside/out" <<'END'
{"parcels": [{"id": "p", "owner": "Ann"}],
 "sales": [{"id": "S", "lot": "p", "closing": "2025-04-11", "seller": "Ann", "buyer": "Bo",
            "clause": {"type": "adjust"}, "estimates": [{"year": 2025, "credit": 1000}]}],
 "bills": [{"id": "T", "lot": "p", "year": 2025, "due": "2026-03-01", "amount": 4380}]}
END
grep -xF 'Ann owes Bo $200.00.' "$outside/out"
