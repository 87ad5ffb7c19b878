#!/bin/sh
# Runs README.md's steps for taking the library into another project, just as they're written.
set -eu

LIBRARY=$(cd "$(dirname "$0")/.." && pwd)
outside=$(mktemp -d)
trap 'rm -rf "$outside"' EXIT
cd "$outside"

sed -n '/^```sh$/,/^```$/p' "$LIBRARY/README.md" | grep -v '^```' > steps.sh
. ./steps.sh > "$outside/out"
grep -xF 'Bo Diaz owes Ann Lee $200.00.' "$outside/out"

stet run > "$outside/out" <<'END'
{"parcels": [{"id": "p", "owner": "Ann"}],
 "sales": [{"id": "S", "lot": "p", "closing": "2025-04-11", "seller": "Ann", "buyer": "Bo",
            "clause": {"type": "adjust"}, "estimates": [{"year": 2025, "credit": 1000}]}],
 "bills": [{"id": "T", "lot": "p", "year": 2025, "due": "2026-03-01", "amount": 4380}]}
END
grep -xF 'Ann owes Bo $200.00.' "$outside/out"

cat > src/main.stet <<'END'
import io
import tax/reprorate

fn main() {
  report = reprorate.settle(reprorate.read(io.read_stdin()))
  first = report.settlements[0]
  Console.print("{reprorate.open_sales(report)}{first.balance} {first.waiting_years}")
}
END
stet run > "$outside/out" <<'END'
{"parcels": [{"id": "p", "owner": "Ann"}],
 "sales": [{"id": "S1", "lot": "p", "closing": "2025-02-14", "seller": "Ann", "buyer": "Diaz, \"Bo\"",
            "clause": {"type": "adjust", "threshold": 50},
            "estimates": [{"year": 2024, "credit": 5620}, {"year": 2025, "credit": 700}]}],
 "bills": [{"id": "T24", "lot": "p", "year": 2024, "due": "2025-08-01", "amount": 7320},
           {"id": "T25", "lot": "p", "year": 2025, "due": "2026-08-01", "amount": 7300}]}
END
diff - "$outside/out" <<'END'
sale,lot,payer,payee,amount,waiting_for
S1,p,Ann,"Diaz, ""Bo""",1880.00,
1880.00 []
END
