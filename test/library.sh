#!/bin/sh
# Adds the library to a new project, and runs the README's example from there.
set -eu
library=$(cd "$(dirname "$0")/.." && pwd)

stet new arena tool empty
cd arena
stet add "$library" arena/payouts
cp "$library/examples/final.json" src/

sed -n '/^```stet$/,/^```$/p' "$library/README.md" | grep -v '^```' > src/main.stet
cat >> src/main.stet <<'STET'

const final: [u8] = embed "final.json"

fn main() {
  print_payments(final)
  Console.print("In all: {payouts.Totals(Tournament.from_json(final).settle()).to_members}")
}
STET

stet run > printed
grep -x 'Minh: 4154400' printed
grep -x 'In all: 69133083' printed
