#!/bin/sh
# Adds the library to a new project, and settles a tournament from there.
set -eu
library=$(cd "$(dirname "$0")/.." && pwd)

stet new arena tool empty
cd arena
stet add "$library" arena/payouts
cp "$library/examples/final.json" src/

cat > src/main.stet <<'STET'
import arena/payouts { Totals, Tournament }

const final: [u8] = embed "final.json"

fn main() { Console.print("{Totals(Tournament.from_json(final).settle()).to_members}") }
STET

stet run > printed
echo 69133083 | diff - printed
