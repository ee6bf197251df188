#!/bin/sh
# Adds the library to a new project, and runs the README's example from there.
set -eu
library=$(cd "$(dirname "$0")/.." && pwd)

stet new arena tool empty
cd arena
stet add "$library" arena/payouts
cp "$library/examples/final.json" src/

sed -n '/^```stet$/,/^```$/p' "$library/README.md" | grep -v '^```' > src/main.stet
cat >> src/main.stet <<'STET'

const final: [u8] = embed "final.json"

fn main() {
  print_payments(final)
  Console.print("In all: {payouts.Totals(Tournament.from_json(final).settle()).to_members}")

  var event = Tournament.from_json(final)
  nova = payouts.Winner { team: "magpies", name: " NOVA" }
  event.place_amounts = [40_000_000]
  event.awards = [payouts.Award { name: "MVP", amount: 5_000_000, winners: [nova] }]
  winner: payouts.WinnerPayout = event.settle().awards[0].winners[0]
  Console.print("MVP: {winner.name}, {winner.amount}")

  var charging = Tournament.from_json(final)
  charging.withholding["US"].transfer_fee = 25_000
  settlement = charging.settle()
  echo = settlement.placings[0].teams[0].statements[1]
  Console.print("Fee: {echo.transfer_fee} of {payouts.Totals(settlement).transfer_fees}")

  event.place_percents = none
  _ = event.settle() catch payouts.PoolMismatch(e) { Console.print("Refused: {e}") }
}
STET

stet run > printed
grep -x 'Minh: 4154400' printed
grep -x 'In all: 69133083' printed
grep -x 'MVP: Nova, 5000000' printed
grep -x 'Fee: 25000 of 50000' printed
grep '^Refused: the pool has 67,000,003 won left over' printed
