#!/bin/sh
# Asks for the help with standard output on a full disk.
set -eu

if [ ! -c /dev/full ]; then
  echo "there's no /dev/full" > "$SKIP_FILE"
  exit 0
fi

for option in --help -h; do
  code=0
  "$PROGRAM" "$option" > /dev/full 2> message || code=$?
  echo "$option exited with $code"
  [ "$code" = 3 ]
  grep '^payouts: output was lost: ' message
done
