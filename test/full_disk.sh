#!/bin/sh
# A report that can't be written is never lost in silence, whatever it would have said.
set -eu
[ -w /dev/full ] || exit 0

for project in 'when I receive [go v]' 'when flag clicked'; do
  code=0
  echo "$project" | "$PROGRAM" - > /dev/full 2> errors || code=$?
  [ "$code" = 2 ] || { echo "expected exit code 2, but got $code"; exit 1; }
  grep -qF "I can't write the report" errors
done
