#!/bin/sh
# Runs the built program, $PROGRAM, on README.md's example. It starts in an empty folder.
set -eu

example=$(dirname "$0")/../example
"$PROGRAM" --products "$example/products.csv" --out responses "$example"/*.edi > report
diff "$example/report.txt" report
diff "$example/response.txt" responses/7890000000017_PO1001.edi

# The files may be joined into one, each with its own UNA.
cat "$example"/*.edi > joined
"$PROGRAM" --products "$example/products.csv" --out responses joined | diff "$example/report.txt" -

# A report that can't be written isn't a success.
if [ -e /dev/full ]; then
  code=0
  "$PROGRAM" --products "$example/products.csv" --out responses joined > /dev/full 2> error || code=$?
  [ "$code" = 3 ]
  grep -q "^segmatch: the report is incomplete" error
fi
