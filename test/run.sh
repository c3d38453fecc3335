#!/bin/sh
# Runs the built program, $PROGRAM, on README.md's example. It starts in an empty folder.
set -eu

example=$(dirname "$0")/../example
"$PROGRAM" --products "$example/products.csv" --out responses "$example"/*.edi > report
diff "$example/report.txt" report
diff "$example/response.txt" responses/7890000000017_PO1001.edi
