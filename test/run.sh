#!/bin/sh
# Runs the built program, $PROGRAM, on README.md's example. It starts in an empty folder.
set -eu

example=$(dirname "$0")/../example
"$PROGRAM" --products "$example/products.csv" "$example"/*.edi > report
diff "$example/report.txt" report
