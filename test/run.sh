#!/bin/sh
# Runs the built program, $PROGRAM, on the README's example.
set -eu

project=$(dirname "$0")/..
"$PROGRAM" "$project/examples/bench.txt" > out
diff "$project/test/bench.out" out

code=0
sed s/50ppm/1ppm/ "$project/examples/bench.txt" | "$PROGRAM" > out || code=$?
[ "$code" = 1 ]
[ "$(grep -c 'OUT OF TOLERANCE' out)" = 2 ]
