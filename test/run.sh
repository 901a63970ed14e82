#!/bin/sh
# Runs the built program, $PROGRAM, on the README's example.
set -eu

project=$(dirname "$0")/..
"$PROGRAM" "$project/examples/bench.txt" > out
diff "$project/test/bench.out" out

code=0
sed s/50ppm/1ppm/ "$project/examples/bench.txt" | "$PROGRAM" > out || code=$?
[ "$code" = 1 ]
[ "$(grep -c 'OUT OF TOLERANCE' out)" = 2 ]

# A byte that isn't UTF-8 is no invisible character, so this isn't the port midi.
code=0
"$PROGRAM" --keep "$(printf 'midi\377')" "$project/examples/bench.txt" > out 2> error || code=$?
[ "$code" = 2 ]
[ ! -s out ]
grep -q 'no port is named "midi' error
