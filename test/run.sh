#!/bin/sh
# Runs the built program, $PROGRAM, on the README's example.
set -eu

project=$(dirname "$0")/..
"$PROGRAM" "$project/examples/bench.txt" > out
diff "$project/test/bench.out" out

code=0
sed s/50ppm/1ppm/ "$project/examples/bench.txt" | "$PROGRAM" > out || code=$?
[ "$code" = 1 ]
[ "$(grep -c 'OUT OF TOLERANCE' out)" = 2 ]

# The sensor can pass, but only at another port's cost. This was worked out separately, in Python.
code=0
sed 's/50ppm/1ppm/; s/100ppm/0.1ppm/' "$project/examples/bench.txt" > strict
"$PROGRAM" --fit strict > out || code=$?
[ "$code" = 1 ]
grep -q '^pll  *319 ' out
grep -q '^sensor passes in 17 of 48,127 shared settings, and its smallest error is 0.007508 ppm' out

code=0
"$PROGRAM" --keep sensor strict > out || code=$?
[ "$code" = 1 ]
grep -q '^pll  *189 ' out
grep -q '^bootrom passes in 4,143 of 48,127 shared settings' out

# A byte that isn't UTF-8 is no invisible character, so this isn't the port midi.
code=0
"$PROGRAM" --keep "$(printf 'midi\377')" "$project/examples/bench.txt" > out 2> error || code=$?
[ "$code" = 2 ]
[ ! -s out ]
grep -q 'no port is named "midi' error
