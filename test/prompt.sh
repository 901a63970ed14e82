#!/bin/sh
# Runs the built program, $PROGRAM, on trees that have an early answer, and far more to search.
set -eu

# Each run takes under a second. The limit leaves room for a slow or a busy machine.
expect_prompt() {
  for options in '' --fit '--keep p0'; do
    timeout 10 "$PROGRAM" $options tree > out 2>&1 || echo "exit code $?" >> out
    grep -q -- "$1" out || { echo "expected '$1' with '$options', but got: $(tail -n 4 out)"; exit 1; }
  done
}

# After the exact plan come billions of dead ends.
cat > tree <<'END'
crystal 25MHz
divide prediv bits=16 output=0..25MHz
multiply pll bits=32 output=0..1.6GHz
divide post bits=32 output=48MHz
port p0 rate=115200 oversample=16 bits=6/12 tolerance=50ppm
END
expect_prompt 'stopped after 1 shared setting'

# Each setting after it has twenty thousand ports to tune.
awk 'BEGIN {
  print "crystal 25MHz"
  print "divide pre bits=32 output=0..25MHz"
  for (i = 0; i < 20000; i++) print "port p" i " rate=" 100 + i " bits=16/25 tolerance=1ppm"
}' > tree
expect_prompt 'stopped after 1 shared setting'

# Each setting after it has twenty thousand stages to pass through.
awk 'BEGIN {
  print "crystal 25MHz"
  print "divide pre bits=32 output=0..25MHz"
  for (i = 0; i < 20000; i++) print "multiply s" i " bits=1 output=0..1GHz"
  print "port p0 rate=5MHz bits=1/1 tolerance=1ppm"
}' > tree
expect_prompt 'stopped after 5 shared settings'
