#!/bin/sh
# Runs the built program, $PROGRAM, on trees with far more factors than their answers need.
set -eu

# Each run takes under a second. The limit leaves room for a slow or a busy machine.
expect_prompt() {
  for options in '' --fit '--keep p0'; do
    timeout 10 "$PROGRAM" $options tree > out 2>&1 || echo "exit code $?" >> out
    grep -q -- "$1" out || { echo "expected '$1' with '$options', but got: $(tail -n 4 out)"; exit 1; }
  done
}

# After the exact plan come billions of dead ends.
cat > tree <<'END'
crystal 25MHz
divide prediv bits=16 output=0..25MHz
multiply pll bits=32 output=0..1.6GHz
divide post bits=32 output=48MHz
port p0 rate=115200 oversample=16 bits=6/12 tolerance=50ppm
END
expect_prompt 'stopped after 1 shared setting'

# Each setting after it has twenty thousand ports to tune.
awk 'BEGIN {
  print "crystal 25MHz"
  print "divide pre bits=32 output=0..25MHz"
  for (i = 0; i < 20000; i++) print "port p" i " rate=" 100 + i " bits=16/25 tolerance=1ppm"
}' > tree
expect_prompt 'stopped after 1 shared setting'

# The first port rules out each setting before it, but those after it need every port tuned.
awk 'BEGIN {
  print "crystal 1Hz"
  print "multiply pll bits=32 output=0..1GHz"
  for (i = 0; i < 5000; i++) {
    rate = 2000000 - i
    print "port p" i " rate=" rate " bits=32/32 tolerance=1ppm output=" rate "Hz..1GHz"
  }
}' > tree
expect_prompt 'stopped after 2,000,000 shared settings'

# Each setting after it has twenty thousand stages to pass through.
awk 'BEGIN {
  print "crystal 25MHz"
  print "divide pre bits=32 output=0..25MHz"
  for (i = 0; i < 20000; i++) print "multiply s" i " bits=1 output=0..1GHz"
  print "port p0 rate=5MHz bits=1/1 tolerance=1ppm"
}' > tree
expect_prompt 'stopped after 5 shared settings'

# The divider can only use the top 0.2MHz of the PLL's range.
cat > tree <<'END'
crystal 25MHz
divide prediv bits=16 output=0..25MHz
multiply pll bits=20 output=400MHz..500MHz
divide post bits=4 output=249.9MHz..390MHz
port console rate=115201 oversample=16 bits=6/12 tolerance=50ppm
END
timeout 20 "$PROGRAM" tree > out
diff - out <<'END'
part     register     effect       output (Hz)  exactly
crystal                           25000000.000  25000000
prediv   10333        / 10333         2419.433  25000000/10333
pll      206642       x 206642   499956450.208  5166050000000/10333
post     2            / 2        249978225.104  2583025000000/10333
console  M=29 N=3933  x 29/3933    1843216.000  74907725000000/40639689

port     wanted        rate  exactly                 error (ppm)  tolerance  verdict
console  115201  115201.000  4681732812500/40639689    +0.000003         50  ok

The worst error is 0.000003 ppm, the smallest from 11,025,944 shared settings.
Every port is within its tolerance.
END
