#!/bin/sh
# Runs the built program, $PROGRAM, on descriptions that are large in each way that one can be.
set -eu

expect_line() {
  grep -q -- "$1" out || { echo "expected '$1', but got: $(tail -n 12 out)"; exit 1; }
}

# Tens of millions of shared settings.
cat > tree <<'END'
crystal 25MHz
divide prediv bits=8 output=100kHz..25MHz
multiply pll bits=14 output=400MHz..1.6GHz
divide post bits=6 offset=1 output=20MHz..200MHz
port a rate=115201 oversample=16 bits=8/16 tolerance=50ppm
port b rate=74881.3 oversample=16 bits=8/16 tolerance=50ppm
port c rate=31253 oversample=16 bits=8/16 tolerance=1%
port d rate=10417.007 oversample=8 bits=8/16 tolerance=100ppm
END
"$PROGRAM" tree > out
expect_line 'The worst error is 0.004259 ppm, the smallest from 64,770,150 shared settings'
"$PROGRAM" --fit tree > out
expect_line 'All ports pass together in 64,417,990 of 64,770,150 shared settings'

# The highest frequencies, the largest divisor and the widest registers, all at once.
cat > tree <<'END'
crystal 49999999999.999
divide a bits=32 offset=1 factors=4294967290..4294967296 output=0..50GHz
multiply b bits=32 offset=1 factors=4294967280..4294967296 output=0..50GHz
divide c bits=16 offset=1 factors=65530..65536 output=0..50GHz
multiply d bits=16 offset=1 factors=65520..65536 output=0..50GHz
port x rate=31415926535.897 tolerance=1ppm bits=32/32
port y rate=2718281828.459 oversample=7 tolerance=1ppm bits=32/32
END
"$PROGRAM" tree > out
# These answers were worked out separately, with Python's fractions.
expect_line 'the smallest from 9,604 shared settings'
expect_line '^x  *M=2266472389 N=3606817519 '
expect_line '^y  *M=1501279816 N=3944507029 '
sed '/^port y/s/1ppm/0.000002ppm/' tree | "$PROGRAM" --keep y > out
expect_line 'All ports pass together in 9,604 of 9,604 shared settings'
expect_line '^x  *M=2390039677 N=3803401946 '
expect_line '^y  *M=1306480204 N=3432632405 '
sed '/^port/s|$| offset=1/1|' tree | "$PROGRAM" > out
expect_line '^x  *M=2266472388 N=3606817518  *x 2266472389/3606817519 '
expect_line '^y  *M=1501279815 N=3944507028  *x 1501279816/3944507029 '

# The largest clock numerator, times the largest M that's in lowest terms. The wanted rate is
# 50GHz times (2^32 - 1)/2^32, rounded up to 0.001Hz.
"$PROGRAM" > out <<'END'
crystal 50GHz
divide a bits=32 offset=1 factors=4294967296 output=0..50GHz
multiply b bits=32 offset=1 factors=4294967296 output=0..50GHz
divide c bits=16 offset=1 factors=65536 output=0..50GHz
multiply d bits=16 offset=1 factors=65536 output=0..50GHz
port x rate=49999999988.359 tolerance=1ppm bits=32/32 offset=1/1
END
expect_line '^x  *M=4294967294 N=4294967295  *x 4294967295/4294967296 '

# Dividers with 2^48 settings between them, of which the multiplier can use few.
"$PROGRAM" > out <<'END'
crystal 25MHz
divide a bits=24 output=0..25MHz
divide b bits=24 output=0..25MHz
multiply pll bits=9 factors=16..400 output=400MHz..1.6GHz
port x rate=115201 oversample=16 bits=6/12 tolerance=50ppm
END
# This count was worked out separately, in Python.
expect_line 'the smallest from 12,599 shared settings'

# Only each 78,125th factor of the divider leads to a setting, so most batches find none.
"$PROGRAM" > out <<'END'
crystal 25MHz
divide prediv bits=26 output=0..25MHz
multiply pll bits=32 output=14.74592MHz
port x rate=115201 oversample=16 bits=6/12 tolerance=50ppm
END
expect_line 'the smallest from 858 shared settings'

# A hundred thousand stages, and as many ports.
awk 'BEGIN {
  print "crystal 25MHz"
  for (i = 0; i < 100000; i++) print "multiply s" i " bits=1 output=0..1GHz"
  print "multiply pll bits=6 output=0..2GHz"
  for (i = 0; i < 100000; i++) print "port p" i " rate=" 100000 + i " bits=16/24 tolerance=1ppm"
}' > tree
"$PROGRAM" tree > out
expect_line 'the smallest from 63 shared settings'
[ "$(grep -c ' ok$' out)" = 100000 ]

# Ten thousand of those ports are kept.
"$PROGRAM" $(awk 'BEGIN { for (i = 0; i < 10000; i++) print "--keep=p" i }') tree > out
expect_line 'All ports pass together in [0-9]* of 63 shared settings'
[ "$(grep -c '%  ok$' out)" = 100000 ]

# As many stages, of which one can't stay within its limits.
code=0
awk 'BEGIN {
  print "crystal 25MHz"
  for (i = 0; i < 100000; i++) print "multiply s" i " bits=1 output=0.." (i == 70001 ? "1MHz" : "1GHz")
  print "port p rate=9600 bits=16/24 tolerance=1ppm"
}' | "$PROGRAM" 2> out || code=$?
[ "$code" = 3 ]
expect_line 'no setting keeps s70001 within its limits'
