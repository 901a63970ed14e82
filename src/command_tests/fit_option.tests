// Planning for tolerances, with --fit.
import server/scenarios { CommandResult, run_command }
import ./helpers { rivals, strict_link, with_tool }

test "--fit passes the strict port that the smallest error flags" with scenarios {
  stdout = """
    part     register  effect   output (Hz)  exactly
    crystal                    12000000.000  12000000
    pll      4         x 4     48000000.000  48000000
    console  M=1 N=26  x 1/26   1846153.846  24000000/13
    link     M=1 N=30  x 1/30   1600000.000  1600000
    radio    M=1 N=7   x 1/7    6857142.857  48000000/7

    port     wanted        rate  exactly       error (ppm)  tolerance    used  verdict
    console  115200  115384.615  1500000/13   +1602.564103      20000   8.02%  ok
    link     100000  100000.000  100000           0.000000       1000   0.00%  ok
    radio    420000  428571.429  3000000/7   +20408.163266      25000  81.64%  ok

    All ports pass together in 2 of 7 shared settings.
    Every port is within its tolerance.

    """
  with_tool(() => {
    expect run_command("--fit", input: strict_link) == CommandResult { stdout }
  })
}

test "--fit reads a file, and its counts have commas" with scenarios {
  input = """
    crystal 16MHz
    divide pre bits=3 output=1MHz..26MHz
    multiply pll bits=8 factors=16..200 output=200MHz..800MHz
    divide post bits=4 offset=1 output=20MHz..100MHz
    port midi rate=31250 oversample=16 bits=1/16 tolerance=1%
    port bootrom rate=74880 oversample=16 bits=1/16 tolerance=2%
    port dmx rate=250000 oversample=16 bits=1/16 tolerance=0.1%
    port lin rate=10417 oversample=16 bits=1/16 tolerance=0.5%
    """
  stdout = """
    part     register   effect     output (Hz)  exactly
    crystal                       16000000.000  16000000
    pre      1          / 1       16000000.000  16000000
    pll      18         x 18     288000000.000  288000000
    post     2          / 3       96000000.000  96000000
    midi     M=1 N=192  x 1/192     500000.000  500000
    bootrom  M=1 N=80   x 1/80     1200000.000  1200000
    dmx      M=1 N=24   x 1/24     4000000.000  4000000
    lin      M=1 N=576  x 1/576     166666.667  500000/3

    port     wanted        rate  exactly   error (ppm)  tolerance   used  verdict
    midi      31250   31250.000  31250        0.000000      10000  0.00%  ok
    bootrom   74880   75000.000  75000    +1602.564103      20000  8.02%  ok
    dmx      250000  250000.000  250000       0.000000       1000  0.00%  ok
    lin       10417   10416.667  31250/3    -31.998977       5000  0.64%  ok

    All ports pass together in 735 of 8,385 shared settings.
    Every port is within its tolerance.

    """
  with_tool(() => {
    scenarios.write_file("bench.txt", input)
    expect run_command("--fit bench.txt") == CommandResult { stdout }
  })
}

test "--fit says whether each flagged port could ever pass" with scenarios {
  stdout = """
    part     register  effect   output (Hz)  exactly
    crystal                    12000000.000  12000000
    pll      6         x 6     72000000.000  72000000
    link     M=1 N=45  x 1/45   1600000.000  1600000
    camera   M=1 N=3   x 1/3   24000000.000  24000000
    modem    M=1 N=5   x 1/5   14400000.000  14400000
    sensor   M=1 N=60  x 1/60   1200000.000  1200000

    port     wanted         rate  exactly    error (ppm)  tolerance      used  verdict
    link     100000   100000.000  100000        0.000000       1000     0.00%  ok
    camera  1500000  1500000.000  1500000       0.000000      10000     0.00%  ok
    modem    921600   900000.000  900000   -23437.500000      20000   117.19%  OUT OF TOLERANCE
    sensor    74880    75000.000  75000     +1602.564103         50  3205.13%  OUT OF TOLERANCE

    All ports pass together in 0 of 7 shared settings.
    2 ports are outside their tolerances.
    modem passes in 1 of 7 shared settings, and its smallest error is 17252.604167 ppm.
    sensor passes in 0 of 7 shared settings, and its smallest error is 1602.564103 ppm.

    """
  with_tool(() => {
    expect run_command("--fit", input: rivals) == CommandResult { exit_code: 1, stdout }
  })
}

test "a share can be infinite, and a setting that isn't usable only adds to the total"
    with scenarios {
  input = """
    crystal 10
    multiply pll bits=3 output=10..70
    port a rate=5 bits=1/2 tolerance=0ppm
    port b rate=16 bits=1/2 tolerance=25% output=14..60
    """
  stdout = """
    part     register  effect  output (Hz)  exactly
    crystal                         10.000  10
    pll      2         x 2          20.000  20
    a        M=1 N=3   x 1/3         6.667  20/3
    b        M=1 N=1   x 1/1        20.000  20

    port  wanted    rate  exactly     error (ppm)  tolerance     used  verdict
    a          5   6.667  20/3     +333333.333334          0      inf  OUT OF TOLERANCE
    b         16  20.000  20       +250000.000000     250000  100.00%  ok

    All ports pass together in 0 of 7 shared settings.
    1 port is outside its tolerance.
    a passes in 0 of 7 shared settings, and its smallest error is 333333.333334 ppm.

    """
  with_tool(() => {
    expect run_command("--fit", input: input) == CommandResult { exit_code: 1, stdout }
  })
}

test "--fit stops when every rate is exact, even with no tolerance" with scenarios {
  input = """
    crystal 12MHz
    multiply pll bits=4 factors=3..12 output=16MHz..100MHz
    port link rate=100000 oversample=16 bits=1/16 tolerance=0ppm
    port dmx rate=250000 oversample=16 bits=1/16 tolerance=2%
    """
  stdout = """
    part     register  effect   output (Hz)  exactly
    crystal                    12000000.000  12000000
    pll      4         x 4     48000000.000  48000000
    link     M=1 N=30  x 1/30   1600000.000  1600000
    dmx      M=1 N=12  x 1/12   4000000.000  4000000

    port  wanted        rate  exactly  error (ppm)  tolerance   used  verdict
    link  100000  100000.000  100000      0.000000          0  0.00%  ok
    dmx   250000  250000.000  250000      0.000000      20000  0.00%  ok

    Every rate is exact, so the search stopped after 2 shared settings.
    Every port is within its tolerance.

    """
  with_tool(() => {
    expect run_command("--fit", input: input) == CommandResult { stdout }
  })
}

test "the last digit of a tolerance decides both the flag and whether used is over 100%"
    with scenarios {
  input = """
    crystal 16MHz
    port inside rate=9600 oversample=16 bits=1/12 tolerance=1602.564103ppm
    port outside rate=9600 oversample=16 bits=1/12 tolerance=1602.564102ppm
    """
  stdout = """
    part     register   effect    output (Hz)  exactly
    crystal                      16000000.000  16000000
    inside   M=1 N=104  x 1/104    153846.154  2000000/13
    outside  M=1 N=104  x 1/104    153846.154  2000000/13

    port     wanted      rate  exactly     error (ppm)    tolerance     used  verdict
    inside     9600  9615.385  125000/13  +1602.564103  1602.564103  100.00%  ok
    outside    9600  9615.385  125000/13  +1602.564103  1602.564102  100.01%  OUT OF TOLERANCE

    All ports pass together in 0 of 1 shared setting.
    1 port is outside its tolerance.
    outside passes in 0 of 1 shared setting, and its smallest error is 1602.564103 ppm.

    """
  with_tool(() => {
    expect run_command("--fit", input: input) == CommandResult { exit_code: 1, stdout }
  })
}
