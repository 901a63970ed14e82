// Registers that hold less than the number that they stand for.
import server/scenarios { CommandResult, run_command }
import ./helpers { with_tool }

test "a port's offset is subtracted from its register, and not from its effect" with scenarios {
  input = """
    crystal 16MHz
    port console rate=9600 oversample=16 bits=1/12 offset=0/1 tolerance=2%
    """
  stdout = """
    part     register   effect    output (Hz)  exactly
    crystal                      16000000.000  16000000
    console  M=1 N=103  x 1/104    153846.154  2000000/13

    port     wanted      rate  exactly     error (ppm)  tolerance  verdict
    console    9600  9615.385  125000/13  +1602.564103      20000  ok

    The worst error is 1602.564103 ppm, the smallest from 1 shared setting.
    Every port is within its tolerance.

    """
  with_tool(() => {
    expect run_command("", input: input) == CommandResult { stdout }
  })
}

test "a stage and its ports can all have offsets" with scenarios {
  input = """
    crystal 24MHz
    multiply pll bits=6 factors=20..30 output=400MHz..800MHz
    divide post bits=3 offset=1 output=60MHz..80MHz
    port console rate=115200 oversample=16 bits=6/12 offset=1/1 tolerance=50ppm
    port sensor  rate=10417  oversample=8  bits=6/14 offset=1/1 tolerance=50ppm
    """
  stdout = """
    part     register    effect      output (Hz)  exactly
    crystal                         24000000.000  24000000
    pll      23          x 23      552000000.000  552000000
    post     6           / 7        78857142.857  552000000/7
    console  M=22 N=983  x 23/984    1843205.575  529000000/287
    sensor   M=3 N=3784  x 4/3785      83336.479  441600000/5299

    port     wanted        rate  exactly        error (ppm)  tolerance  verdict
    console  115200  115200.348  33062500/287     +3.024584         50  ok
    sensor    10417   10417.060  55200000/5299    +5.742787         50  ok

    The worst error is 5.742787 ppm, the smallest from 12 shared settings.
    Every port is within its tolerance.

    """
  with_tool(() => {
    scenarios.write_file("board.txt", input)
    expect run_command("board.txt") == CommandResult { stdout }
  })
}

test "each port has its own offsets, and 0/0 is the same as none" with scenarios {
  input = """
    crystal 25MHz
    port none  rate=115200 oversample=16 bits=6/12 tolerance=0.1%
    port zero  rate=115200 oversample=16 bits=6/12 tolerance=0.1% offset=0/0
    port upper rate=115200 oversample=16 bits=6/12 tolerance=0.1% offset=1/0
    port lower offset=0/1 rate=115200 oversample=16 bits=6/12 tolerance=0.1%
    port both  rate=115200 oversample=16 offset=1/1 bits=6/12 tolerance=0.1%
    """
  stdout = """
    part     register    effect     output (Hz)  exactly
    crystal                        25000000.000  25000000
    none     M=55 N=746  x 55/746   1843163.539  687500000/373
    zero     M=55 N=746  x 55/746   1843163.539  687500000/373
    upper    M=54 N=746  x 55/746   1843163.539  687500000/373
    lower    M=55 N=745  x 55/746   1843163.539  687500000/373
    both     M=54 N=745  x 55/746   1843163.539  687500000/373

    port   wanted        rate  exactly       error (ppm)  tolerance  verdict
    none   115200  115197.721  42968750/373   -19.781427       1000  ok
    zero   115200  115197.721  42968750/373   -19.781427       1000  ok
    upper  115200  115197.721  42968750/373   -19.781427       1000  ok
    lower  115200  115197.721  42968750/373   -19.781427       1000  ok
    both   115200  115197.721  42968750/373   -19.781427       1000  ok

    The worst error is 19.781427 ppm, the smallest from 1 shared setting.
    Every port is within its tolerance.

    """
  with_tool(() => {
    expect run_command("", input: input) == CommandResult { stdout }
  })
}

test "a register with an offset may hold zero" with scenarios {
  input = """
    crystal 1.8432MHz
    port top  rate=115200 oversample=16 bits=4/8 offset=1/1 tolerance=0ppm
    port fast rate=230400 oversample=16 bits=1/8 offset=0/1 tolerance=2%
    """
  stdout = """
    part     register  effect  output (Hz)  exactly
    crystal                    1843200.000  1843200
    top      M=0 N=0   x 1/1   1843200.000  1843200
    fast     M=1 N=0   x 1/1   1843200.000  1843200

    port  wanted        rate  exactly     error (ppm)  tolerance  verdict
    top   115200  115200.000  115200         0.000000          0  ok
    fast  230400  115200.000  115200   -500000.000000      20000  OUT OF TOLERANCE

    The worst error is 500000.000000 ppm, the smallest from 1 shared setting.
    1 port is outside its tolerance.

    """
  with_tool(() => {
    expect run_command("", input: input) == CommandResult { exit_code: 1, stdout }
  })
}

test "offsets work the same with --keep" with scenarios {
  input = """
    crystal 12MHz
    multiply pll bits=4 offset=2 factors=2..12 output=16MHz..100MHz
    port link   rate=100000 oversample=16 bits=1/16 offset=0/1 tolerance=0.1%
    port modem  rate=921600 oversample=16 bits=1/16 offset=0/1 tolerance=2%
    port sensor rate=74880  oversample=16 bits=1/16 tolerance=1%
    """
  stdout = """
    part     register  effect   output (Hz)  exactly
    crystal                    12000000.000  12000000
    pll      3         x 5     60000000.000  60000000
    link     M=1 N=37  x 1/38   1578947.368  30000000/19
    modem    M=1 N=3   x 1/4   15000000.000  15000000
    sensor   M=1 N=50  x 1/50   1200000.000  1200000

    port    wanted        rate  exactly       error (ppm)  tolerance      used  verdict
    link    100000   98684.211  1875000/19  -13157.894737       1000  1315.79%  OUT OF TOLERANCE
    modem   921600  937500.000  937500      +17252.604167      20000    86.27%  ok
    sensor   74880   75000.000  75000        +1602.564103      10000    16.03%  ok

    All ports pass together in 0 of 7 shared settings.
    1 port is outside its tolerance.
    link passes in 4 of 7 shared settings, and its smallest error is 0.000000 ppm.

    """
  with_tool(() => {
    expect run_command("--keep modem", input: input) == CommandResult { exit_code: 1, stdout }
  })
}

test "a full register with an offset gives the closest divider, even at 32 bits" with scenarios {
  input = """
    crystal 4294967296
    port plain rate=1048576 bits=1/12 tolerance=0ppm
    port lower rate=1048576 bits=1/12 offset=0/1 tolerance=0ppm
    port upper rate=3435973836.8 bits=2/3 offset=1/0 tolerance=0ppm
    port widest rate=1 bits=32/32 offset=1/1 tolerance=0ppm
    """
  with_tool(() => {
    printed = run_command(each("", "--fit", "--keep widest"), input: input).stdout
    expect printed.lines()[2..6].map(line => line.words().list()[..5].join(" ")) == [
      "plain M=1 N=4095 x 1/4095",
      "lower M=1 N=4095 x 1/4096",
      "upper M=3 N=5 x 4/5",
      "widest M=0 N=4294967295 x 1/4294967296",
    ]
    expect printed.count("OUT OF TOLERANCE") == 1
  })
}

test "the one more divider that an offset gives can make a port pass" with scenarios {
  input = """
    crystal 19.6608MHz
    port plain rate=300 oversample=16 bits=1/12 tolerance=100ppm
    port less rate=300 oversample=16 bits=1/12 offset=0/1 tolerance=100ppm
    """
  stdout = """
    part     register    effect     output (Hz)  exactly
    crystal                        19660800.000  19660800
    plain    M=1 N=4095  x 1/4095      4801.172  1310720/273
    less     M=1 N=4095  x 1/4096      4800.000  4800

    port   wanted     rate  exactly    error (ppm)  tolerance  verdict
    plain     300  300.073  81920/273  +244.200245        100  OUT OF TOLERANCE
    less      300  300.000  300           0.000000        100  ok

    The worst error is 244.200245 ppm, the smallest from 1 shared setting.
    1 port is outside its tolerance.

    """
  with_tool(() => {
    expect run_command("", input: input) == CommandResult { exit_code: 1, stdout }
  })
}
