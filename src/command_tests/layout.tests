// Ways of writing a description that are accepted: its units, comments and line endings.
import server/scenarios { CommandResult, run_command }
import ./helpers { before_modem, with_tool }

test "a range that can only mean one thing needs no unit on each end" with scenarios {
  input = """
    crystal 25MHz
    divide pre bits=2 output=0.0..25MHz
    multiply pll bits=6 factors=16..32 output=400Hz..800MHz
    divide post bits=3 offset=1 output=20MHz..200000000
    port midi rate=31250 oversample=16 bits=1/16 tolerance=1% output=0..1MHz
    port teletype rate=50 oversample=16 bits=1/16 tolerance=1% output=400..1600Hz
    """
  stdout = """
    part      register     effect       output (Hz)  exactly
    crystal                            25000000.000  25000000
    pre       1            / 1         25000000.000  25000000
    pll       16           x 16       400000000.000  400000000
    post      7            / 8         50000000.000  50000000
    midi      M=1 N=100    x 1/100       500000.000  500000
    teletype  M=1 N=62500  x 1/62500        800.000  800

    port      wanted       rate  exactly  error (ppm)  tolerance  verdict
    midi       31250  31250.000  31250       0.000000      10000  ok
    teletype      50     50.000  50          0.000000      10000  ok

    Every rate is exact, so the search stopped after 7 shared settings.
    Every port is within its tolerance.

    """
  with_tool(() => {
    expect run_command("", input: input) == CommandResult { stdout }
  })
}

const modem_flagged = """
  part     register  effect   output (Hz)  exactly
  crystal                    16000000.000  16000000
  dmx      M=1 N=4   x 1/4    4000000.000  4000000
  modem    M=1 N=1   x 1/1   16000000.000  16000000

  port   wanted         rate  exactly    error (ppm)  tolerance  verdict
  dmx    250000   250000.000  250000        0.000000      20000  ok
  modem  921600  1000000.000  1000000  +85069.444445      20000  OUT OF TOLERANCE

  The worst error is 85069.444445 ppm, the smallest from 1 shared setting.
  1 port is outside its tolerance.

  """

test "a CR by itself ends a comment, so the next port is planned and flagged" with scenarios {
  input = before_modem("# the fast one\r")
  with_tool(() => {
    expect run_command("", input: input) == CommandResult { exit_code: 1, stdout: modem_flagged }
  })
}

test "a form feed outside a comment is a space, and a comment needn't be ASCII" with scenarios {
  input = before_modem("\u{c}\n# the fast one, about 1.1\u{a0}µs a bit\n")
  with_tool(() => {
    expect run_command("", input: input) == CommandResult { exit_code: 1, stdout: modem_flagged }
  })
}

test "a file's lines may all end in a CR" with scenarios {
  lines = [
    "# bench",
    "crystal 14.7456MHz",
    "",
    "port console rate=115200 oversample=16 bits=1/16 tolerance=2% # 8N1",
    "port gps rate=9600 oversample=16 bits=1/16 tolerance=2%",
  ]
  stdout = """
    part     register  effect   output (Hz)  exactly
    crystal                    14745600.000  14745600
    console  M=1 N=8   x 1/8    1843200.000  1843200
    gps      M=1 N=96  x 1/96    153600.000  153600

    port     wanted        rate  exactly  error (ppm)  tolerance  verdict
    console  115200  115200.000  115200      0.000000      20000  ok
    gps        9600    9600.000  9600        0.000000      20000  ok

    Every rate is exact, so the search stopped after 1 shared setting.
    Every port is within its tolerance.

    """
  with_tool(() => {
    scenarios.write_file("bench.txt", lines.join("\r"))
    expect run_command("bench.txt") == CommandResult { stdout }
  })
}
