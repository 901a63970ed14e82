// These tests run the real main on a simulated machine.
import random
import server/scenarios { CommandResult, run_command, start_command }
import ./description { offsets_advice }
import ./model
import ./model_report
import ./samples
import ./writer

const small = """
  crystal 1MHz
  multiply pll bits=3 output=2MHz..6MHz
  port console rate=9600 oversample=16 bits=2/6 tolerance=0.2%
  port keypad rate=110kHz bits=2/6 tolerance=1%
  """

fn with_tool(scene: fn()) {
  scenarios.run(main, autostart: false, files: [("tree", small)], scene)
}

fn refusal(exit_code: u8, message: Str) -> CommandResult {
  CommandResult { exit_code: Int(exit_code), stderr: "clockplan: {message}\n" }
}

test "it prints the plan for a file, or for standard input" with scenarios {
  stdout = """
    part     register  effect  output (Hz)  exactly
    crystal                    1000000.000  1000000
    pll      2         x 2     2000000.000  2000000
    console  M=1 N=13  x 1/13   153846.154  2000000/13
    keypad   M=3 N=55  x 3/55   109090.909  1200000/11

    port     wanted        rate  exactly      error (ppm)  tolerance  verdict
    console    9600    9615.385  125000/13   +1602.564103       2000  ok
    keypad   110000  109090.909  1200000/11  -8264.462810      10000  ok

    The worst error is 8264.462810 ppm, the smallest from 5 shared settings.
    Every port is within its tolerance.

    """
  with_tool(() => {
    expect run_command("tree") == CommandResult { stdout }
    expect run_command("", input: small) == CommandResult { stdout }
    expect run_command("-", input: small) == CommandResult { stdout }
  })
}

fn expect_the_models_report(sample: Tree, goal: Goal, printed: CommandResult) {
  best = model.best_outcome(sample, goal) else {
    expect printed == refusal(3, why_no_plan(sample, goal))
    return
  }

  lines = printed.stdout.lines().map(line => line.words().list().join(" "))
  expect lines == model_report.lines(sample, goal, best)
  expect printed.exit_code == if best.flags.has(true) { 1 } else { 0 }
  expect printed.stderr == ""
}

fn not_kept(names: Str) -> Text {
  "no shared setting has every kept port within its tolerance: {names}"
}

fn why_no_plan(sample: Tree, goal: Goal) -> Text {
  if goal is :fit(kept) and not model.usable_outcomes(sample).is_empty() {
    return not_kept(kept.keys().sorted().map(at => copy sample.ports[at].name).join(", "))
  }

  for at, part in sample.stages {
    if model.settings(sample, at + 1).is_empty() {
      return "no setting keeps {part.name} within its limits"
    }
  }

  "no shared setting lets every port's output stay within its limits"
}

// Lists the arguments for no option, for --fit and for --keep, each with the goal that it means.
fn option_sets(sample: Tree, kept: [Size]) -> List<(Text, Goal)> {
  keep = kept.map(at => "--keep {sample.ports[at].name}").join(" ")
  [("", :smallest_error), ("--fit", :fit(Set())), (keep, :fit(Set.of(kept)))]
}

test "with any options, every printed word is the model's" (seed: u64) with scenarios {
  set_time_limit(120s)
  var rng = random.new(seed)
  with_tool(() => {
    for _ in 0..5 {
      for sample in samples.small_and_wide(rng.next()) {
        for (arguments, goal) in option_sets(sample, samples.kept_ports(sample, rng.next())) {
          printed = run_command(arguments, input: writer.describe(sample, rng.next()))
          expect_the_models_report(sample, goal, printed)
        }
      }
    }
  })
}

// A search that tried each of the 2^32 factors would run out of time.
test "factors that a later stage's limits rule out cost no time" (seed: u64) with scenarios {
  twins = samples.twins(seed)
  with_tool(() => {
    expect_the_models_report(
      twins.tight,
      :smallest_error,
      run_command("", input: writer.describe(twins.loose, seed)),
    )
  })
}

test "factors that come after an exact plan cost no time" (seed: u64) with scenarios {
  set_time_limit(120s)
  twins = samples.exact_twins(seed)
  (arguments, goal) = option_sets(twins.tight, [0])[Int(seed % 3)]
  with_tool(() => {
    printed = run_command(arguments, input: writer.describe(twins.loose, seed))
    expect_the_models_report(twins.tight, goal, printed)
    expect printed.stdout.contains("Every rate is exact")
  })
}

test "a flagged port still gets its plan, and the exit code is 1" with scenarios {
  with_tool(() => {
    outcome = run_command("", input: small.replace("0.2%", "1ppm"))
    expect outcome.exit_code == 1 and outcome.stdout.count("OUT OF TOLERANCE") == 1
    expect outcome.stdout.ends_with("\n1 port is outside its tolerance.\n")
  })
}

const strict_link = """
  crystal 12MHz
  multiply pll bits=4 factors=2..12 output=16MHz..100MHz
  port console rate=115200 oversample=16 bits=1/16 tolerance=2%
  port link rate=100000 oversample=16 bits=1/16 tolerance=0.1%
  port radio rate=420000 oversample=16 bits=1/16 tolerance=2.5%
  """

test "the smallest error in ppm wins, even if another setting would flag no port" with scenarios {
  stdout = """
    part     register  effect   output (Hz)  exactly
    crystal                    12000000.000  12000000
    pll      5         x 5     60000000.000  60000000
    console  M=1 N=33  x 1/33   1818181.818  20000000/11
    link     M=1 N=38  x 1/38   1578947.368  30000000/19
    radio    M=1 N=9   x 1/9    6666666.667  20000000/3

    port     wanted        rate  exactly       error (ppm)  tolerance  verdict
    console  115200  113636.364  1250000/11  -13573.232324      20000  ok
    link     100000   98684.211  1875000/19  -13157.894737       1000  OUT OF TOLERANCE
    radio    420000  416666.667  1250000/3    -7936.507937      25000  ok

    The worst error is 13573.232324 ppm, the smallest from 7 shared settings.
    1 port is outside its tolerance.

    """
  with_tool(() => {
    expect run_command("", input: strict_link) == CommandResult { exit_code: 1, stdout }
    expect run_command("", input: strict_link.replace("factors=2..12", "factors=8")).exit_code == 0
  })
}

test "an exact plan ends the search" with scenarios {
  with_tool(() => {
    outcome = run_command("", input: small.replace("9600", "12500").replace("110kHz", "3MHz"))
    expect outcome.exit_code == 0
    expect outcome.stdout.contains("so the search stopped after 2 shared settings.")
  })
}

// A search that went on through the later factors would run out of time.
test "an exact first setting is printed, with billions of dead ends after it" with scenarios {
  input = """
    crystal 25MHz
    divide prediv bits=16 output=0..25MHz
    multiply pll bits=20 output=0..1.6GHz
    divide post bits=16 output=48MHz
    port console rate=115200 oversample=16 bits=6/12 tolerance=50ppm
    """
  stdout = """
    part     register    effect       output (Hz)  exactly
    crystal                          25000000.000  25000000
    prediv   1           / 1         25000000.000  25000000
    pll      48          x 48      1200000000.000  1200000000
    post     25          / 25        48000000.000  48000000
    console  M=24 N=625  x 24/625     1843200.000  1843200

    port     wanted        rate  exactly  error (ppm)  tolerance  verdict
    console  115200  115200.000  115200      0.000000         50  ok

    Every rate is exact, so the search stopped after 1 shared setting.
    Every port is within its tolerance.

    """
  with_tool(() => {
    expect run_command("", input: input) == CommandResult { stdout }
  })
}

test "--fit and --keep print an exact plan that has dead ends before and after it" with scenarios {
  input = """
    crystal 25MHz
    divide prediv bits=32 output=0..25MHz
    multiply pll bits=32 output=14.7456MHz
    port console rate=115200 oversample=16 bits=6/12 tolerance=50ppm
    """
  stdout = """
    part     register  effect    output (Hz)  exactly
    crystal                     25000000.000  25000000
    prediv   15625     / 15625      1600.000  1600
    pll      9216      x 9216   14745600.000  14745600
    console  M=1 N=8   x 1/8     1843200.000  1843200

    port     wanted        rate  exactly  error (ppm)  tolerance   used  verdict
    console  115200  115200.000  115200      0.000000         50  0.00%  ok

    Every rate is exact, so the search stopped after 1 shared setting.
    Every port is within its tolerance.

    """
  with_tool(() => {
    expect run_command(each("--fit", "--keep console"), input: input) == CommandResult { stdout }
  })
}

test "input that can't be used exits with 2" with scenarios {
  with_tool(() => {
    expect run_command("x") == refusal(2, "\"x\": no such file or folder")
    expect run_command("", input: "") == refusal(2, "there's no crystal")
    expect run_command("", input: small.replace("bits=3", "bits=x"))
      == refusal(2, "line 2: bits=x: expected a width from 1 to 32")
    scenarios.write_file("binary", [u8(0xff)])
    expect run_command("binary") == refusal(2, "the description isn't UTF-8")
  })
}

test "a range whose unit is only on its high end is refused" with scenarios {
  pll = """
    crystal 25MHz
    multiply pll bits=6 output=RANGE
    divide post bits=3 offset=1 output=20MHz..200MHz
    port midi rate=31250 oversample=16 bits=1/16 tolerance=1%
    """
  console = """
    crystal 16MHz
    port console rate=9600 oversample=16 bits=1/16 tolerance=2% output=RANGE
    """
  (template, range) = each((pll, "400..800MHz"), (pll, "0.4..1.6GHz"), (console, "200..900kHz"))
  with_tool(() => {
    expect run_command("", input: template.replace("RANGE", range))
      == refusal(2, "line 2: output={range}: the low end needs its own unit, as in 1MHz..25MHz")
  })
}

test "a range that can only mean one thing needs no unit on each end" with scenarios {
  input = """
    crystal 25MHz
    divide pre bits=2 output=0.0..25MHz
    multiply pll bits=6 factors=16..32 output=400Hz..800MHz
    divide post bits=3 offset=1 output=20MHz..200000000
    port midi rate=31250 oversample=16 bits=1/16 tolerance=1% output=0..1MHz
    port teletype rate=50 oversample=16 bits=1/16 tolerance=1% output=400..1600Hz
    """
  stdout = """
    part      register     effect       output (Hz)  exactly
    crystal                            25000000.000  25000000
    pre       1            / 1         25000000.000  25000000
    pll       16           x 16       400000000.000  400000000
    post      7            / 8         50000000.000  50000000
    midi      M=1 N=100    x 1/100       500000.000  500000
    teletype  M=1 N=62500  x 1/62500        800.000  800

    port      wanted       rate  exactly  error (ppm)  tolerance  verdict
    midi       31250  31250.000  31250       0.000000      10000  ok
    teletype      50     50.000  50          0.000000      10000  ok

    Every rate is exact, so the search stopped after 7 shared settings.
    Every port is within its tolerance.

    """
  with_tool(() => {
    expect run_command("", input: input) == CommandResult { stdout }
  })
}

const dmx_and_modem = """
  crystal 16MHz
  port dmx rate=250000 oversample=16 bits=1/16 tolerance=2%
  port modem rate=921600 oversample=16 bits=1/16 tolerance=2%

  """

// Puts the text at the start of line 3.
fn before_modem(text: Str) -> Text { dmx_and_modem.replace("port modem", "{text}port modem") }

const modem_flagged = """
  part     register  effect   output (Hz)  exactly
  crystal                    16000000.000  16000000
  dmx      M=1 N=4   x 1/4    4000000.000  4000000
  modem    M=1 N=1   x 1/1   16000000.000  16000000

  port   wanted         rate  exactly    error (ppm)  tolerance  verdict
  dmx    250000   250000.000  250000        0.000000      20000  ok
  modem  921600  1000000.000  1000000  +85069.444445      20000  OUT OF TOLERANCE

  The worst error is 85069.444445 ppm, the smallest from 1 shared setting.
  1 port is outside its tolerance.

  """

test "a CR by itself ends a comment, so the next port is planned and flagged" with scenarios {
  input = before_modem("# the fast one\r")
  with_tool(() => {
    expect run_command("", input: input) == CommandResult { exit_code: 1, stdout: modem_flagged }
  })
}

test "a comment that an editor may show as two lines is refused" with scenarios {
  input = before_modem("# the fast one\u{2028}")
  with_tool(() => {
    expect run_command("", input: input) == refusal(
      2,
      "line 3: the comment holds U+2028, which looks like a line ending but isn't one",
    )
  })
}

test "a form feed outside a comment is a space, and a comment needn't be ASCII" with scenarios {
  input = before_modem("\u{c}\n# the fast one, about 1.1\u{a0}µs a bit\n")
  with_tool(() => {
    expect run_command("", input: input) == CommandResult { exit_code: 1, stdout: modem_flagged }
  })
}

test "a file's lines may all end in a CR" with scenarios {
  lines = [
    "# bench",
    "crystal 14.7456MHz",
    "",
    "port console rate=115200 oversample=16 bits=1/16 tolerance=2% # 8N1",
    "port gps rate=9600 oversample=16 bits=1/16 tolerance=2%",
  ]
  stdout = """
    part     register  effect   output (Hz)  exactly
    crystal                    14745600.000  14745600
    console  M=1 N=8   x 1/8    1843200.000  1843200
    gps      M=1 N=96  x 1/96    153600.000  153600

    port     wanted        rate  exactly  error (ppm)  tolerance  verdict
    console  115200  115200.000  115200      0.000000      20000  ok
    gps        9600    9600.000  9600        0.000000      20000  ok

    Every rate is exact, so the search stopped after 1 shared setting.
    Every port is within its tolerance.

    """
  with_tool(() => {
    scenarios.write_file("bench.txt", lines.join("\r"))
    expect run_command("bench.txt") == CommandResult { stdout }
  })
}

test "a mistake's line number counts CR LF once, and CR CR LF twice" with scenarios {
  with_tool(() => {
    expect run_command("", input: "# bench\r\ncrystal 16MHz\r\r\n# ports\rwire console\n")
      == refusal(2, "line 5: expected crystal, multiply, divide or port, but found wire")
  })
}

test "a name that would print like another row's is refused" with scenarios {
  with_tool(() => {
    name = each("crystal", "console\u{200e}", "console\u{200b}")
    expect run_command("", input: small.replace("keypad", name)).exit_code == 2
  })
}

test "the blank braille cell is invisible in a name, and to --keep" with scenarios {
  input = dmx_and_modem.replace("modem", "dmx\u{2800}")
  with_tool(() => {
    expect run_command("", input: input)
      == refusal(2, "line 3: the name dmx\u{2800} is already in use")
    expect run_command("", input: input.replace("dmx\u{2800}", "\u{2800}"))
      == refusal(2, "line 3: expected a name after the first word")
    expect run_command("--keep key\u{2800}pad tree") == run_command("--keep keypad tree")
  })
}

const plain_pieces = ["a", "A", "é", "crystal"]

// An accent that's typed apart, invisible characters, and those that are printed as U+FFFD.
const odd_pieces = ["e\u{301}", "\u{200b}", "\u{200e}", "\u{1}", "\u{202e}", "\u{fffd}"]

fn draw_name(edit rng: random.Rng, pieces: [Str]) -> Text {
  List.filled_by(rng.between(1, 2), _ => pieces[rng.below(pieces.size)]).join("")
}

// Whether the reader sees a name on each row of the first table, and never the same one twice.
fn has_distinct_rows(stdout: Str) -> Bool {
  rows = stdout.cut_text("\n\n").0.lines()
  names = rows[1..].map(row => row.cut(' ').0.replace("\u{200b}", "").replace("e\u{301}", "é"))
  not names.has("") and Set.of(names).size == names.size
}

test "each row has a name of its own, and plain ones that differ are accepted" (seed: u64)
    with scenarios {
  var rng = random.new(seed)
  with_tool(() => {
    for _ in 0..20 {
      is_plain = rng.below(3) == 0
      pieces = if is_plain { copy plain_pieces[..] } else { plain_pieces[..] + odd_pieces[..] }
      names = List.filled_by(3, _ => draw_name(edit rng, pieces))
      input =
        small.replace("pll", names[0]).replace("console", names[1]).replace("keypad", names[2])
      printed = run_command("", input: input)
      if is_plain {
        expect (printed.exit_code == 0) == (Set.of(names + ["crystal"]).size == 4)
      }

      expect printed.exit_code == 2
        or (printed.exit_code == 0 and has_distinct_rows(printed.stdout))
    }
  })
}

test "--help shows the format, and an unknown option exits with 2" with scenarios {
  with_tool(() => {
    expect run_command("--help").stdout.contains("crystal 25MHz")
    expect run_command("--help").stdout.contains(each("--fit  ", "--keep NAME"))
    expect run_command("--fast").exit_code == 2
  })
}

test "limits that no setting meets exit with 3" with scenarios {
  with_tool(() => {
    expect run_command("", input: small.replace("2MHz..6MHz", "8MHz..9MHz"))
      == refusal(3, "no setting keeps pll within its limits")
    expect run_command("", input: "{small} output=0..1kHz")
      == refusal(3, "no shared setting lets every port's output stay within its limits")
  })
}

test "a wide divider isn't walked past the values that the next stage can use" with scenarios {
  wide = small.replace("multiply", "divide prediv bits=32 output=0..1MHz\nmultiply")
  with_tool(() => {
    expect run_command("", input: wide) == run_command("", input: wide.replace("bits=32", "bits=2"))
    expect run_command("", input: wide.replace("2MHz..6MHz", "8MHz..9MHz"))
      == refusal(3, "no setting keeps pll within its limits")
  })
}

// A search that tried each setting of the first two stages would run out of time.
test "two ranges that miss each other are refused at once" with scenarios {
  input = """
    crystal 25MHz
    divide prediv bits=18 output=0..25MHz
    multiply pll bits=24 output=400MHz..500MHz
    divide post bits=4 output=260MHz..390MHz
    divide ahb bits=4 output=0..200MHz
    divide apb bits=4 output=0..100MHz
    port console rate=115200 oversample=16 bits=6/12 tolerance=50ppm
    """
  with_tool(() => {
    expect run_command("", input: input) == refusal(3, "no setting keeps post within its limits")
  })
}

// The last stage needs the PLL's output times between 37.1 and 37.6.
test "ranges that miss are refused at once, with wide stages between them" with scenarios {
  input = """
    crystal 25MHz
    divide prediv bits=18 output=0..25MHz
    multiply pll bits=20 output=173MHz..174.73MHz
    multiply a bits=16 output=0..50GHz
    multiply b bits=8 output=0..3210919806
    multiply c bits=30 output=6488436927..6494925363
    port console rate=115200 oversample=16 bits=6/12 tolerance=50ppm
    """
  with_tool(() => {
    expect run_command("", input: input) == refusal(3, "no setting keeps c within its limits")
  })
}

test "output that's lost exits with 4" with scenarios {
  with_tool(() => {
    process = start_command(each("tree", "--help"))
    process.close_output()
    expect process.wait_for_exit(1m) == 4
  })
}

test "--fit passes the strict port that the smallest error flags" with scenarios {
  stdout = """
    part     register  effect   output (Hz)  exactly
    crystal                    12000000.000  12000000
    pll      4         x 4     48000000.000  48000000
    console  M=1 N=26  x 1/26   1846153.846  24000000/13
    link     M=1 N=30  x 1/30   1600000.000  1600000
    radio    M=1 N=7   x 1/7    6857142.857  48000000/7

    port     wanted        rate  exactly       error (ppm)  tolerance    used  verdict
    console  115200  115384.615  1500000/13   +1602.564103      20000   8.02%  ok
    link     100000  100000.000  100000           0.000000       1000   0.00%  ok
    radio    420000  428571.429  3000000/7   +20408.163266      25000  81.64%  ok

    All ports pass together in 2 of 7 shared settings.
    Every port is within its tolerance.

    """
  with_tool(() => {
    expect run_command("--fit", input: strict_link) == CommandResult { stdout }
  })
}

test "--fit reads a file, and its counts have commas" with scenarios {
  input = """
    crystal 16MHz
    divide pre bits=3 output=1MHz..26MHz
    multiply pll bits=8 factors=16..200 output=200MHz..800MHz
    divide post bits=4 offset=1 output=20MHz..100MHz
    port midi rate=31250 oversample=16 bits=1/16 tolerance=1%
    port bootrom rate=74880 oversample=16 bits=1/16 tolerance=2%
    port dmx rate=250000 oversample=16 bits=1/16 tolerance=0.1%
    port lin rate=10417 oversample=16 bits=1/16 tolerance=0.5%
    """
  stdout = """
    part     register   effect     output (Hz)  exactly
    crystal                       16000000.000  16000000
    pre      1          / 1       16000000.000  16000000
    pll      18         x 18     288000000.000  288000000
    post     2          / 3       96000000.000  96000000
    midi     M=1 N=192  x 1/192     500000.000  500000
    bootrom  M=1 N=80   x 1/80     1200000.000  1200000
    dmx      M=1 N=24   x 1/24     4000000.000  4000000
    lin      M=1 N=576  x 1/576     166666.667  500000/3

    port     wanted        rate  exactly   error (ppm)  tolerance   used  verdict
    midi      31250   31250.000  31250        0.000000      10000  0.00%  ok
    bootrom   74880   75000.000  75000    +1602.564103      20000  8.02%  ok
    dmx      250000  250000.000  250000       0.000000       1000  0.00%  ok
    lin       10417   10416.667  31250/3    -31.998977       5000  0.64%  ok

    All ports pass together in 735 of 8,385 shared settings.
    Every port is within its tolerance.

    """
  with_tool(() => {
    scenarios.write_file("bench.txt", input)
    expect run_command("--fit bench.txt") == CommandResult { stdout }
  })
}

const rivals = """
  crystal 12MHz
  multiply pll bits=4 factors=2..12 output=16MHz..100MHz
  port link rate=100000 oversample=16 bits=1/16 tolerance=0.1%
  port camera rate=1500000 oversample=16 bits=1/16 tolerance=1%
  port modem rate=921600 oversample=16 bits=1/16 tolerance=2%
  port sensor rate=74880 oversample=16 bits=1/16 tolerance=50ppm
  """

test "--fit says whether each flagged port could ever pass" with scenarios {
  stdout = """
    part     register  effect   output (Hz)  exactly
    crystal                    12000000.000  12000000
    pll      6         x 6     72000000.000  72000000
    link     M=1 N=45  x 1/45   1600000.000  1600000
    camera   M=1 N=3   x 1/3   24000000.000  24000000
    modem    M=1 N=5   x 1/5   14400000.000  14400000
    sensor   M=1 N=60  x 1/60   1200000.000  1200000

    port     wanted         rate  exactly    error (ppm)  tolerance      used  verdict
    link     100000   100000.000  100000        0.000000       1000     0.00%  ok
    camera  1500000  1500000.000  1500000       0.000000      10000     0.00%  ok
    modem    921600   900000.000  900000   -23437.500000      20000   117.19%  OUT OF TOLERANCE
    sensor    74880    75000.000  75000     +1602.564103         50  3205.13%  OUT OF TOLERANCE

    All ports pass together in 0 of 7 shared settings.
    2 ports are outside their tolerances.
    modem passes in 1 of 7 shared settings, and its smallest error is 17252.604167 ppm.
    sensor passes in 0 of 7 shared settings, and its smallest error is 1602.564103 ppm.

    """
  with_tool(() => {
    expect run_command("--fit", input: rivals) == CommandResult { exit_code: 1, stdout }
  })
}

test "a share can be infinite, and a setting that isn't usable only adds to the total"
    with scenarios {
  input = """
    crystal 10
    multiply pll bits=3 output=10..70
    port a rate=5 bits=1/2 tolerance=0ppm
    port b rate=16 bits=1/2 tolerance=25% output=14..60
    """
  stdout = """
    part     register  effect  output (Hz)  exactly
    crystal                         10.000  10
    pll      2         x 2          20.000  20
    a        M=1 N=3   x 1/3         6.667  20/3
    b        M=1 N=1   x 1/1        20.000  20

    port  wanted    rate  exactly     error (ppm)  tolerance     used  verdict
    a          5   6.667  20/3     +333333.333334          0      inf  OUT OF TOLERANCE
    b         16  20.000  20       +250000.000000     250000  100.00%  ok

    All ports pass together in 0 of 7 shared settings.
    1 port is outside its tolerance.
    a passes in 0 of 7 shared settings, and its smallest error is 333333.333334 ppm.

    """
  with_tool(() => {
    expect run_command("--fit", input: input) == CommandResult { exit_code: 1, stdout }
  })
}

test "--fit stops when every rate is exact, even with no tolerance" with scenarios {
  input = """
    crystal 12MHz
    multiply pll bits=4 factors=3..12 output=16MHz..100MHz
    port link rate=100000 oversample=16 bits=1/16 tolerance=0ppm
    port dmx rate=250000 oversample=16 bits=1/16 tolerance=2%
    """
  stdout = """
    part     register  effect   output (Hz)  exactly
    crystal                    12000000.000  12000000
    pll      4         x 4     48000000.000  48000000
    link     M=1 N=30  x 1/30   1600000.000  1600000
    dmx      M=1 N=12  x 1/12   4000000.000  4000000

    port  wanted        rate  exactly  error (ppm)  tolerance   used  verdict
    link  100000  100000.000  100000      0.000000          0  0.00%  ok
    dmx   250000  250000.000  250000      0.000000      20000  0.00%  ok

    Every rate is exact, so the search stopped after 2 shared settings.
    Every port is within its tolerance.

    """
  with_tool(() => {
    expect run_command("--fit", input: input) == CommandResult { stdout }
  })
}

test "a closing line prints a name as the tables do, and one setting as one" with scenarios {
  input = "crystal 10\nport a\u{1b}\u{200e}b rate=20 bits=1/1 tolerance=1%"
  with_tool(() => {
    lines = run_command("--fit", input: input).stdout.lines()
    expect lines[5].starts_with("a\u{fffd}b ")
    expect lines[7..].join("\n") == """
      All ports pass together in 0 of 1 shared setting.
      1 port is outside its tolerance.
      a\u{fffd}b passes in 0 of 1 shared setting, and its smallest error is 500000.000000 ppm.
      """
  })
}

test "a kept port passes, and the counts include the settings that it rules out" with scenarios {
  stdout = """
    part     register  effect   output (Hz)  exactly
    crystal                    12000000.000  12000000
    pll      5         x 5     60000000.000  60000000
    link     M=1 N=38  x 1/38   1578947.368  30000000/19
    camera   M=1 N=3   x 1/3   20000000.000  20000000
    modem    M=1 N=4   x 1/4   15000000.000  15000000
    sensor   M=1 N=50  x 1/50   1200000.000  1200000

    port     wanted         rate  exactly        error (ppm)  tolerance      used  verdict
    link     100000    98684.211  1875000/19   -13157.894737       1000  1315.79%  OUT OF TOLERANCE
    camera  1500000  1250000.000  1250000     -166666.666667      10000  1666.67%  OUT OF TOLERANCE
    modem    921600   937500.000  937500       +17252.604167      20000    86.27%  ok
    sensor    74880    75000.000  75000         +1602.564103         50  3205.13%  OUT OF TOLERANCE

    All ports pass together in 0 of 7 shared settings.
    3 ports are outside their tolerances.
    link passes in 4 of 7 shared settings, and its smallest error is 0.000000 ppm.
    camera passes in 4 of 7 shared settings, and its smallest error is 0.000000 ppm.
    sensor passes in 0 of 7 shared settings, and its smallest error is 1602.564103 ppm.

    """
  with_tool(() => {
    expect run_command("--keep modem", input: rivals) == CommandResult { exit_code: 1, stdout }
  })
}

test "kept ports that can't pass together are each named once, and exit with 3" with scenarios {
  with_tool(() => {
    expect run_command("--keep link --fit --keep modem", input: rivals)
      == refusal(3, not_kept("link, modem"))
    expect run_command("--keep modem --keep link --keep modem", input: rivals)
      == refusal(3, not_kept("link, modem"))
    expect run_command("--keep sensor", input: rivals) == refusal(3, not_kept("sensor"))
  })
}

test "a name that isn't a port's is quoted, and exits with 2" with scenarios {
  name = each("pll", "crystal", "Modem", "modem ", "", "--fit")
  with_tool(() => {
    expect run_command("--keep link --keep '{name}' --keep other", input: rivals)
      == refusal(2, "--keep: no port is named \"{name}\"")
  })
}

test "an unknown name comes after the description's mistakes, and before any search"
    with scenarios {
  blocked = small.replace("2MHz..6MHz", "8MHz..9MHz")
  with_tool(() => {
    expect run_command("--keep x", input: "") == refusal(2, "there's no crystal")
    expect run_command("--keep x", input: blocked) == refusal(2, "--keep: no port is named \"x\"")
    expect run_command("--keep keypad", input: blocked) == run_command("", input: blocked)
  })
}

test "a kept name matches as names do within a description" with scenarios {
  (described, typed) = each(
    ("modém", "mode\u{301}m"),
    ("mode\u{301}m", "modém"),
    ("mo\u{200b}dem", "modem\u{1}"),
    ("-m", "-m"),
  )
  input = rivals.replace("modem", described)
  with_tool(() => {
    printed = run_command("--keep {typed}", input: input)
    expect printed.exit_code == 1 and printed.stdout.contains(" 86.27%  ok\n")
  })
}

test "a port's offset is subtracted from its register, and not from its effect" with scenarios {
  input = """
    crystal 16MHz
    port console rate=9600 oversample=16 bits=1/12 offset=0/1 tolerance=2%
    """
  stdout = """
    part     register   effect    output (Hz)  exactly
    crystal                      16000000.000  16000000
    console  M=1 N=103  x 1/104    153846.154  2000000/13

    port     wanted      rate  exactly     error (ppm)  tolerance  verdict
    console    9600  9615.385  125000/13  +1602.564103      20000  ok

    The worst error is 1602.564103 ppm, the smallest from 1 shared setting.
    Every port is within its tolerance.

    """
  with_tool(() => {
    expect run_command("", input: input) == CommandResult { stdout }
  })
}

test "a stage and its ports can all have offsets" with scenarios {
  input = """
    crystal 24MHz
    multiply pll bits=6 factors=20..30 output=400MHz..800MHz
    divide post bits=3 offset=1 output=60MHz..80MHz
    port console rate=115200 oversample=16 bits=6/12 offset=1/1 tolerance=50ppm
    port sensor  rate=10417  oversample=8  bits=6/14 offset=1/1 tolerance=50ppm
    """
  stdout = """
    part     register    effect      output (Hz)  exactly
    crystal                         24000000.000  24000000
    pll      23          x 23      552000000.000  552000000
    post     6           / 7        78857142.857  552000000/7
    console  M=22 N=983  x 23/984    1843205.575  529000000/287
    sensor   M=3 N=3784  x 4/3785      83336.479  441600000/5299

    port     wanted        rate  exactly        error (ppm)  tolerance  verdict
    console  115200  115200.348  33062500/287     +3.024584         50  ok
    sensor    10417   10417.060  55200000/5299    +5.742787         50  ok

    The worst error is 5.742787 ppm, the smallest from 12 shared settings.
    Every port is within its tolerance.

    """
  with_tool(() => {
    scenarios.write_file("board.txt", input)
    expect run_command("board.txt") == CommandResult { stdout }
  })
}

test "each port has its own offsets, and 0/0 is the same as none" with scenarios {
  input = """
    crystal 25MHz
    port none  rate=115200 oversample=16 bits=6/12 tolerance=0.1%
    port zero  rate=115200 oversample=16 bits=6/12 tolerance=0.1% offset=0/0
    port upper rate=115200 oversample=16 bits=6/12 tolerance=0.1% offset=1/0
    port lower offset=0/1 rate=115200 oversample=16 bits=6/12 tolerance=0.1%
    port both  rate=115200 oversample=16 offset=1/1 bits=6/12 tolerance=0.1%
    """
  stdout = """
    part     register    effect     output (Hz)  exactly
    crystal                        25000000.000  25000000
    none     M=55 N=746  x 55/746   1843163.539  687500000/373
    zero     M=55 N=746  x 55/746   1843163.539  687500000/373
    upper    M=54 N=746  x 55/746   1843163.539  687500000/373
    lower    M=55 N=745  x 55/746   1843163.539  687500000/373
    both     M=54 N=745  x 55/746   1843163.539  687500000/373

    port   wanted        rate  exactly       error (ppm)  tolerance  verdict
    none   115200  115197.721  42968750/373   -19.781427       1000  ok
    zero   115200  115197.721  42968750/373   -19.781427       1000  ok
    upper  115200  115197.721  42968750/373   -19.781427       1000  ok
    lower  115200  115197.721  42968750/373   -19.781427       1000  ok
    both   115200  115197.721  42968750/373   -19.781427       1000  ok

    The worst error is 19.781427 ppm, the smallest from 1 shared setting.
    Every port is within its tolerance.

    """
  with_tool(() => {
    expect run_command("", input: input) == CommandResult { stdout }
  })
}

test "a register with an offset may hold zero" with scenarios {
  input = """
    crystal 1.8432MHz
    port top  rate=115200 oversample=16 bits=4/8 offset=1/1 tolerance=0ppm
    port fast rate=230400 oversample=16 bits=1/8 offset=0/1 tolerance=2%
    """
  stdout = """
    part     register  effect  output (Hz)  exactly
    crystal                    1843200.000  1843200
    top      M=0 N=0   x 1/1   1843200.000  1843200
    fast     M=1 N=0   x 1/1   1843200.000  1843200

    port  wanted        rate  exactly     error (ppm)  tolerance  verdict
    top   115200  115200.000  115200         0.000000          0  ok
    fast  230400  115200.000  115200   -500000.000000      20000  OUT OF TOLERANCE

    The worst error is 500000.000000 ppm, the smallest from 1 shared setting.
    1 port is outside its tolerance.

    """
  with_tool(() => {
    expect run_command("", input: input) == CommandResult { exit_code: 1, stdout }
  })
}

test "offsets work the same with --keep" with scenarios {
  input = """
    crystal 12MHz
    multiply pll bits=4 offset=2 factors=2..12 output=16MHz..100MHz
    port link   rate=100000 oversample=16 bits=1/16 offset=0/1 tolerance=0.1%
    port modem  rate=921600 oversample=16 bits=1/16 offset=0/1 tolerance=2%
    port sensor rate=74880  oversample=16 bits=1/16 tolerance=1%
    """
  stdout = """
    part     register  effect   output (Hz)  exactly
    crystal                    12000000.000  12000000
    pll      3         x 5     60000000.000  60000000
    link     M=1 N=37  x 1/38   1578947.368  30000000/19
    modem    M=1 N=3   x 1/4   15000000.000  15000000
    sensor   M=1 N=50  x 1/50   1200000.000  1200000

    port    wanted        rate  exactly       error (ppm)  tolerance      used  verdict
    link    100000   98684.211  1875000/19  -13157.894737       1000  1315.79%  OUT OF TOLERANCE
    modem   921600  937500.000  937500      +17252.604167      20000    86.27%  ok
    sensor   74880   75000.000  75000        +1602.564103      10000    16.03%  ok

    All ports pass together in 0 of 7 shared settings.
    1 port is outside its tolerance.
    link passes in 4 of 7 shared settings, and its smallest error is 0.000000 ppm.

    """
  with_tool(() => {
    expect run_command("--keep modem", input: input) == CommandResult { exit_code: 1, stdout }
  })
}

test "a port's offset in any other form exits with 2" with scenarios {
  single = "crystal 16MHz\nport console rate=9600 oversample=16 bits=1/12 offset=1 tolerance=2%\n"
  too_large = """
    crystal 16MHz
    port a rate=9600 bits=1/12 offset=0/1 tolerance=2%
    port b rate=9600 bits=1/12 offset=0/2 tolerance=2%
    """
  with_tool(() => {
    expect run_command("", input: single) == refusal(2, "line 2: offset=1: {offsets_advice}")
    expect run_command("", input: too_large) == refusal(2, "line 3: offset=0/2: {offsets_advice}")
  })
}

test "a space inside a port's offset gets the offset's message" with scenarios {
  (text, front) = each((" 0/1", ""), ("0 /1", "0"), ("0 1", "0"))
  input = "crystal 16MHz\nport console rate=9600 oversample=16 bits=1/12 offset={text} tolerance=2%"
  with_tool(() => {
    expect run_command("", input: input) == refusal(2, "line 2: offset={front}: {offsets_advice}")
  })
}

test "a full register with an offset gives the closest divider, even at 32 bits" with scenarios {
  input = """
    crystal 4294967296
    port plain rate=1048576 bits=1/12 tolerance=0ppm
    port lower rate=1048576 bits=1/12 offset=0/1 tolerance=0ppm
    port upper rate=3435973836.8 bits=2/3 offset=1/0 tolerance=0ppm
    port widest rate=1 bits=32/32 offset=1/1 tolerance=0ppm
    """
  with_tool(() => {
    printed = run_command(each("", "--fit", "--keep widest"), input: input).stdout
    expect printed.lines()[2..6].map(line => line.words().list()[..5].join(" ")) == [
      "plain M=1 N=4095 x 1/4095",
      "lower M=1 N=4095 x 1/4096",
      "upper M=3 N=5 x 4/5",
      "widest M=0 N=4294967295 x 1/4294967296",
    ]
    expect printed.count("OUT OF TOLERANCE") == 1
  })
}
