// Which plan is chosen, and how it's printed.
import random
import server/scenarios { CommandResult, run_command }
import ../samples
import ../writer
import ./helpers { expect_the_models_report, option_sets, small, strict_link, with_tool }

test "with any options, every printed word is the model's" (seed: u64) with scenarios {
  set_time_limit(120s)
  var rng = random.new(seed)
  with_tool(() => {
    for _ in 0..5 {
      for sample in samples.small_and_wide(rng.next()) {
        for (arguments, goal) in option_sets(sample, samples.kept_ports(sample, rng.next())) {
          printed = run_command(arguments, input: writer.describe(sample, rng.next()))
          expect_the_models_report(sample, goal, printed)
        }
      }
    }
  })
}

test "a flagged port still gets its plan, and the exit code is 1" with scenarios {
  with_tool(() => {
    outcome = run_command("", input: small.replace("0.2%", "1ppm"))
    expect outcome.exit_code == 1 and outcome.stdout.count("OUT OF TOLERANCE") == 1
    expect outcome.stdout.ends_with("\n1 port is outside its tolerance.\n")
  })
}

test "the smallest error in ppm wins, even if another setting would flag no port" with scenarios {
  stdout = """
    part     register  effect   output (Hz)  exactly
    crystal                    12000000.000  12000000
    pll      5         x 5     60000000.000  60000000
    console  M=1 N=33  x 1/33   1818181.818  20000000/11
    link     M=1 N=38  x 1/38   1578947.368  30000000/19
    radio    M=1 N=9   x 1/9    6666666.667  20000000/3

    port     wanted        rate  exactly       error (ppm)  tolerance  verdict
    console  115200  113636.364  1250000/11  -13573.232324      20000  ok
    link     100000   98684.211  1875000/19  -13157.894737       1000  OUT OF TOLERANCE
    radio    420000  416666.667  1250000/3    -7936.507937      25000  ok

    The worst error is 13573.232324 ppm, the smallest from 7 shared settings.
    1 port is outside its tolerance.

    """
  with_tool(() => {
    expect run_command("", input: strict_link) == CommandResult { exit_code: 1, stdout }
    expect run_command("", input: strict_link.replace("factors=2..12", "factors=8")).exit_code == 0
  })
}

test "an exact plan ends the search" with scenarios {
  with_tool(() => {
    outcome = run_command("", input: small.replace("9600", "12500").replace("110kHz", "3MHz"))
    expect outcome.exit_code == 0
    expect outcome.stdout.contains("so the search stopped after 2 shared settings.")
  })
}

test "of two settings with the same worst error, the one that flags no port wins" with scenarios {
  input = """
    crystal 4MHz
    multiply pll bits=2 output=8MHz..12MHz
    port fast rate=625000 oversample=16 bits=1/8 tolerance=25%
    port link rate=187500 oversample=16 bits=1/8 tolerance=1%
    """
  stdout = """
    part     register  effect   output (Hz)  exactly
    crystal                     4000000.000  4000000
    pll      3         x 3     12000000.000  12000000
    fast     M=1 N=1   x 1/1   12000000.000  12000000
    link     M=1 N=4   x 1/4    3000000.000  3000000

    port  wanted        rate  exactly     error (ppm)  tolerance  verdict
    fast  625000  750000.000  750000   +200000.000000     250000  ok
    link  187500  187500.000  187500         0.000000      10000  ok

    The worst error is 200000.000000 ppm, the smallest from 2 shared settings.
    Every port is within its tolerance.

    """
  with_tool(() => {
    expect run_command("-", input: input) == CommandResult { stdout }
  })
}

test "a tie gives a port the slower divider, and a rate the even decimal" with scenarios {
  input = """
    crystal 12MHz
    port tie rate=312500 oversample=16 bits=1/8 tolerance=20%
    port up rate=2929.7 oversample=16 bits=1/12 tolerance=1%
    port down rate=976.6 oversample=16 bits=1/12 tolerance=1%
    """
  stdout = """
    part     register   effect    output (Hz)  exactly
    crystal                      12000000.000  12000000
    tie      M=1 N=3    x 1/3     4000000.000  4000000
    up       M=1 N=256  x 1/256     46875.000  46875
    down     M=1 N=768  x 1/768     15625.000  15625

    port  wanted        rate  exactly      error (ppm)  tolerance  verdict
    tie   312500  250000.000  250000    -200000.000000     200000  ok
    up    2929.7    2929.688  46875/16       -4.266649      10000  ok
    down   976.6     976.562  15625/16      -38.398526      10000  ok

    The worst error is 200000.000000 ppm, the smallest from 1 shared setting.
    Every port is within its tolerance.

    """
  with_tool(() => {
    expect run_command("", input: input) == CommandResult { stdout }
  })
}

test "a port's limits come before its rate" with scenarios {
  input = """
    crystal 16MHz
    port dmx rate=250000 oversample=16 bits=1/16 tolerance=2% output=1MHz..3.2MHz
    """
  stdout = """
    part     register  effect   output (Hz)  exactly
    crystal                    16000000.000  16000000
    dmx      M=1 N=5   x 1/5    3200000.000  3200000

    port  wanted        rate  exactly     error (ppm)  tolerance  verdict
    dmx   250000  200000.000  200000   -200000.000000      20000  OUT OF TOLERANCE

    The worst error is 200000.000000 ppm, the smallest from 1 shared setting.
    1 port is outside its tolerance.

    """
  with_tool(() => {
    expect run_command("", input: input) == CommandResult { exit_code: 1, stdout }
  })
}
