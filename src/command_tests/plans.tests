// Which plan is chosen, and how it's printed.
import random
import server/scenarios { CommandResult, run_command }
import ../samples
import ../writer
import ./helpers { expect_the_models_report, option_sets, small, strict_link, with_tool }

test "with any options, every printed word is the model's" (seed: u64) with scenarios {
  set_time_limit(120s)
  var rng = random.new(seed)
  with_tool(() => {
    for _ in 0..5 {
      for sample in samples.small_and_wide(rng.next()) {
        for (arguments, goal) in option_sets(sample, samples.kept_ports(sample, rng.next())) {
          printed = run_command(arguments, input: writer.describe(sample, rng.next()))
          expect_the_models_report(sample, goal, printed)
        }
      }
    }
  })
}

test "a flagged port still gets its plan, and the exit code is 1" with scenarios {
  with_tool(() => {
    outcome = run_command("", input: small.replace("0.2%", "1ppm"))
    expect outcome.exit_code == 1 and outcome.stdout.count("OUT OF TOLERANCE") == 1
    expect outcome.stdout.ends_with("\n1 port is outside its tolerance.\n")
  })
}

test "the smallest error in ppm wins, even if another setting would flag no port" with scenarios {
  stdout = """
    part     register  effect   output (Hz)  exactly
    crystal                    12000000.000  12000000
    pll      5         x 5     60000000.000  60000000
    console  M=1 N=33  x 1/33   1818181.818  20000000/11
    link     M=1 N=38  x 1/38   1578947.368  30000000/19
    radio    M=1 N=9   x 1/9    6666666.667  20000000/3

    port     wanted        rate  exactly       error (ppm)  tolerance  verdict
    console  115200  113636.364  1250000/11  -13573.232324      20000  ok
    link     100000   98684.211  1875000/19  -13157.894737       1000  OUT OF TOLERANCE
    radio    420000  416666.667  1250000/3    -7936.507937      25000  ok

    The worst error is 13573.232324 ppm, the smallest from 7 shared settings.
    1 port is outside its tolerance.

    """
  with_tool(() => {
    expect run_command("", input: strict_link) == CommandResult { exit_code: 1, stdout }
    expect run_command("", input: strict_link.replace("factors=2..12", "factors=8")).exit_code == 0
  })
}

test "an exact plan ends the search" with scenarios {
  with_tool(() => {
    outcome = run_command("", input: small.replace("9600", "12500").replace("110kHz", "3MHz"))
    expect outcome.exit_code == 0
    expect outcome.stdout.contains("so the search stopped after 2 shared settings.")
  })
}
