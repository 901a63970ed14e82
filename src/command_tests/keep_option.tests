// Ports that have to pass, with --keep. naming.tests has how their names are matched.
import server/scenarios { CommandResult, run_command }
import ./helpers { not_kept, refusal, rivals, with_tool }

test "a kept port passes, and the counts include the settings that it rules out" with scenarios {
  stdout = """
    part     register  effect   output (Hz)  exactly
    crystal                    12000000.000  12000000
    pll      5         x 5     60000000.000  60000000
    link     M=1 N=38  x 1/38   1578947.368  30000000/19
    camera   M=1 N=3   x 1/3   20000000.000  20000000
    modem    M=1 N=4   x 1/4   15000000.000  15000000
    sensor   M=1 N=50  x 1/50   1200000.000  1200000

    port     wanted         rate  exactly        error (ppm)  tolerance      used  verdict
    link     100000    98684.211  1875000/19   -13157.894737       1000  1315.79%  OUT OF TOLERANCE
    camera  1500000  1250000.000  1250000     -166666.666667      10000  1666.67%  OUT OF TOLERANCE
    modem    921600   937500.000  937500       +17252.604167      20000    86.27%  ok
    sensor    74880    75000.000  75000         +1602.564103         50  3205.13%  OUT OF TOLERANCE

    All ports pass together in 0 of 7 shared settings.
    3 ports are outside their tolerances.
    link passes in 4 of 7 shared settings, and its smallest error is 0.000000 ppm.
    camera passes in 4 of 7 shared settings, and its smallest error is 0.000000 ppm.
    sensor passes in 0 of 7 shared settings, and its smallest error is 1602.564103 ppm.

    """
  with_tool(() => {
    expect run_command("--keep modem", input: rivals) == CommandResult { exit_code: 1, stdout }
  })
}

test "kept ports that can't pass together are each named once, and exit with 3" with scenarios {
  with_tool(() => {
    expect run_command("--keep link --fit --keep modem", input: rivals)
      == refusal(3, not_kept("link, modem"))
    expect run_command("--keep modem --keep link --keep modem", input: rivals)
      == refusal(3, not_kept("link, modem"))
    expect run_command("--keep sensor", input: rivals) == refusal(3, not_kept("sensor"))
  })
}

test "if no setting is usable, the limits are blamed and not the kept port" with scenarios {
  input = """
    crystal 16MHz
    multiply pll bits=2 output=16MHz..48MHz
    port dmx rate=250000 oversample=16 bits=1/16 tolerance=2%
    port midi rate=31250 oversample=16 bits=1/16 tolerance=1% output=50MHz..60MHz
    """
  with_tool(() => {
    expect run_command("--keep dmx", input: input)
      == refusal(3, "no shared setting lets every port's output stay within its limits")
  })
}
