// The command's input, output and help. Its other tests are in command_tests/, by topic.
import server/scenarios { CommandResult, run_command, start_command }
import ./command_tests/helpers { small, with_tool }

test "it prints the plan for a file, or for standard input" with scenarios {
  stdout = """
    part     register  effect  output (Hz)  exactly
    crystal                    1000000.000  1000000
    pll      2         x 2     2000000.000  2000000
    console  M=1 N=13  x 1/13   153846.154  2000000/13
    keypad   M=3 N=55  x 3/55   109090.909  1200000/11

    port     wanted        rate  exactly      error (ppm)  tolerance  verdict
    console    9600    9615.385  125000/13   +1602.564103       2000  ok
    keypad   110000  109090.909  1200000/11  -8264.462810      10000  ok

    The worst error is 8264.462810 ppm, the smallest from 5 shared settings.
    Every port is within its tolerance.

    """
  with_tool(() => {
    expect run_command("tree") == CommandResult { stdout }
    expect run_command("", input: small) == CommandResult { stdout }
    expect run_command("-", input: small) == CommandResult { stdout }
  })
}

test "--help shows the format, and an unknown option exits with 2" with scenarios {
  with_tool(() => {
    expect run_command("--help").stdout.contains("crystal 25MHz")
    expect run_command("--help").stdout.contains(each("--fit  ", "--keep NAME"))
    expect run_command("--fast").exit_code == 2
  })
}

test "output that's lost exits with 4" with scenarios {
  with_tool(() => {
    process = start_command(each("tree", "--help"))
    process.close_output()
    expect process.wait_for_exit(1m) == 4
  })
}
