// Trees with billions of factors that the search mustn't try. test/prompt.sh times the built tool.
import server/scenarios { CommandResult, run_command }
import ../samples
import ../writer
import ./helpers { expect_the_models_report, option_sets, refusal, small, with_tool }

// A search that tried each of the 2^32 factors would run out of time.
test "factors that a later stage's limits rule out cost no time" (seed: u64) with scenarios {
  twins = samples.twins(seed)
  with_tool(() => {
    expect_the_models_report(
      twins.tight,
      :smallest_error,
      run_command("", input: writer.describe(twins.loose, seed)),
    )
  })
}

test "a wide divider isn't walked past the values that the next stage can use" with scenarios {
  wide = small.replace("multiply", "divide prediv bits=32 output=0..1MHz\nmultiply")
  with_tool(() => {
    expect run_command("", input: wide) == run_command("", input: wide.replace("bits=32", "bits=2"))
    expect run_command("", input: wide.replace("2MHz..6MHz", "8MHz..9MHz"))
      == refusal(3, "no setting keeps pll within its limits")
  })
}

// A search that tried each setting of the first two stages would run out of time.
test "two ranges that miss each other are refused at once" with scenarios {
  input = """
    crystal 25MHz
    divide prediv bits=18 output=0..25MHz
    multiply pll bits=24 output=400MHz..500MHz
    divide post bits=4 output=260MHz..390MHz
    divide ahb bits=4 output=0..200MHz
    divide apb bits=4 output=0..100MHz
    port console rate=115200 oversample=16 bits=6/12 tolerance=50ppm
    """
  with_tool(() => {
    expect run_command("", input: input) == refusal(3, "no setting keeps post within its limits")
  })
}

// The last stage needs the PLL's output times between 37.1 and 37.6.
test "ranges that miss are refused at once, with wide stages between them" with scenarios {
  input = """
    crystal 25MHz
    divide prediv bits=18 output=0..25MHz
    multiply pll bits=20 output=173MHz..174.73MHz
    multiply a bits=16 output=0..50GHz
    multiply b bits=8 output=0..3210919806
    multiply c bits=30 output=6488436927..6494925363
    port console rate=115200 oversample=16 bits=6/12 tolerance=50ppm
    """
  with_tool(() => {
    expect run_command("", input: input) == refusal(3, "no setting keeps c within its limits")
  })
}

test "factors that come after an exact plan cost no time" (seed: u64) with scenarios {
  set_time_limit(120s)
  twins = samples.exact_twins(seed)
  (arguments, goal) = option_sets(twins.tight, [0])[Int(seed % 3)]
  with_tool(() => {
    printed = run_command(arguments, input: writer.describe(twins.loose, seed))
    expect_the_models_report(twins.tight, goal, printed)
    expect printed.stdout.contains("Every rate is exact")
  })
}

// A search that went on through the later factors would run out of time.
test "an exact first setting is printed, with billions of dead ends after it" with scenarios {
  input = """
    crystal 25MHz
    divide prediv bits=16 output=0..25MHz
    multiply pll bits=20 output=0..1.6GHz
    divide post bits=16 output=48MHz
    port console rate=115200 oversample=16 bits=6/12 tolerance=50ppm
    """
  stdout = """
    part     register    effect       output (Hz)  exactly
    crystal                          25000000.000  25000000
    prediv   1           / 1         25000000.000  25000000
    pll      48          x 48      1200000000.000  1200000000
    post     25          / 25        48000000.000  48000000
    console  M=24 N=625  x 24/625     1843200.000  1843200

    port     wanted        rate  exactly  error (ppm)  tolerance  verdict
    console  115200  115200.000  115200      0.000000         50  ok

    Every rate is exact, so the search stopped after 1 shared setting.
    Every port is within its tolerance.

    """
  with_tool(() => {
    expect run_command("", input: input) == CommandResult { stdout }
  })
}

test "--fit and --keep print an exact plan that has dead ends before and after it" with scenarios {
  input = """
    crystal 25MHz
    divide prediv bits=32 output=0..25MHz
    multiply pll bits=32 output=14.7456MHz
    port console rate=115200 oversample=16 bits=6/12 tolerance=50ppm
    """
  stdout = """
    part     register  effect    output (Hz)  exactly
    crystal                     25000000.000  25000000
    prediv   15625     / 15625      1600.000  1600
    pll      9216      x 9216   14745600.000  14745600
    console  M=1 N=8   x 1/8     1843200.000  1843200

    port     wanted        rate  exactly  error (ppm)  tolerance   used  verdict
    console  115200  115200.000  115200      0.000000         50  0.00%  ok

    Every rate is exact, so the search stopped after 1 shared setting.
    Every port is within its tolerance.

    """
  with_tool(() => {
    expect run_command(each("--fit", "--keep console"), input: input) == CommandResult { stdout }
  })
}
