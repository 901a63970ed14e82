# clockplan

Picks the multiplier and divider settings of a clock tree, so that several serial ports on one crystal each come close to their wanted rates. It walks every allowed setting of the shared chain, finds each port's best fractional divider by continued fractions, and prints the plan with the smallest worst error. All the arithmetic is exact.

    stet build
    tmp/main examples/bench.txt

With no file, or with `-`, it reads standard input. That example describes this tree:

    # One crystal and a PLL feed four serial ports at awkward speeds.
    crystal 25MHz

    divide   prediv  bits=5 output=1MHz..25MHz
    multiply pll     bits=9 factors=16..400 output=400MHz..1.6GHz
    divide   post    bits=4 offset=1 output=20MHz..200MHz

    port console  rate=115200 oversample=16 bits=6/12 tolerance=50ppm
    port bootrom  rate=74880  oversample=16 bits=6/12 tolerance=50ppm
    port midi     rate=31250  oversample=16 bits=6/12 tolerance=1%
    port sensor   rate=10417  oversample=8  bits=6/12 tolerance=100ppm

and prints:

    part     register     effect       output (Hz)  exactly
    crystal                           25000000.000  25000000
    prediv   17           / 17         1470588.235  25000000/17
    pll      347          x 347      510294117.647  8675000000/17
    post     4            / 5        102058823.529  1735000000/17
    console  M=27 N=1495  x 27/1495    1843202.833  9369000000/5083
    bootrom  M=27 N=2300  x 27/2300    1198081.841  468450000/391
    midi     M=17 N=3470  x 17/3470     500000.000  500000
    sensor   M=3 N=3674   x 3/3674       83336.002  2602500000/31229

    port     wanted        rate  exactly          error (ppm)  tolerance  verdict
    console  115200  115200.177  585562500/5083     +1.536987         50  ok
    bootrom   74880   74880.115  29278125/391       +1.536987         50  ok
    midi      31250   31250.000  31250               0.000000      10000  ok
    sensor    10417   10417.000  325312500/31229    +0.021518        100  ok

    The worst error is 1.536987 ppm, the smallest from 48,127 shared settings.
    Every port is within its tolerance.

The `exactly` columns are in lowest terms. The decimals beside them are rounded to the nearest, and errors are rounded away from zero, so a flagged port never looks as if it's within its tolerance.

| Exit code | Meaning |
|-|-|
| 0 | Every port is within its tolerance |
| 1 | The plan was printed, and some port is flagged |
| 2 | The command line or the description is wrong, or can't be read |
| 3 | No plan keeps every frequency within its limits |
| 4 | The output couldn't be written |

## Describing a tree
The `crystal` comes first, then any number of stages in the order that the clock passes through them, and then the ports, which all share the last stage's output. Each stage and port has a name of its own. `#` begins a comment.

A frequency is a decimal number with `Hz`, `kHz`, `MHz`, `GHz` or no unit. A range is `LOW..HIGH`, with both ends allowed, or a single value.

A `multiply` or `divide` stage has one register:

| Key | Meaning | If left out |
|-|-|-|
| `bits` | The register's width | Required |
| `output` | The range of frequencies that the stage may put out | Required |
| `offset` | The stage's factor is the register's value plus this | 0 |
| `factors` | The range of factors that it may use | All that the register can give, except 0 |

A `port` multiplies the shared clock by M/N, where 1 ≤ M ≤ N, and its rate is that output divided by `oversample`. With `bits=1/16`, it's a plain 16-bit divider.

| Key | Meaning | If left out |
|-|-|-|
| `rate` | The wanted bits per second, written like a frequency | Required |
| `tolerance` | The largest acceptable error, in `ppm` or `%` | Required |
| `bits` | The widths of M and N, as in `6/12` | Required |
| `oversample` | Cycles of the divider's output for each bit | 1 |
| `output` | The range of frequencies that the divider may put out | Any |

The arithmetic has a fixed width, so a description is refused if it goes past these bounds:
- Registers have 1 to 32 bits, and an offset is below 2^32.
- Frequencies, and a rate times its oversampling, go up to 50 GHz in steps of 0.001 Hz.
- The largest factors of the shared dividers multiply to at most 2^48.
- A tolerance goes up to 100% in steps of 0.000001 ppm.

## Speed
On four cores the example takes 6 ms, 65 million shared settings take 2.5 s, and a billion take 37 s. The search stops early only for a plan with no error at all, so if it takes too long, narrow a stage's `factors` or `output`.

## What's proved, and what's tested
Proved, for every tree:
- Fractions are compared exactly.
- A port's divider fits its registers and keeps its output within its limits. No other such divider has a smaller error from the same clock, and one is found whenever one exists.
- A port is flagged exactly when its exact error is above its tolerance, and the plan's frequencies and errors are the ones that its register values give.
- From a given input, the factors that a stage is allowed are exactly those in its range that keep its output within its limits.
- Within each batch of shared settings, none has a smaller worst error than the one that's kept, although most are dropped after trying one port.

Checked on every run: before anything is printed, the chosen factors are applied again from the crystal. It's proved that a plan only passes if every stage's value fits its register and every stage's output is within its limits.

Only tested:
- That the walk reaches every allowed setting, that the best of the batches' winners is chosen, and how ties are settled. These are compared with a slow model that tries every register value in big integers.
- Reading the description, printing the plan, and the exit codes.
- That nothing overflows within the bounds above. An overflow would stop the program, and not give a wrong answer.
