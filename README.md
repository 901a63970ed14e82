# clockplan

clockplan is a command that picks the multiplier and divider settings of a clock tree, so that several serial ports on one crystal each come close to their wanted rates.

You describe the crystal, the chain of multipliers and dividers that the ports share, and each port's own divider and wanted rate. A *shared setting* is one value for each register of that chain. clockplan examines the allowed ones, finds each port's best divider by continued fractions, and prints the plan with the smallest worst error. All the arithmetic is exact.

## Planning a tree
Build the command, and give it a description:

    stet build
    tmp/main examples/bench.txt

With no file, or with `-`, it reads standard input. That example describes this tree:

    # One crystal and a PLL feed four serial ports at awkward speeds.
    crystal 25MHz

    divide   prediv  bits=5 output=1MHz..25MHz
    multiply pll     bits=9 factors=16..400 output=400MHz..1.6GHz
    divide   post    bits=4 offset=1 output=20MHz..200MHz

    port console  rate=115200 oversample=16 bits=6/12 tolerance=50ppm
    port bootrom  rate=74880  oversample=16 bits=6/12 tolerance=50ppm
    port midi     rate=31250  oversample=16 bits=6/12 tolerance=1%
    port sensor   rate=10417  oversample=8  bits=6/12 tolerance=100ppm

and prints:

    part     register     effect       output (Hz)  exactly
    crystal                           25000000.000  25000000
    prediv   17           / 17         1470588.235  25000000/17
    pll      347          x 347      510294117.647  8675000000/17
    post     4            / 5        102058823.529  1735000000/17
    console  M=27 N=1495  x 27/1495    1843202.833  9369000000/5083
    bootrom  M=27 N=2300  x 27/2300    1198081.841  468450000/391
    midi     M=17 N=3470  x 17/3470     500000.000  500000
    sensor   M=3 N=3674   x 3/3674       83336.002  2602500000/31229

    port     wanted        rate  exactly          error (ppm)  tolerance  verdict
    console  115200  115200.177  585562500/5083     +1.536987         50  ok
    bootrom   74880   74880.115  29278125/391       +1.536987         50  ok
    midi      31250   31250.000  31250               0.000000      10000  ok
    sensor    10417   10417.000  325312500/31229    +0.021518        100  ok

    The worst error is 1.536987 ppm, the smallest from 48,127 shared settings.
    Every port is within its tolerance.

The first table has the values to write to the registers, and the second has the rates that they give. A port that misses its tolerance is *flagged*, with the verdict `OUT OF TOLERANCE`.

The `exactly` columns are in lowest terms. The decimals beside them are rounded to the nearest, and errors are rounded away from zero, so a flagged port never looks as if it's within its tolerance. A shared setting that leaves some port with no allowed divider is counted, but never chosen.

The worst error is measured in parts per million, whatever the tolerances are. So **the plan may flag a port that another setting would have passed.** Where tolerances differ, that can be a strict port, and exit code 1 then doesn't mean that no setting satisfies every port. Even where they're equal, a hopeless port can get another flagged, since the plan is the one that brings the hopeless port closest. To flag as few as possible, use [`--fit`](#planning-for-tolerances).

| Exit code | Meaning |
|-|-|
| 0 | Every port is within its tolerance |
| 1 | The plan was printed, and some port is flagged |
| 2 | The command line or the description is wrong, or can't be read |
| 3 | No plan keeps every frequency within its limits, or none passes every port named by `--keep` |
| 4 | The output couldn't be written |

## Planning for tolerances
`--fit` examines the same shared settings, and gives each port the same best divider, but chooses differently. A setting is *usable* if every port has an allowed divider, and a port *passes* if it isn't flagged. A port's *share* is the size of its error divided by its tolerance. An exact rate's share is 0, and any other is infinite if the tolerance is 0. Infinite shares are equal. The plan is the usable setting with:

1. the fewest flagged ports, then
2. the smallest largest share, over all ports, then
3. the smallest worst error, then
4. the lowest register values, first stage first.

So with `--fit`, exit code 1 means that no setting passes every port. That's so in examples/rivals.txt:

    # No setting of this PLL passes all four ports.
    crystal 12MHz

    multiply pll bits=4 factors=2..12 output=16MHz..100MHz

    port link    rate=100000  oversample=16 bits=1/16 tolerance=0.1%
    port camera  rate=1500000 oversample=16 bits=1/16 tolerance=1%
    port modem   rate=921600  oversample=16 bits=1/16 tolerance=2%
    port sensor  rate=74880   oversample=16 bits=1/16 tolerance=50ppm

After its table of registers, `tmp/main --fit examples/rivals.txt` prints:

    port     wanted         rate  exactly    error (ppm)  tolerance      used  verdict
    link     100000   100000.000  100000        0.000000       1000     0.00%  ok
    camera  1500000  1500000.000  1500000       0.000000      10000     0.00%  ok
    modem    921600   900000.000  900000   -23437.500000      20000   117.19%  OUT OF TOLERANCE
    sensor    74880    75000.000  75000     +1602.564103         50  3205.13%  OUT OF TOLERANCE

    All ports pass together in 0 of 7 shared settings.
    2 ports are outside their tolerances.
    modem passes in 1 of 7 shared settings, and its smallest error is 17252.604167 ppm.
    sensor passes in 0 of 7 shared settings, and its smallest error is 1602.564103 ppm.

`used` is the share as a percentage, rounded up, so it's above 100.00%, or `inf`, exactly when the port is flagged. The total is every setting examined. The other counts, and a port's smallest error, are over all the usable ones. If every rate is exact, the search stops there and says so, as it does without `--fit`.

Here the sensor is hopeless, but the modem only loses to the others. `--keep NAME` names a port that has to pass. It implies `--fit`, and may be repeated. `tmp/main --keep modem examples/rivals.txt` gives up two other ports for it:

    port     wanted         rate  exactly        error (ppm)  tolerance      used  verdict
    link     100000    98684.211  1875000/19   -13157.894737       1000  1315.79%  OUT OF TOLERANCE
    camera  1500000  1250000.000  1250000     -166666.666667      10000  1666.67%  OUT OF TOLERANCE
    modem    921600   937500.000  937500       +17252.604167      20000    86.27%  ok
    sensor    74880    75000.000  75000         +1602.564103         50  3205.13%  OUT OF TOLERANCE

    All ports pass together in 0 of 7 shared settings.
    3 ports are outside their tolerances.
    link passes in 4 of 7 shared settings, and its smallest error is 0.000000 ppm.
    camera passes in 4 of 7 shared settings, and its smallest error is 0.000000 ppm.
    sensor passes in 0 of 7 shared settings, and its smallest error is 1602.564103 ppm.

The counts still include the settings that `--keep` rules out. A name that isn't a port's exits with 2. Ports that can't pass together, like `--keep link --keep modem`, exit with 3, and no plan is printed.

## Describing a tree
A description has one line for each part of the tree. The `crystal` comes first, with its frequency, then any number of stages in the order that the clock passes through them, and then the ports, which all share the last stage's output. A stage's or a port's line has its kind, its name, and then `key=value` words in any order. Each needs a name of its own, which can't be `crystal`. `#` begins a comment.

### Stages
A `multiply` or `divide` stage has one register, which sets the factor that it multiplies or divides the clock by.

    multiply pll bits=9 factors=16..400 output=400MHz..1.6GHz

| Key | Meaning | If left out |
|-|-|-|
| `bits` | The register's width | Required |
| `output` | The range of frequencies that the stage may put out | Required |
| `offset` | The stage's factor is the register's value plus this | 0 |
| `factors` | The range of factors that it may use | All that the register can give, except 0 |

### Ports
A `port` multiplies the shared clock by M/N, where 1 ≤ M ≤ N, and its rate is that output divided by `oversample`. With `bits=1/16` and no offset for M, it's a plain 16-bit divider. M and N each have a register, so **a divider with a whole part and a fixed number of fraction bits can't be described.**

    port console rate=115200 oversample=16 bits=6/12 tolerance=50ppm

| Key | Meaning | If left out |
|-|-|-|
| `rate` | The wanted bits per second, written like a frequency | Required |
| `tolerance` | The largest acceptable error, in `ppm` or `%` | Required |
| `bits` | The widths of M and N, as in `6/12` | Required |
| `offset` | How much less than M and N their registers hold, each 0 or 1, as in `0/1` | `0/0` |
| `oversample` | Cycles of the divider's output for each bit | 1 |
| `output` | The range of frequencies that the divider may put out | Any |

The `register` column shows the values to write, with the offsets already subtracted, and `effect` shows the true ratio in lowest terms. On a 16 MHz clock, `rate=9600 oversample=16 bits=1/12 offset=0/1` reads `M=1 N=103` and `x 1/104`. An offset of 1 also lets a register reach one further: those 12 bits give an N from 1 to 4096, and one bit gives an M of 1 or 2. The plan uses that when it comes closer.

### Frequencies and ranges
A frequency is a decimal number with `Hz`, `kHz`, `MHz`, `GHz` or no unit. A range is `LOW..HIGH`, with both ends allowed, or a single value. A unit covers only its own end, and an end with none is in hertz. `400..800MHz` could be read in two ways, so an `output` range is refused if its high end is in `kHz`, `MHz` or `GHz`, and its low end has no unit and isn't zero. Write `400MHz..800MHz` or `400Hz..800MHz`.

### Bounds
The arithmetic has a fixed width, and a number is never rounded to fit it. So a description is refused if it goes past these bounds:
- Registers have 1 to 32 bits, and a stage's offset is below 2^32.
- Frequencies, and a rate times its oversampling, go up to 50 GHz in steps of 0.001 Hz.
- The largest factors of the shared dividers multiply to at most 2^48.
- A tolerance goes up to 100% in steps of 0.000001 ppm.

### Names that look alike
Two names are the same if they differ only in invisible characters, or in how an accent was typed, and `--keep` matches a name in the same way. A name with nothing visible is refused. These count as invisible:
- Control and format characters, Unicode's other spaces and separators, and private or unassigned code points: all but letters, marks, numbers, punctuation and symbols.
- Those that Unicode calls default ignorable, such as U+200B, the variation selectors and the Hangul fillers.
- U+2800, the blank braille cell, and U+FFFD, which is printed in place of a control character.

Other look-alikes aren't caught, so a Latin `a` and a Cyrillic `а` are two names.

### Line endings
A line ends at an LF, a CR LF or a CR by itself, in any mixture, and at no other character. Each of those ends a comment, and counts as one line in a message's line number, so CR CR LF is two endings. A CR never counts as a space.

Some editors also show a line break at U+000B, U+000C, U+0085, U+2028 or U+2029. A port after one could look like a line of its own while it's really part of a comment, so a comment that holds any of those five is refused.

## Speed
These times are for trees with four ports, and were all measured on one machine with four cores.

| Shared settings | With neither option | With `--fit` |
|-|-|-|
| 48,127, as in examples/bench.txt | 2 ms | 6 ms |
| 65 million | 1.3 s | 6.3 s |
| A billion | 20 s | 102 s |

`--fit` and `--keep` find every port's divider at every setting, for their counts, so their time grows with the number of ports. If a search takes too long, narrow a stage's `factors` or `output`.

The search stops early only for a plan with no error at all. Once it reaches one, that's printed within about a second, however many factors come after it. With tens of thousands of ports, that can be a few seconds.

Before the search, each stage's `output` is cut back at both ends to what the later stages can use, however wide their registers are. So ranges that miss each other are refused at once, and ones that barely meet are as quick as if you had narrowed them.

These searches can still take minutes, and print nothing meanwhile. Factors that lead to no setting are tried at about a hundred million a second, and aren't counted.

| What's slow | What to narrow |
|-|-|
| An `output` that's a single value or close to it, after wide stages, with no exact plan or a late one | The earlier stages' `factors` or `output` |
| Many settings that only a port's `output` rules out | The last stage's `output`, to what that port can use |
| A range of which the later stages can use both ends but little between, as `400MHz..500MHz` is before a divider held to `249.9MHz..400.1MHz` | That range, to one end for each run |
| Ranges that miss or barely meet, with several wide-open stages between them. The cutting follows only so many combinations of factors: about 40,000 in a chain of five stages, and 10,000 in one of ten | The `output` of the stages between, above all a low end of 0 |

## What's proved, and what's tested
The proofs begin with the tree that was read from the description, and end with the numbers that go into the report. Reading the description and the options, and writing the report, are only tested. So is the last step to the `rate` column, which divides a port's output by its `oversample`.

### Proved
These hold for every tree within the [bounds](#bounds):
- Every value in the plan fits its register, and every stage's and port's output is within its limits.
- Adding a port's offsets to its register values gives the ratio in the plan.
- The plan's output frequencies and errors are the ones that its register values give, with their offsets. Its worst error is the largest of its ports'.
- A port is flagged exactly when its exact error is above its tolerance.
- No other allowed divider brings a port closer from the plan's clock, counting those that only an offset brings within reach.
- Without `--fit` or `--keep`, no other allowed register values give a smaller worst error. Of settings that tie, the plan has the fewest flagged ports, and then the lowest register values.
- With `--fit` or `--keep`, no kept port is flagged. Of the usable settings that pass the kept ports, the plan comes first in [the order above](#planning-for-tolerances). It only flags a port if no allowed register values pass every port.
- With those options, the counts of settings that pass, and each port's smallest error, are right, over all the usable settings.
- A plan is found whenever there's one that passes any kept ports. If there's none, the tolerances are blamed when some setting is usable, and otherwise the limits are. A stage that's blamed is the first that can't stay within its limits.
- The number of shared settings is right. It counts each allowed setting once, or if every rate is exact, just those up to the plan's.
- Rounding gives a frequency to the nearest 0.001 Hz. It rounds an error up by less than 0.000001 ppm, and a share by less than 0.01%. A flagged port never looks as if it passes, nor a passing one as if it's flagged.
- The search and the planning can't overflow or crash, unless they run out of memory, or the tree has over 2^56 settings, which would take decades to examine. Reading and printing can't overflow or go out of range either, leaving aside the libraries that they call.
- The search always ends. How soon isn't proved.

### Checked on every run
The report checks that it never divides by zero. It reduces fractions by a library's greatest common divisor, which isn't proved.

### Only tested
Most of these tests draw random trees, which are either small or have numbers of every size up to the bounds.
- A description is read as it was meant. Each drawn tree is written out in a random style, and has to be read back the same. Its line endings change neither the tree nor a mistake's line number.
- A description that could mislead is refused. Drawn names never give two rows the same one, drawn units never loosen a limit, and drawn comments never hide a stage or a port.
- Other mistakes are refused. Examples test those, and include each bound and one step past it.
- The report, the message when there's no plan, and exit codes 0, 1 and 3 are right. The whole command is run on each drawn tree with neither option, with `--fit` and with `--keep`, and every word is compared with a slow model in big integers.
- The columns line up, a kept name matches in its other spellings, and exit codes 2 and 4 are right. Examples test those.
- Of two dividers with the same error, a port gets the slower. M and N are in lowest terms before any offset is subtracted.
- The search is quick when a wide stage is only held in by a later stage's limits, or their ranges miss or barely meet. Chains of ranges are drawn, to see that none is left with a useless end. [Speed](#speed) says what can still be slow.
- An exact plan doesn't wait on the factors that come after it.
