# Reviews

## 2027-01-07, at 76e558e
One bug, which only costs time. I found no wrong plan, verdict or printed number, and no panic.

### What I tried
- 8,000 drawn trees, each with neither option, with `--fit` and with `--keep`, against a search in Python's fractions that uses no continued fractions. They had offsets, ties, single-value limits, tolerances of 0, rates out of reach, and mixed units and line endings. Every word of each report, each reason for having no plan, and each exit code agreed.
- Odd numbers, units, ranges and offsets, and tolerances 0.000001 ppm to either side of an error. Names that look like options, or have control characters, accents or wide characters, also through `--keep`.
- A byte order mark, UTF-16, Unicode spaces, a description given twice or cut short, the report piped back in, a folder, closed input and output, and a full disk.
- README.md's examples, test/largest.sh, and wide registers with narrow limits. The times below are on four cores.

### Bug: the search runs on for minutes after an exact first setting
    crystal 25MHz
    divide prediv bits=16 output=0..25MHz
    multiply pll bits=20 output=0..1.6GHz
    divide post bits=16 output=48MHz
    port console rate=115200 oversample=16 bits=6/12 tolerance=50ppm

**The right answer** is `prediv` 1, `pll` 48, `post` 25 and `M=24 N=625`, at once. It's the very first allowed setting and has no error, and README.md says that the search stops at such a plan. With `factors=1..31` on `prediv`, that plan is printed in 0.08 s.

**The program** had printed nothing after 500 s, when I stopped it. With `bits=16` on `pll`, it takes 15 s, and then says "Every rate is exact, so the search stopped after 1 shared setting."

This tree prints that same line after 66 s, or after 0.07 s with `factors=1..65535` on `prediv`:

    crystal 25MHz
    divide prediv bits=32 output=0..25MHz
    multiply pll bits=32 output=14.7456MHz
    port console rate=115200 oversample=16 bits=6/12 tolerance=50ppm

README.md does warn that a single-value `output` is slow, but in both trees nearly all of the time goes on factors that come after the answer.

### For the owner to decide
1. **Is it enough to warn that a single-value `output` is slow?** With `rate=115201`, the second tree above has no exact plan, and takes about as long for only 274,877 settings. Nothing is printed meanwhile.
2. **Should a port's `output` also cut the search short?** Only a stage's does. With `crystal 48MHz`, `divide pre bits=32 output=0..48MHz` and `port console rate=115201 oversample=16 bits=6/12 tolerance=2% output=1MHz..2MHz`, it takes 25 s over 4,294,967,295 settings, of which 48 are usable.
3. **May an offset give a port one more divider?** This is NOTES.md's open question, and it matters most at one bit. On 24 MHz, `rate=1000000 oversample=16 bits=1/12 tolerance=2%` is flagged at `x 1/2`, but with `offset=1/1` it passes at `x 2/3`. If `bits=1/` was only a way to describe a plain divider, with no register for M, that plan can't be set.
4. **Should a space inside an offset get the offset's message?** `offset= 0/1` exits with 2 and names the line, but says "expected key=value, but found 0/1". The ticket asks for the word "offset" and the expected form after anything else. `offset=0 /1` and `offset=0 1` are alike.
5. **Should a comment that holds U+2028, U+0085 or a form feed be refused?** None ends a line, as you decided, though some editors show a break there. A port written after one is left out of the plan, with "Every port is within its tolerance" and exit code 0.

## 2027-01-07, at 41c858e, a second look
The code is the same as above. I found one more bug that only costs time, and again no wrong plan, verdict or printed number, and no panic.

### What I tried
- 10,000 drawn trees with numbers up to the bounds: 50 GHz, 32-bit ports, stage offsets near 2^32, divisors up to 2^48, limits within 0.001 Hz of an output, and tolerances within 0.000001 ppm of an error. About half had a plan. Then 12 trees of 330,000 to 650,000 settings. Each ran with neither option, with `--fit` and with `--keep`, on one to four cores, and every word and exit code agreed with a search in Python's fractions.
- An exact plan, a tie and the last setting on either side of settings 4,096 and 262,144, where the search splits its work.
- The builds from before offsets and before `--fit`, on 65 million settings. The reports are the same, and the times are within 5%.
- Links, a slow FIFO, non-blocking pipes, a terminal, files named `-` and `--fit`, a file replaced during a search, and signals. Misspelled, repeated and misplaced options, numbers past 2^64, and names with direction overrides.
- 2,000 ports on README.md's chain, a million keys on a line, a number with 20 million digits, and very long names.
- Trees with no plan, or few, to see how long that takes to find. The times below are on four cores.

### Bug: two ranges that don't meet, or barely do, take minutes
    crystal 25MHz
    divide prediv bits=16 output=0..25MHz
    multiply pll bits=20 output=400MHz..500MHz
    divide post bits=4 output=260MHz..390MHz
    port console rate=115200 oversample=16 bits=6/12 tolerance=50ppm

**The right answer** is "no setting keeps post within its limits", at once. Whatever `prediv` does, dividing the PLL's range by 1 gives at least 400 MHz, and by 2 or more at most 250 MHz.

**The program** says that after 59 s of silence. With 18 and 24 bits in place of 16 and 20, it had printed nothing after 400 s, when I stopped it. Adding these two stages after `post`, where no clock ever arrives, takes the 59 s to 120 s:

    divide ahb bits=4 output=0..200MHz
    divide apb bits=4 output=0..100MHz

It's as slow where there's a plan. With `output=249.9MHz..390MHz` on `post` and `rate=115201`, the five lines take 87 s. They print the very same report in 0.35 s if `pll` has `output=499.8MHz..500MHz`, which is all of its range that `post` can use.

README.md does say that factors between a later stage's steps are still tried, but it only warns of an `output` that's "a single value or close to it". Here the ranges of `pll` and `post` are each at least 100 MHz wide, and unlike in the first review's bug, no plan is exact. It does need wide early stages: with `output=1MHz..25MHz` on `prediv`, the refusal takes 1 ms.

### For the owner to decide
1. **Should README.md's warning about needless flags cover equal tolerances too?** It says "where they differ", but a hopeless port also drags down one with the same tolerance. Give examples/rivals.txt's chain just two ports, at `rate=2250000` and `rate=8000000`, both with `oversample=16 bits=1/16 tolerance=2%`. The plan flags both, at -11% and -25%, though `pll` 6 makes the first exact. That follows the spec, and `--fit` finds the other plan.
2. **Should the program name a port whose `output` can never be met?** Add `output=300MHz..400MHz` to `midi` in examples/bench.txt, and it only says "no shared setting lets every port's output stay within its limits". A stage would be named.
3. **Does a blank braille cell count as invisible?** NOTES.md refuses a name with nothing visible, but U+2800 alone is accepted, and so is `a` with U+2800 after it beside a plain `a`. Their rows then look alike, though the numbers are right.
