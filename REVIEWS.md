# Reviews

## 2027-01-07, at 76e558e
One bug, which only costs time. I found no wrong plan, verdict or printed number, and no panic.

### What I tried
- 8,000 drawn trees, each with neither option, with `--fit` and with `--keep`, against a search in Python's fractions that uses no continued fractions. They had offsets, ties, single-value limits, tolerances of 0, rates out of reach, and mixed units and line endings. Every word of each report, each reason for having no plan, and each exit code agreed.
- Odd numbers, units, ranges and offsets, and tolerances 0.000001 ppm to either side of an error. Names that look like options, or have control characters, accents or wide characters, also through `--keep`.
- A byte order mark, UTF-16, Unicode spaces, a description given twice or cut short, the report piped back in, a folder, closed input and output, and a full disk.
- README.md's examples, test/largest.sh, and wide registers with narrow limits. The times below are on four cores.

### Bug: the search runs on for minutes after an exact first setting
    crystal 25MHz
    divide prediv bits=16 output=0..25MHz
    multiply pll bits=20 output=0..1.6GHz
    divide post bits=16 output=48MHz
    port console rate=115200 oversample=16 bits=6/12 tolerance=50ppm

**The right answer** is `prediv` 1, `pll` 48, `post` 25 and `M=24 N=625`, at once. It's the very first allowed setting and has no error, and README.md says that the search stops at such a plan. With `factors=1..31` on `prediv`, that plan is printed in 0.08 s.

**The program** had printed nothing after 500 s, when I stopped it. With `bits=16` on `pll`, it takes 15 s, and then says "Every rate is exact, so the search stopped after 1 shared setting."

This tree prints that same line after 66 s, or after 0.07 s with `factors=1..65535` on `prediv`:

    crystal 25MHz
    divide prediv bits=32 output=0..25MHz
    multiply pll bits=32 output=14.7456MHz
    port console rate=115200 oversample=16 bits=6/12 tolerance=50ppm

README.md does warn that a single-value `output` is slow, but in both trees nearly all of the time goes on factors that come after the answer.

### For the owner to decide
1. **Is it enough to warn that a single-value `output` is slow?** With `rate=115201`, the second tree above has no exact plan, and takes about as long for only 274,877 settings. Nothing is printed meanwhile.
2. **Should a port's `output` also cut the search short?** Only a stage's does. With `crystal 48MHz`, `divide pre bits=32 output=0..48MHz` and `port console rate=115201 oversample=16 bits=6/12 tolerance=2% output=1MHz..2MHz`, it takes 25 s over 4,294,967,295 settings, of which 48 are usable.
3. **May an offset give a port one more divider?** This is NOTES.md's open question, and it matters most at one bit. On 24 MHz, `rate=1000000 oversample=16 bits=1/12 tolerance=2%` is flagged at `x 1/2`, but with `offset=1/1` it passes at `x 2/3`. If `bits=1/` was only a way to describe a plain divider, with no register for M, that plan can't be set.
4. **Should a space inside an offset get the offset's message?** `offset= 0/1` exits with 2 and names the line, but says "expected key=value, but found 0/1". The ticket asks for the word "offset" and the expected form after anything else. `offset=0 /1` and `offset=0 1` are alike.
5. **Should a comment that holds U+2028, U+0085 or a form feed be refused?** None ends a line, as you decided, though some editors show a break there. A port written after one is left out of the plan, with "Every port is within its tolerance" and exit code 0.
