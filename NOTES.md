# Notes

## Rules that must always hold
1. Every value that I'm told to write fits its register.
2. No frequency along the chain, or out of a port's divider, leaves the limits that I gave.
3. No other divider would bring a port closer to its wanted rate from the same clock.
4. Without `--fit` or `--keep`, no shared setting that was examined has a smaller worst error than the plan that I'm given.
5. A port outside its tolerance is always flagged, by however little it misses, and one inside it never is. Its `used` reads above 100.00%, or `inf`, exactly when it's flagged.
6. The effects, rates and errors that I read are the ones that the printed register values give, once their offsets are added.
7. Any description within README.md's bounds gets a plan if it has one, and never overflows.
8. A limit is never taken as looser than I meant because I wrote its unit only once.
9. A description gets the same answer, with the same line numbers, whether its lines end in LF, CR LF or CR.
10. With `--fit` or `--keep`, no setting that I could have used beats my plan: by fewer flagged ports, then a smaller largest share of a tolerance, then a smaller worst error, then lower register values. So exit code 1 means that no setting passes every port.
11. A setting that flags a port that I named with `--keep` is never a plan.
12. No port or stage is left out of a plan because a character in a comment looked like a line ending.
13. An exact plan never waits long on the factors that come after it.

## Other rules
- A port's offsets may have leading zeros, as its widths may, so `offset=00/01` is `0/1`.
- Only a description's first mistake is reported, so one earlier on a line comes before one in its comment.
- If a word with no `=` comes straight after a port's `offset=` that isn't valid by itself, as in `offset=0 /1`, the offset is the mistake, and the message quotes it up to the space. Any other such word is the mistake itself.
- When a range's low end needs a unit, the message asks for it even if the range is also backward, too fine or past a bound, but not if an end isn't a number with a known unit.
- The argument after `--keep` is always a name, even if it begins with a dash. Only the first name that isn't a port's is reported.
- A port's limits come before its rate. If the wanted rate is out of reach, the port gets the nearest allowed divider, and is flagged if that misses its tolerance.
- If the kept ports can't pass together, the message names each once, as the description spells and orders them. If no setting is usable at all, the message is the one without `--keep`.
- A frequency or a rate that's exactly halfway between two printed decimals is rounded to the even one.
- A closing line prints a port's name as the tables do, with U+FFFD for a control character.
- The number of flagged ports has no commas, even with `--fit`, where the counts of settings have them.
