# Notes

## Rules that must always hold
1. Every placement uses exactly my number of metal portions.
2. I see every state that was found at a condition, from the coolest peak to the hottest.
3. Every state that I'm shown balances reaction with diffusion and conduction.
4. A placement is rejected if any state found in a case's operating range is above that case's limit, on a closed loop or on the curve.
5. A placement is never called safe overall, or chosen, if in any case it overheats or can't be traced. That includes a curve or a loop that was found but can't be followed, and a state found in the range that's partly below absolute zero. I'm told when it can't be traced.
6. No safe placement that was compared yields more than the chosen one, in the normal case.
7. A hot state isn't missed because the curve only reaches it by way of temperatures outside my range.
8. Within my operating range, `choose`, `trace` and `states` find the same loops.
9. A case's figures are those of a study with its values written in, whatever other upsets there are.
10. A placement in percentages gets the same figures, verdict and exit code as the portions that its report shows.
11. A pellet that only absorbs heat is never rejected in gas that's no hotter than its limit.
12. Exit code 0 or 1 means that my whole report was written.

## Other rules

### Studies and placements
- An activation energy counts as 0 if it changes the rate by under 0.03% from the coldest temperature that's given upward, and could only ignite below 0.1 K. For gas from 470 K, that's up to about 0.001 kJ/mol.
- A wrong upset refuses the whole study, even with `--case` for another one. An `activity_factor` is wrong if it makes a rate constant too large or too small to represent, as that rate would be if it were written in.
- A placement with a `%` anywhere is read as percentages. Its faults are looked for in this order: the entries, their sum, the number of layers, `max_per_layer` on the rounded portions, and their total. For a placement in portions, the order is the entries, the number of layers, the total, and `max_per_layer`.
- Bands are listed shallowest first, and then thinnest first. Portions that don't divide evenly over a band go to its outer layers.

### Verdicts and the choice
- Verdicts use unrounded temperatures, and the limit has no allowance. A peak exactly at the limit doesn't overheat, and its margin is 0.0. A margin that's just below 0 prints as -0.0.
- Unstable states count, both for rejection and for the low and high yields.
- A tie in yield goes to the placement that's listed first.

### Placements that are untraced
- If there are several cases, the reason names the first that can't be traced. With `--case` it names none, and a `trace` or `states` that can't be traced prints no `Case:` line.
- A placement is untraced if any temperature or rate on its curve is too large to represent, even outside the operating range.
- A loop is refined until it meets the usual margins, however long that takes. One that's on the very edge of vanishing, or of joining the curve, may be on one mesh and not the next, and then its placement is untraced.
- `states` is untraced if a state in the operating range is partly below 0 K, whatever temperature it's asked for. The CSV may have rows for such states in other gas, and doesn't mark them. If the whole pellet is below 0 K, the reason given may be that the curve couldn't be followed.

### Reports
- States whose peaks differ only by rounding, as when several use up all the reactant, may be listed in any order.
- `states` accepts a temperature outside the operating range, and says that it's outside.
- The curve's turning points are reported even outside the operating range, but not an ignition in gas below 0.1 K, or the extinction or "never" that follows it along the curve. The CSV doesn't mark those either. Each one where the gas stops getting hotter is called an ignition, and each of the others an extinction, even between two unstable branches.
- If a hot state survives any cooling, its extinction is shown as "never". The CSV then has a gap, where the curve passes through gas below 0 K.
- Loops are listed by the coldest gas that they reach. One that survives any cooling is said to begin at 0.0 K, and doesn't count for "never". In the CSV, a loop begins in its hottest gas, and that state isn't repeated at its end.
