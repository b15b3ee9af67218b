# Notes

## Open questions
None.

## Rules that must always hold
1. Every placement uses exactly my number of metal portions.
2. I see every state that was found at a condition, from the coolest peak to the hottest.
3. A placement is rejected if any state found in a case's operating range is above that case's limit, on a closed loop or on the curve. One that overheats or can't be traced in any case is never called safe overall, or chosen.
4. No safe placement that was compared yields more than the chosen one, in the normal case.
5. A hot state isn't missed because the curve only reaches it by way of temperatures outside my range.
6. Every state that I'm shown balances reaction with diffusion and conduction. If the curve, or a loop that was found, can't be followed, I'm told, and that placement isn't called safe.
7. Within my operating range, `choose`, `trace` and `states` find the same loops.
8. Searching for loops doesn't change the report on a placement that has none.
9. A case's figures are those of a study with its values written in, whatever other upsets there are.
10. A placement in percentages gets the same figures, verdict and exit code as the portions that its report shows.
11. Taking percentages doesn't change whether a placement in portions is accepted, or its report.
12. A pellet that only absorbs heat is never rejected in gas that's no hotter than its limit.
13. Exit code 0 or 1 means that my whole report was written.
14. No placement is called safe if a state found in my range is partly below absolute zero.

## Other rules
- A loop is refined until it meets the usual margins, however long that takes.
- A peak exactly at the limit doesn't overheat, and its margin is 0.0. Verdicts use unrounded temperatures, and the limit has no allowance.
- States whose peaks differ only by rounding, as when several use up all the reactant, may be listed in any order.
- Unstable states count, both for rejection and for the low and high yields.
- Portions that don't divide evenly over a band go to its outer layers.
- A placement with a `%` anywhere is read as percentages. Its faults are looked for in this order: the entries, their sum, the number of layers, `max_per_layer`, and the total of the rounded portions.
- `max_per_layer` applies to a layer's portions after rounding.
- A tie in yield goes to the placement that's listed first. Bands are listed shallowest first, and then thinnest first.
- The curve's turning points are reported even outside the operating range, but not an ignition in gas below 0.1 K, or the extinction or "never" that follows it along the curve. The CSV doesn't mark those either. Each one where the gas stops getting hotter is called an ignition, and each of the others an extinction, even between two unstable branches.
- If a hot state survives any cooling, its extinction is shown as "never". The CSV then has a gap, where the curve passes through gas below 0 K.
- An activation energy counts as 0 if it changes the rate by under 0.03% from the coldest temperature that's given upward, and could only ignite below 0.1 K. For gas from 470 K, that's up to about 0.001 kJ/mol.
- Such a rate never slows, so it can absorb enough heat to take a pellet below 0 K. If that's the whole pellet, the reason given may be that the curve couldn't be followed.
- `states` is untraced if a state in the operating range is partly below 0 K, whatever temperature it's asked for. The CSV may have rows for such states in other gas, and doesn't mark them.
- Loops are listed by the coldest gas that they reach. One that survives any cooling is said to begin at 0.0 K, and doesn't count for "never". In the CSV, a loop begins in its hottest gas, and that state isn't repeated at its end.
- A loop that's on the very edge of vanishing, or of joining the curve, may be on one mesh and not the next. That placement is untraced.
- A placement is untraced if any temperature or rate on its curve is too large to represent, even outside the operating range.
- `states` accepts a temperature outside the operating range, and says that it's outside.
- An `activity_factor` that makes a rate constant too large or too small to represent is refused, as that rate would be if it were written in.
- A wrong upset refuses the whole study, even with `--case` for another one.
- A placement that overheats in one case and can't be traced in another is untraced.
- With `--case`, a `trace` or `states` that can't be traced prints no `Case:` line, and its reason doesn't name the case.
- A margin that's just below 0 prints as -0.0.
