# Reviews

## 2027-01-09, at 57e75d7

One small bug. No wrong figure or verdict turned up, apart from the gaps below, which README.md or NOTES.md already name.

### Bug: a rejected placement's report can be lost or cut short, with no warning
- **Input:** `tmp/main trace examples/oxidation.json 6,6,0,0,0,0 --csv > curve.csv`, with too little room for the file. To see it, write to /dev/full, or first run `trap '' XFSZ; ulimit -f 20` in bash.
- **Right answer:** a message that the output couldn't be written, and an exit code that a finished run doesn't use. The safe placement `0,6,6,0,0,0` gets just that: "The program couldn't write its standard output", and 101.
- **What it did:** it printed no message and exited with 1, exactly as when all is well. The file had 204 of its 447 lines, and ended partway through the unstable branch, so a plot of it lacks the whole hot branch. On /dev/full, plain `trace` of that placement loses its report in the same way, and so does a `choose` that finds nothing safe.

### Named gaps, for the owner to decide
1. **`choose` can pick a placement that overheats on a missed loop.** In examples/closed_loop.json, set the conductivity to 0.52 and the range to 470-670 K. `choose` with `101,0,0 100,0,1` calls both safe, and picks `100,0,1`, with a peak of 681.3 K against a limit of 800 K. With the range at 620-670 K it's rejected, at 1037.1 K, on a loop from 653.7 to 665.2 K. So widening the range turns "rejected" into "safe". Even `states --at 660` lists only the cool state in the wide range, though a separate solver finds one there at 1023 K. The reports don't say that "safe" rests on a search at eleven temperatures. Should they, or should a wide range be searched at more?
2. **A narrower range can also lose a loop,** though README.md says that it's searched more closely. In the same example, make it a slab with conductivity 0.33, and 56 portions in 7 layers. Give `main` a rate of 1.2 and an activation energy of 130, and add a `decay` with 0.0018, 150 and a heat of 170. For `54,0,0,0,0,0,2`, `states --at 700` lists peaks of 863.8, 1064.5 and 1261.2 K if the range is 560-740 K, and the separate solver agrees. With 640-740 K or 700-700 K it lists only the last. The missed states are cooler than the curve's, so the verdict stands, but they yield up to 1823 against its 1188. Two of 1,800 studies drawn to provoke loops missed cooler states like this.
3. **Ordinary percentages are refused.** In examples/oxidation.json, `20%,20%,20%,20%,20%,0%` exits with 2, as it rounds to 10 of the 12 portions. The ticket doesn't list that refusal, but SPEC.md demands the exact budget. This is the open question in NOTES.md.
4. **A pellet whose inside is below 0 K is called safe, with a yield.** In examples/oxidation.json, drop `film` and `decay`, set the reactant to 40, and give `main` a rate of 3, an activation energy of 0 and a heat of -2000. `2,2,2,2,2,2` is safe and yields 312.5, though using up the reactant cools it by 800 K. It takes an unlikely heat.
5. **Fine layers are slow.** With the oxidation example's kinetics, `trace` took 16 s for 100 layers of uneven loads, and 92 s for 400. `choose` on 200 layers and 10,000 portions, which is 20,100 bands, had printed nothing when it was stopped after 500 s on four cores.

### What was tried
- A separate solver, not committed, that starts from many guesses and follows no curve. It was compared with `states` on 2,000 ordinary studies and on the 1,800 above, with up to three reactions of different activation energies, some absorbing heat, in every shape, with and without a film. Apart from gap 2, each state that it found was listed, within 0.3% in peak and 4% in yield (0.1% and 1.5% in the ordinary studies). Three other differences went away when its own mesh was refined.
- 750 ranges that end on a printed ignition or extinction, and `states` at each of those. All were traced.
- 2,500 very widely drawn studies. None panicked. 16 were untraced or took over 15 s, all with unphysical rates or heats.
- 1,500 drawn percentages against exact arithmetic, and against the same portions. Also malformed entries, the edges of rounding, and the largest budget.
- `--at` from 1e-300 to 1e308, ranges of no width, and odd names for upsets. Two upsets at once took the example's margin from 91.9 K to 26.3 K, and it stayed safe.
- Studies that are cut short, doubled, linked or piped, or have repeated or misspelled keys, a byte-order mark or CRLF.

## 2027-01-09, at 2ade293

One new bug, which wrongly rejects placements. The code hasn't changed since the review above, so its bug and gaps are still open.

### Bug: a pellet that only absorbs heat is rejected in gas at exactly its limit
- **Input:** in examples/oxidation.json, drop `film` and `decay`, give `main` a heat of -100, and set both `high_temperature_k` and `max_temperature_k` to 600. Run `choose`. A team that runs such a reaction as hot as the catalyst allows would enter just this.
- **Right answer:** all 15 bands are safe, and `6,6,0,0,0,0` is chosen, with a low yield of 21.16. With no film the surface is at the gas's temperature, and the inside is cooler, so the hottest peak is exactly 600 K. NOTES.md says that a peak exactly at the limit doesn't overheat. A limit of 600.001 gets that answer.
- **What it did:** it rejected 12 of the 15, in no order of depth, and chose `0,0,3,3,3,3`, which yields 7.917. `trace` rejects `6,6,0,0,0,0` with "Hottest state: 600.0 K, in gas at 600.0 K. The limit is 600 K." Its CSV has a surface at 600.0000000000007 K in gas at 600 K.
- **Also:** with a heat of -200, `choose` says "No placement was found to be safe", and exits with 1. With that heat and the example's own range and limit, an upset whose `high_temperature_k` is 700 rejects 9 bands and changes the choice. Of 18 such studies, with heats of -50 to -200 and limits of 500 to 700 K, 14 had a wrong rejection and 8 a wrong choice or none.

### Named gaps, for the owner to decide
1. **A catalyst that's safe both fresh and spent can overheat as it ages.** In examples/closed_loop.json, give `main` a rate of 21, and add an upset with an `activity_factor` of 0.003. `100,0,1` is "safe in all 2 cases", with margins of 44.8 and 139.4 K. At a factor of 0.3 it reaches 1034.2 K, against a limit of 800 K. Few users would expect less activity to be hotter, and README.md's warning speaks only of feed and flow.
2. **Two mild upsets at once can overheat the chosen placement.** To examples/oxidation.json, add one upset with a reactant of 10, and another with film coefficients of 0.045 and 80. `choose` picks `0,6,6,0,0,0`, which survives each by at least 27 K. With both it's 64.1 K over the limit. Should the reports say that cases aren't combined, as README.md does?
3. **An unstable state can be listed as if it were stable.** In examples/oxidation.json, drop `film` and `decay`, and set the diffusivity to 2e-5 and the reactant to 40. For `2,2,2,2,2,2`, `states --at 470` lists five states, and marks the second and fourth `unstable`. A separate solver finds that the third, at 927.5 K, is unstable too, with two growing modes. So the "ignition" at 471.6 K and "extinction" at 462.6 K belong to a branch that no pellet stays on. No verdict changes.
4. **The best band isn't always the best placement.** For examples/upsets.json, `choose` picks `0,0,6,6,0,0`, which yields 4.252. `0,1,6,5,0,0` is also safe in every case, and yields 4.484, though with a margin of 59.3 K in place of 91.9 K.

### What was tried
The studies were drawn to resemble gas, high-pressure, liquid and powder catalysts, some with a reaction that absorbs heat or has little or no activation energy. These checks compare the program with itself.
- Mean yields and the hottest state, against the same range traced in eight pieces, on 984 studies. All agreed within 0.5% in yield and 0.06% in peak. Another 16 were skipped for taking over 2 s.
- `choose` on every band of 188 studies. The choice fitted the table, and a drawn row matched `trace` and its CSV. The slowest took about a minute, for 21 bands, and its rows weren't compared.
- 2,400 bands that reach the center. All were traced, the slowest in 29 s. For up to a third of them, a CSV row outside the range was compared with `states` there, and agreed within 0.1% in peak and 1% in yield.
- Odd portions and options. A repeated `--case` or `--at` uses the last one without a warning, though the report names it.
