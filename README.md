# Inside a Catalyst Pellet

This command helps a catalyst team choose how deep to place a fixed budget of metal in a porous pellet. Reactant has to seep in while the reaction's heat seeps out, so one gas temperature can have both a cool and a hot steady state. For each placement of the metal, the command follows the curve of those states through ignition and extinction, and searches for closed loops of states apart from it. It rejects a placement if any state that it finds in your operating range overheats, and chooses the safe one that yields the most.

## Choosing a placement

Build the command with `stet build`, which writes tmp/main. Then give it a *study*, which is a file that describes the pellet, the gas, the reactions and the metal:

    $ tmp/main choose examples/oxidation.json
    Compared 15 placements of 12 portions in gas from 470 K to 520 K.
    The pellet overheats above 700 K.

    placement    depth mm     verdict   low yield  high yield  peak K  ignition K  extinction K
    6,6,0,0,0,0  0.000-0.379  rejected      8.459       38.60  1871.7       509.2          32.3
    4,4,4,0,0,0  0.000-0.619  rejected      9.368       45.98  1860.6       510.1          70.6
    3,3,3,3,0,0  0.000-0.920  rejected      9.467       53.82  1851.1       511.7          98.2
    3,3,2,2,2,0  0.000-1.349  rejected      8.931       54.09  1851.1       512.6          98.2
    2,2,2,2,2,2  0.000-3.000  rejected      5.103       66.31  1835.2       519.4         137.8
    0,6,6,0,0,0  0.177-0.619  safe          7.106       7.106   604.6           -             -
    0,4,4,4,0,0  0.177-0.920  safe          5.259       5.259   577.7           -             -
    0,3,3,3,3,0  0.177-1.349  safe          4.502       4.502   564.0           -             -
    0,3,3,2,2,2  0.177-3.000  safe          4.267       4.267   563.1           -             -
    0,0,6,6,0,0  0.379-0.920  safe          4.252       4.252   557.1           -             -
    0,0,4,4,4,0  0.379-1.349  safe          3.889       3.889   553.6           -             -
    0,0,3,3,3,3  0.379-3.000  safe          3.514       3.514   552.5           -             -
    0,0,0,6,6,0  0.619-1.349  safe          3.430       3.430   548.3           -             -
    0,0,0,4,4,4  0.619-3.000  safe          3.101       3.101   548.6           -             -
    0,0,0,0,6,6  0.920-3.000  safe          2.668       2.668   545.5           -             -

    Yield is the product that leaves, in mol per m³ of pellet per second.
    Low and high yield take the least and the most productive state at each gas temperature,
    averaged over the operating range.

    Chosen: 0,6,6,0,0,0, with its metal 0.177-0.619 mm below the surface.
    It has the greatest low yield of the safe placements.

The pellet is divided into layers of equal volume, and a *placement* gives each layer's portions of metal, from the surface inward. Here every placement with metal at the surface overheats, so the choice buries it one layer deep. Before you rely on such a verdict, read [what "safe" leaves out](#what-safe-leaves-out).

By itself, `choose` tries every *band*, which spreads the metal evenly over neighboring layers. It refuses to list the bands of more than 200 layers, but you can always give it placements of your own. Two other commands look at one placement more closely:

    tmp/main choose examples/oxidation.json 0,6,6,0,0,0 0,6,0,0,0,6  # compare just these
    tmp/main trace examples/oxidation.json 6,6,0,0,0,0               # one placement in detail
    tmp/main trace examples/oxidation.json 6,6,0,0,0,0 --csv         # its whole curve, to plot
    tmp/main states examples/oxidation.json 6,6,0,0,0,0 --at 491     # every state in gas at 491 K

Most placements take under a second. One with a closed loop takes a few times as long, and very steep rates or hundreds of uneven layers can take much longer.

## Writing a study

Start from a copy of [examples/oxidation.json](examples/oxidation.json). Each name ends with its unit. Every number has to be above 0, except that a heat may be anything, and an activation energy may be 0 for a rate that doesn't depend on temperature.

| Section | What it gives |
|-|-|
| `pellet` | The `shape` (`slab`, `cylinder` or `sphere`), its radius (half of a slab's thickness), its effective diffusivity and conductivity, and the limit above which it overheats |
| `film` | The transfer coefficients between gas and surface. Leave it out if the surface is at the gas's conditions |
| `gas` | The reactant's concentration, and the operating range of temperatures |
| `reactions` | `main` (reactant to product), and optionally `side` (reactant to waste) and `decay` (product to waste). Each is first order, with an activation energy and the heat that it *releases*. Its rate constant is the one at the reference temperature, with one portion of metal spread through the whole pellet |
| `metal` | The budget of `portions`, the number of `layers`, and optionally `max_per_layer` |
| `upsets` | Optionally, a list of other conditions that a placement has to survive |

### Upsets

[examples/upsets.json](examples/upsets.json) has three upsets. Each has its own `name`, of a-z, 0-9 and hyphens, which can't be `normal`. It may give any of these values, and takes the rest from the study:

- It may change `reactant_mol_per_m3`, `low_temperature_k`, `high_temperature_k` and `max_temperature_k`.
- It may change `mass_transfer_m_per_s` and `heat_transfer_w_per_m2_k`. If the study has no film, give both or neither.
- It may have an `activity_factor`, which multiplies every reaction's rate constant.

The *cases* are the study's own conditions, named `normal`, and then the upsets. Each is traced and judged by its own range and limit, so the time grows in step with their number. Add `--case NAME` to any command to look at one case as if it were the whole study.

### Percentages

You can also write any placement as each layer's percentage of the metal, as in `0%,12.5%,43.75%,43.75%,0%,0%`. Every entry is digits with at most two decimals and then `%`, and they have to add up to exactly 100. Each layer gets the nearest whole number of portions, and an exact half rounds up. With 12 portions that example is `0,2,5,5,0,0`, which is what the reports call it.

Percentages that round to more or less than the budget are refused. With 12 portions, `0%,12.5%,37.5%,50%,0%,0%` rounds to `0,2,5,6,0,0`, which is 13. The message shows those portions, so that you can choose which layer to change.

A finer budget helps once the percentages come out in whole portions, though one that still has to round may be refused again. Scale the rates and `max_per_layer` to match, so that it's still the same metal. In examples/oxidation.json, make it 24 portions, halve each `rate_per_portion_per_s` and double `max_per_layer` to 12. Those percentages are then exactly `0,3,9,12,0,0`.

## Reading the reports

A placement is *untraced* if in any case its curve, or a loop that was found, couldn't be followed. It's also untraced if part of the pellet would be below absolute zero, in the operating range or at the temperature that `states` is asked for. That takes a reaction that absorbs heat at a rate that doesn't depend on temperature. Any other placement is *rejected* if a state found in any case's range is above that case's limit, and *safe* if none is.

- **`choose`** prints a row for each placement, and chooses the safe one with the greatest low yield. The peak is the hottest temperature in the pellet over the whole range, while ignition and extinction are gas temperatures. Depths have three decimals for a radius of 1 mm or more, four from 0.1 mm, and so on.
- **`trace`** gives the verdict, the curve's turning points, the gas that each loop lies in, and the states at eleven temperatures across the range. With `--csv` it prints the curve's states and then each loop's, whose course is `loop`.
- **`states`** lists every state found at one gas temperature, from the coolest peak to the hottest.

A state's remarks say whether it's `unstable`, `overheats` or is on a `loop`. No slow change of the gas leads to a closed loop, but a hot start may. So its states count like any others, for the verdict, the peak and both yields. Ignition and extinction are those of the connected curve alone.

With upsets, a case's *margin* is its limit less its hottest peak. The *worst case* has the least margin, and a tie goes to the earlier one.

- `choose` adds each placement's worst case and margin. The other figures are the normal case's, and so is the low yield that it chooses by. If the normal case alone would choose another placement, a last line gives that one.
- `trace` gives the verdict over all the cases, a table of them, and the worst one's report. With `--csv` it prints every case's rows, with a last column, `case`.
- `states` lists each case's states in turn.
- With `--case`, a first line names the case, except in the CSV.

| Exit code | Meaning |
|-|-|
| 0 | The command is done. |
| 1 | `choose` found no safe placement, or `trace` rejected its one. |
| 2 | The command line or the study is wrong. |
| 3 | A placement is untraced. `choose` still compares the others. |
| 101 | The output couldn't all be written, as on a full disk, whatever the verdict was. Standard error says so. A crash has this code too. |
| 141 | A pipe's reader closed it, as `head` may, and the command ended quietly. |

### What "safe" leaves out

**"Safe" means only that no state that was found overheats.** Allow for each of these gaps.

- **The search can miss a loop.** It looks at eleven temperatures across the range, and at one outside it that `states` is asked for. At each, it turns up an imaginary heater in the deepest metal to see what lights. So it misses a loop that lies wholly between two of those temperatures. It also misses one that the heater doesn't lead to, as when a heavier layer lights first or the heating can't be followed in 1,000 steps. Loops are common when a little metal lies deep below a heavy shell, so search such a placement more closely, as the next two points show.
- **A wider range can turn "rejected" into "safe",** since it spreads the eleven temperatures out. In examples/closed_loop.json with a conductivity of 0.52, `100,0,1` is rejected for gas from 620 to 670 K, where a loop reaches 1037.1 K. For 470 to 670 K that loop is missed, and the placement is called safe. So cover a wide range with upsets too, as each gets its own search. These four reject that placement:

      "upsets": [
        { "name": "from-470", "low_temperature_k": 470, "high_temperature_k": 520 },
        { "name": "from-520", "low_temperature_k": 520, "high_temperature_k": 570 },
        { "name": "from-570", "low_temperature_k": 570, "high_temperature_k": 620 },
        { "name": "from-620", "low_temperature_k": 620, "high_temperature_k": 670 }
      ]

- **A narrower range can lose a loop too.** The heater may lead to a loop at only some of the temperatures where it lies, and the narrower range's eleven may not include one of those. So keep the whole range as the study's own, and add the narrow ones beside it.
- **Cases aren't combined, and conditions between them aren't checked.** A placement that's safe with a rich feed and safe at low flow may overheat with both, or with a feed between the two that you gave. Give any such condition an upset of its own.
- **A catalyst can overheat as it ages,** since a weaker shell lets more reactant through to the metal below it. In examples/closed_loop.json with a main rate of 21, `100,0,1` is safe when fresh and at an `activity_factor` of 0.003, but reaches 1034.2 K at 0.3, against a limit of 800 K. So give upsets at several activities between fresh and spent, such as 0.3, 0.1, 0.03 and 0.01.
- **A small percentage may round to no metal at all.** With 12 portions, 4.16% or less does. A little metal can decide the verdict: in examples/closed_loop.json, `101,0,0` is safe and `100,0,1` overheats. So check the portions that the report shows, and use a [finer budget](#percentages) if a layer has lost its metal.
- **Stability is only partly checked.** A state is marked `unstable` where the curve or a loop runs backward. The others aren't tested for stability or oscillation, so check separately that a pellet can stay in the state that you plan to run it in.
- **The figures have margins of accuracy.** The solver refines its mesh until two in a row agree to 0.03% in temperature and 0.3% in yield, so allow a margin of about that size. For a turning point, the 0.03% is of its gas or its peak temperature, whichever is hotter. A yield may also be off by a ten-millionth of the reactant used. The meshes are only compared at the eleven temperatures and at the turning points, so other states, such as the CSV's outside the range, may be less accurate. They aren't compared on the coldest temperature, so a pellet whose distance from 0 K is within 0.3% of its cooling may fall on either side.

## What's proved, and what's only tested

The proofs are about the states that the solver finds. They start after the study and the placements have been read, and don't rule out a crash or a run that never ends. With `--case` they cover that case alone, which stands in for the normal one.

These rules are proved for every input:
- **The budget.** Every placement that's traced uses exactly the budget of portions, with no layer over its capacity.
- **What's compared.** `choose` compares just the placements that you give it. If you give none, it leaves out no band that can hold the metal, and refuses only if there are over 200 layers.
- **Percentages.** Each layer gets its nearest whole number of portions, with halves rounded up. Percentages are accepted exactly when they add up to 100 and those portions fit the layers and the budget. The reports and verdicts come from the portions alone.
- **The cases.** Each upset's case is the study with just that upset's values written in. None is dropped, and no case affects another's curve or verdict.
- **The states.** For each case, `states` prints a row for each state found at your temperature, in order of peak temperature, and no other rows. `trace` does the same at each temperature that it lists, in the case that it shows in full.
- **The verdict.** A case rejects a placement exactly when a state found in its operating range is above its limit, and its hottest state is the hottest of those. `trace` calls the placement rejected if any case rejects it, and safe otherwise. The worst case has the least margin, and a tie goes to the earlier one.
- **The choice.** `choose` prints a row for each placement, which says "safe" only if it was traced in every case and rejected in none. If any placement is safe, it chooses a safe one, and no safe one has a greater low yield in the normal case.
- **Untraced placements.** A placement is only judged if, in every case, its connected curve was followed past the top of the operating range. A curve that was followed is refused exactly when a state found in the range, or at the temperature that `states` is asked for, has its coldest temperature below 0 K. For an untraced placement, `trace` and `states` print no report, and `choose` leaves it out of the choice.
- **The output.** A command only exits with 0, 1 or 3 after the system has accepted all of its report.

The rest is only tested:
- **That the solver finds the right states,** or can trace a given study at all. Its temperatures, yields and turning points are compared with textbook formulas and with two separate solvers (src/shooting.tests and src/relaxation.tests). Neither solver covers reactions with different activation energies in a pellet that has several states even with its surface temperature fixed.
- **That loops are found,** followed once round and counted, and leave a placement untraced if they can't be followed. A third solver checks them for one reaction (src/inward_shooting.tests), and none does for several.
- **That the solver skips nothing.** On generated studies, the curve doesn't turn beyond its ends, no state between the computed ones is hotter than the reported peak, and asking `states` about a temperature in the range doesn't change what's found.
- **Pellets at their limits.** One that only absorbs heat is safe in gas at exactly its limit, and one that releases a little is rejected there. The coldest temperature is compared with a formula, for one reaction and no film.
- **The other figures and words.** That covers spreading the metal over the mesh, the mean yields, ties in yield, the figures and names in each row, the reports' other lines and tables, and all of the CSV.
- **Input and errors.** That covers reading the command line, the study and a placement's text, which case an error names, the messages, what happens when output is lost, and the number that each outcome exits with.

On every run, the program also checks the ranges of the study's numbers, that each state converges, that two meshes agree, and that every state and mean yield is finite.
