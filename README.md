# Inside a Catalyst Pellet

In a porous catalyst pellet, one gas temperature can have both a cool and a hot steady state. This command follows the curve of those states around its turning points, for each placement of a fixed budget of metal, and searches for closed loops of states apart from it. It reports yield, peak temperature, ignition and extinction, and chooses how deep the metal should go, so that it also survives any upsets that you list.

## Running it

Build it with `stet build`, which writes tmp/main.

    tmp/main choose examples/oxidation.json                          # compare every band of metal
    tmp/main choose examples/oxidation.json 0,6,6,0,0,0 0,6,0,0,0,6  # compare just these
    tmp/main trace examples/oxidation.json 6,6,0,0,0,0               # one placement in detail
    tmp/main trace examples/oxidation.json 0%,50%,50%,0%,0%,0%       # one in percentages
    tmp/main trace examples/oxidation.json 6,6,0,0,0,0 --csv         # its whole curve, to plot
    tmp/main states examples/oxidation.json 6,6,0,0,0,0 --at 491     # every state in gas at 491 K
    tmp/main trace examples/closed_loop.json 100,0,1                 # one that overheats on a loop
    tmp/main choose examples/upsets.json                             # one that survives a bad day
    tmp/main trace examples/upsets.json 0,6,6,0,0,0 --case low-flow  # one case alone

The pellet is divided into layers of equal volume. A *placement* gives each layer's portions of metal, from the surface inward. A *band* spreads them evenly over neighboring layers, and `choose` tries every depth and width. It refuses to for more than 200 layers, but you can still give it placements. Here's part of its report:

    placement    depth mm     verdict   low yield  high yield  peak K  ignition K  extinction K
    6,6,0,0,0,0  0.000-0.379  rejected      8.459       38.60  1871.7       509.2          32.3
    2,2,2,2,2,2  0.000-3.000  rejected      5.103       66.31  1835.2       519.4         137.8
    0,6,6,0,0,0  0.177-0.619  safe          7.106       7.106   604.6           -             -
    0,0,0,0,6,6  0.920-3.000  safe          2.668       2.668   545.5           -             -

    Chosen: 0,6,6,0,0,0, with its metal 0.177-0.619 mm below the surface.

Yield is the product that leaves, in mol per m³ of pellet per second. Low and high yield take the least and the most productive state at each gas temperature, averaged over the operating range. The safe placement with the greatest low yield is chosen. Ignition and extinction are gas temperatures. Depths have three decimals for a radius of 1 mm or more, four from 0.1 mm, five from 0.01 mm, and so on.

A state on a closed loop counts like any other, for the lists, the hottest state, the verdict and both yields. Its remarks end with `loop`, which is also its course in the CSV, where each loop follows the curve. Ignition and extinction are those of the connected curve, and after them `trace` says what gas each loop lies in.

A reaction that absorbs heat, at a rate that doesn't depend on temperature, can cool a pellet below 0 K on paper. If any part of it is that cold in a state found in the operating range, or at the temperature that `states` is asked for, the placement gets no verdict. States in other gas don't count for this.

| Exit code | Meaning |
|-|-|
| 0 | Done |
| 1 | `choose` found no safe placement, or `trace` rejected its one |
| 2 | The command line or the study is wrong |
| 3 | The placement is *untraced* in some case: a curve, or a loop that was found, couldn't be followed, or part of the pellet would be below absolute zero. `choose` still compares the others |
| 101 | The output couldn't all be written, as on a full disk, whatever the verdict was. Standard error says so. A crash has this code too |

If a pipe's reader has closed it, as `head` may, the command ends quietly with 141.

## Percentages

Any placement may be written as each layer's percentage of the metal, from the surface inward, as in `0%,12.5%,43.75%,43.75%,0%,0%`. Every entry is digits with at most two decimals and then `%`, and they have to add up to exactly 100. Each layer gets its percentage of the study's portions, rounded to the nearest whole portion, and an exact half rounds up. With 12 portions that example is `0,2,5,5,0,0`, which is what the reports call it. `choose` can be given some placements in each form.

- **A small percentage may round to no metal at all.** With 12 portions, 4.16% or less does. The verdict is on the portions that the report shows, and a little metal can decide it: in examples/closed_loop.json, `101,0,0` is safe and `100,0,1` overheats.
- **Percentages that round to more or less than the budget are refused,** even though they add up to 100. With 12 portions, `0%,12.5%,37.5%,50%,0%,0%` rounds to `0,2,5,6,0,0`, which is 13. The message shows those portions, so that you can choose which layer to change.
- **A finer budget helps once the percentages come out in whole portions.** Scale the rates per portion and `max_per_layer` to match, so that it's still the same metal. In examples/oxidation.json, make it 24 portions, halve each `rate_per_portion_per_s` and double `max_per_layer` to 12. Those percentages are then exactly `0,3,9,12,0,0`. A budget that's finer but still has to round may be refused again.

## The study

Start from [examples/oxidation.json](examples/oxidation.json). Each name ends with its unit, and every number has to be above 0, except that a heat may be anything and an activation energy may be 0, for a rate that doesn't depend on temperature.

| Section | What it gives |
|-|-|
| `pellet` | The `shape` (`slab`, `cylinder` or `sphere`), its radius (half of a slab's thickness), its effective diffusivity and conductivity, and the temperature above which it overheats |
| `film` | The transfer coefficients between gas and surface. Leave it out if the surface is at the gas's conditions |
| `gas` | The reactant's concentration, and the operating range of temperatures |
| `reactions` | `main` (reactant to product), and optionally `side` (reactant to waste) and `decay` (product to waste). Each is first order, with an activation energy and the heat that it *releases*. Its rate constant is the one at the reference temperature, with one portion of metal spread through the whole pellet |
| `metal` | The budget of `portions`, the number of `layers`, and optionally `max_per_layer` |
| `upsets` | Optionally, a list of other conditions that a placement has to survive |

## Upsets

See [examples/upsets.json](examples/upsets.json). Each upset has its own `name`, of a-z, 0-9 and hyphens, which can't be `normal`. It may give any of these, and what it leaves out is the study's own:

- `reactant_mol_per_m3`, `low_temperature_k` and `high_temperature_k`
- `mass_transfer_m_per_s` and `heat_transfer_w_per_m2_k`. If the study has no film, give both or neither
- `max_temperature_k`
- `activity_factor`, which multiplies every reaction's rate constant

The *cases* are the study's own conditions, named `normal`, and then the upsets. Each is traced, searched for loops and judged by its own range and limit, so the time grows in step with their number. A placement is safe only if it's safe in every case, and is untraced if any case is. A case's *margin* is its limit less its hottest peak. The *worst case* has the least margin, and a tie goes to the earlier one.

**Conditions between the cases aren't checked,** and nor are two upsets at once. A placement that's safe with a rich feed and safe at low flow may overheat with both, or with a feed between the two that you gave. Give any such condition an upset of its own.

**Less activity can be hotter, so a catalyst can overheat as it ages.** A weaker shell lets more reactant through to the metal below it. In examples/closed_loop.json with a main rate of 21, `100,0,1` is safe when fresh and at an `activity_factor` of 0.003, but reaches 1034.2 K at 0.3, against a limit of 800 K. So give upsets at several activities between fresh and spent, such as 0.3, 0.1, 0.03 and 0.01.

- `choose` adds each placement's worst case and margin. The other figures are the normal case's, and so is the low yield that it chooses by. If the normal case alone would choose another placement, a last line gives that one.
- `trace` gives the verdict over all the cases, a table of them, and the worst one's report. With `--csv` it prints every case's rows, with a last column, `case`.
- `states` lists each case's states in turn.
- `--case NAME`, on any command, looks at that case alone, as if it were the whole study. Except in the CSV, a first line names it.

## How it works

The balances of matter and heat are solved on finite volumes (src/mesh.stet, src/balances.stet). Pseudo-arclength continuation follows them from gas too cold to react to gas too hot for a second state, however far outside the operating range that leads (src/continuation.stet). The mesh is refined until two in a row agree to 0.03% in temperature and 0.3% in yield, at eleven temperatures across the range, and on where the curve turns (src/curves.stet). So allow a margin of about that size. For a turning point, the 0.03% is of its gas or its peak temperature, whichever is hotter. A yield may also be off by a ten-millionth of the reactant used.

No slow change of the gas leads to a closed loop, though a hot start may. So at each of those eleven temperatures, and at one outside the range that `states` is asked for, the search holds the gas still and turns up a heater in the deepest metal, until the heater alone would warm the center as much as the reactions ever could (src/loops.stet). Each new state that it passes with the heater just off is on a loop, which is followed all the way round and refined to the same margins.

- **The search doesn't find every loop,** and "safe" says nothing about one that it misses. It misses a loop that lies wholly between two of the eleven temperatures. It also misses one that heating the deepest metal doesn't lead to, as when that lights a heavier layer first, or where the heating can't be followed in 1,000 steps. Of 3,200 studies drawn to provoke loops, with one reaction, it found some in about 600. In 5, a separate solver found states at those temperatures that the search had missed.
- **Widening a range can turn "rejected" into "safe",** since it spreads the eleven temperatures out. In examples/closed_loop.json with a conductivity of 0.52, `100,0,1` is rejected for gas from 620 to 670 K, where a loop reaches 1037.1 K. For 470 to 670 K that loop is missed, and the placement is called safe, and chosen over `101,0,0`. So cover a wide range with upsets too, as each gets its own search. These four reject that placement:

      "upsets": [
        { "name": "from-470", "low_temperature_k": 470, "high_temperature_k": 520 },
        { "name": "from-520", "low_temperature_k": 520, "high_temperature_k": 570 },
        { "name": "from-570", "low_temperature_k": 570, "high_temperature_k": 620 },
        { "name": "from-620", "low_temperature_k": 620, "high_temperature_k": 670 }
      ]

- **Narrowing a range can lose a loop too.** The heater may lead to a loop at only some of the temperatures where it lies, and the narrower range's eleven may not include one of those. In one study, a loop's states at 700 K are listed for a range of 560 to 740 K, and missed for 640 to 740 K. So keep the whole range as the study's own, and add the narrow ones beside it.
- The search makes a run about one and a half times as long, and about three times with a loop to follow. A loop that needs much finer meshes than its curve takes longer: in those studies, about one in a hundred took over ten times as long, and the worst took fifty times, or 6 seconds.
- A state is marked `unstable` where the curve or a loop runs backward. Other states aren't tested for stability or oscillation.
- Most curves take under a second, apart from the search. Of 2,500 drawn studies with ordinary rates and heats, all were traced, and 5 took over 5 seconds. Of 2,000 that included very steep rates and rises of thousands of kelvin, 3 couldn't be traced, and 24 were stopped after 20 seconds.

## What's proved, and what's tested

The proofs are about the states that the solver finds, so **"safe" means that no state that was found overheats.** Which loops are found depends on the range: widening it can turn "rejected" into "safe", and narrowing it can lose a loop too. [How it works](#how-it-works) shows how to cover a wide range with upsets. That the solver finds the right states, or can trace a given study at all, is only tested. The proofs also start after the study and the placements have been read, and don't rule out a crash or a run that never ends.

Proved, for every input:
- **The budget.** Every placement that's traced uses exactly the budget of portions, with no layer over its capacity. Spreading that metal over the solver's mesh is only tested.
- **What's compared.** `choose` compares just the placements that you give it. If you give none, it leaves out no band that can hold the metal, and refuses only if there are over 200 layers.
- **Percentages.** Each layer gets its nearest whole number of portions, with halves rounded up, so one with 0% gets none. Percentages are accepted exactly when they add up to 100 and those portions fit the layers and the budget. The reports and verdicts come from the portions alone.
- **The cases.** An accepted study has its normal case and then one for each upset, which is the study with just that upset's values written in. No case affects another's curve or verdict.
- **The states.** For each case, `states` prints a row for each state found at your temperature, in order of peak temperature, and no other rows. `trace` does the same at each temperature that it lists, in the one case that it shows in full.
- **The verdict.** A case rejects a placement exactly when a state found in its operating range, on the curve or on a loop, is above its limit. Its hottest state is the hottest of those found in the range. `trace`'s report begins by calling the placement rejected if any case rejects it, and safe otherwise.
- **The worst case.** It's the one with the least margin, and a tie goes to the earlier one. That the reports print its name is only tested.
- **The choice.** `choose` prints a row for each placement, which says "safe" only if that placement was traced in every case and rejected in none. If any placement is safe, it chooses a safe one, and no safe one has a greater low yield in the normal case. Working out the yields and breaking ties are only tested.
- **A curve that can't be followed.** A placement is only judged if its connected curve was followed past the top of the operating range, in every case. Otherwise `trace` and `states` print no report, and `choose` leaves it out of the choice.
- **Absolute zero.** A curve that was followed is refused exactly when a state found in the operating range, or at the temperature that `states` is asked for, has its coldest temperature below 0 K. That placement is untraced in the same way, so it's never called safe. Working out a state's coldest temperature is only tested.
- **The output.** A command only exits with 0, 1 or 3 after the system has accepted all of its report. What it does otherwise is only tested, as is lost output from `--help`.

With `--case`, these rules cover that case alone, and it stands in for the normal one.

Only tested:
- The states' temperatures and yields, and the turning points. These are compared with Thiele's and Wheeler's formulas, Frank-Kamenetskii's ignition limits, a stirred tank's closed form, and two separate solvers. One has a single reaction and no film, and also checks three reactions that act as one (src/shooting.tests). The other has a film and all three reactions, and checks the example's hot states and a mean yield across its ignition (src/relaxation.tests). Neither covers reactions with different activation energies in a pellet that has several states even with its surface temperature fixed.
- That loops are found, followed once round and counted among the states, and that they leave a placement untraced if they can't be. On generated pellets with one reaction, a heavy shell and a light core, the states are compared with all those of a third solver, which follows no curve (src/inward_shooting.tests). No separate solver checks loops with several reactions.
- That asking `states` about a temperature in the range changes neither the curve nor its loops, on generated studies.
- That no state between the computed ones is hotter than the reported peak, on generated studies and on pellets whose peak has a maximum between two steps.
- That a pellet that only absorbs heat is never hotter than its gas, so that it's safe in gas at exactly its limit, and that one that releases a little is rejected there. Both are on generated studies.
- A pellet's coldest temperature, against Thiele's and Prater's formulas for one reaction and no film, to 0.3% of the cooling. The meshes aren't compared on it, so a pellet that's about that close to 0 K may fall on either side.
- That the curve doesn't turn beyond either of its ends, on generated studies that are followed further both ways.
- Activation energies at or near 0, which are compared with the second solver, and the decimals of a depth.
- The rest of the reports: the figures and names in each row, which temperatures `trace` lists, the tables of cases and of turning points, the count of rejecting cases, the loops' lines, the line on what would be chosen without the upsets, and all of the CSV.
- Reading the command line and the study. That includes turning a placement's text into numbers, which upsets are refused, and that `--case` reaches each command.
- The messages for errors, and the number that each outcome exits with.

Checked on every run: the ranges of the study's numbers, the convergence of each state, and that every state and mean yield is a finite number. So is the agreement of the two meshes, but only at the eleven temperatures and on the gas temperatures where the curve or a loop turns. Other states, such as those outside the range in the CSV, may be less accurate.
