# Notes

## Open questions
- **Should a hot state on a closed loop reject a placement?** SPEC.md asks for connected states, so loops apart from the curve aren't searched for. They do occur, and can overheat: `trace examples/closed_loop.json 100,0,1` says "safe", with a peak of 668 K against a limit of 800 K, but in gas from about 600 K to 670 K its core can also burn at up to 1,125 K. No slow change of the gas temperature leads there, though a hot start might. The alternative is a second, slower search from hot starting points, which could find most such loops but not promise all.
- **What is "yield"?** Here it's the wanted product that leaves the pellet, in mol per m³ of pellet per second. The share of the used reactant that leaves as product is shown beside it, as selectivity.
- **Which state's yield ranks a placement, where there are several?** Here it's the lowest at each gas temperature, averaged over the operating range. The report says so, and shows the highest too.
- **What varies over the operating range?** Here it's the gas temperature alone.
- **Which reactions?** Here they're first order: reactant to product, and optionally reactant to waste and product to waste. The gas outside holds no product.
- **Should unstable states be told apart?** Here only those where the curve runs backward are marked, and every turn is called an ignition or an extinction, even one between two unstable branches. The alternative is a stability test, which needs the pellet's heat capacity and porosity.

## Rules that must always hold
1. Every placement uses exactly my number of metal portions.
2. I see every state that was found at a condition, from the coolest peak to the hottest.
3. A placement is rejected if any state found in my operating range overheats the pellet, and a rejected placement is never chosen.
4. No safe placement that was compared yields more than the chosen one.
5. A hot state isn't missed because the curve only reaches it by way of temperatures outside my range.
6. Every state that I'm shown balances reaction with diffusion and conduction. If the curve can't be followed, I'm told, and that placement isn't called safe.

## Other rules
- A peak exactly at the limit doesn't overheat. Verdicts use unrounded temperatures.
- States whose peaks differ only by rounding, as when several use up all the reactant, may be listed in any order.
- Unstable states count, both for rejection and for the low and high yields.
- Portions that don't divide evenly over a band go to its outer layers.
- A tie in yield goes to the placement that's listed first. Bands are listed shallowest first, and then thinnest first.
- Turning points are reported even outside the operating range, but not an ignition in gas below 0.1 K, or the extinction or "never" that follows it along the curve. The CSV doesn't mark those either. Each one where the gas stops getting hotter is called an ignition, and each of the others an extinction.
- If a hot state survives any cooling, its extinction is shown as "never". The CSV then has a gap, where the curve passes through gas below 0 K.
- An activation energy counts as 0 if it changes the rate by under 0.03% from the coldest temperature that's given upward, and could only ignite below 0.1 K. For gas from 470 K, that's up to about 0.001 kJ/mol.
- Such a rate never slows. If it absorbs enough heat to take the whole pellet below 0 K, the placement is untraced. If it takes only the inside there, nothing says so.
- A placement is untraced if any temperature or rate on its curve is too large to represent, even outside the operating range.
- `states` accepts a temperature outside the operating range, and says that it's outside.
