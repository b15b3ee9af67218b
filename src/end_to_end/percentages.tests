// Placements that are written as percentages of the metal.
import server/scenarios { CommandResult }
import ../samples { closed_loop, low_flow, oxidation, typo, upsets_example }
import ../studies { Metal, Study }
import ./harness { comparison_legend, refusal, run_on, yield_legend }

test "trace names a placement in percentages by its portions" with scenarios {
  stdout = """
    Placement 0,6,6,0,0,0 is safe in gas from 470 K to 520 K.
    Hottest state: 604.6 K, in gas at 520.0 K. The limit is 700 K.
    Mean yield: 7.106 in the least productive states, 7.106 in the most.

    The curve has no ignition or extinction.

    States across the operating range:
    gas K  surface K  peak K   yield  selectivity
    470.0      471.3   471.6  0.6641       100.0%
    475.0      476.8   477.2  0.8874       100.0%
    480.0      482.4   482.9   1.186       100.0%
    485.0      488.2   488.9   1.590       100.0%
    490.0      494.3   495.3   2.144       100.0%
    495.0      500.9   502.2   2.925       100.0%
    500.0      508.1   510.0   4.074       100.0%
    505.0      516.8   519.5   5.914       100.0%
    510.0      529.1   533.4   9.556       100.0%
    515.0      568.2   579.3   26.55        99.8%
    520.0      591.3   604.6   35.43        99.6%

    {yield_legend}

    """
  expect run_on(oxidation(), "trace study.json 0%,50%,50%,0%,0%,0%") == CommandResult { stdout }
}

test "choose takes both forms at once, with a row for each in the order given" with scenarios {
  stdout = """
    Compared 3 placements of 12 portions in gas from 470 K to 520 K.
    The pellet overheats above 700 K.
    Verdicts also cover 3 upsets: rich-feed, low-flow, start-up.
    Yields, peaks, ignition and extinction are those of the normal case.

    placement    depth mm     verdict   worst case  margin K  low yield  high yield  peak K  ignition K  extinction K
    0,2,5,5,0,0  0.177-0.920  rejected  low-flow        -3.2      4.647       4.647   564.3           -             -
    0,0,6,6,0,0  0.379-0.920  safe      low-flow        91.9      4.252       4.252   557.1           -             -
    0,1,6,5,0,0  0.177-0.920  safe      low-flow        59.3      4.484       4.484   561.0           -             -

    {comparison_legend}

    Chosen: 0,1,6,5,0,0, with its metal 0.177-0.920 mm below the surface.
    It has the greatest low yield of the safe placements.
    Without the upsets, 0,2,5,5,0,0 would be chosen, with a low yield of 4.647.

    """
  written = "0%,12.5%,43.75%,43.75%,0%,0% 0,0,6,6,0,0 0%,8.33%,50%,41.67%,0%,0%"
  expect run_on(upsets_example(), "choose study.json {written}") == CommandResult { stdout }
}

test "states takes spaced percentages, and a small one rounds to no metal" with scenarios {
  stdout = """
    Case: low-flow
    Placement 0,4,4,4,0,0: found 1 steady state in gas at 520 K.

    gas K  surface K  peak K  yield  selectivity
    520.0      729.6   746.3  48.22        85.2%  overheats

    {yield_legend}

    """
  spaced = "0.1%, 33.3%, 33.3%, 33.3%, 0%, 0%"
  expect run_on(upsets_example(), "states study.json '{spaced}' --at 520 --case low-flow")
    == CommandResult { stdout }
}

// The example with its metal cut into other portions, which have these rates.
fn with_budget(metal: Metal, main_rate: F64, decay_rate: F64) -> Study {
  var study = Study { ..oxidation(), metal }
  study.reactions.main.rate_per_portion_per_s = main_rate
  edit decay = study.reactions.decay else panic("the example's product decays")
  decay.rate_per_portion_per_s = decay_rate
  study
}

test "percentages are of the study's own budget" with scenarios {
  study = with_budget(Metal { portions: 50, layers: 4 }, main_rate: 0.0072, decay_rate: 4.8e-6)
  stdout = """
    Placement 0,15,17,18: found 1 steady state in gas at 510 K.

    gas K  surface K  peak K  yield  selectivity
    510.0      522.6   533.6  6.313        99.9%

    {yield_legend}

    """
  expect run_on(study, "states study.json 0%,29%,34.5%,36.5% --at 510") == CommandResult { stdout }
}

test "a finer budget takes percentages that a coarser one refuses" with scenarios {
  command = "trace study.json 0%,12.5%,37.5%,50%,0%,0%"
  expect run_on(oxidation(), command).exit_code == 2

  halves = Metal { portions: 24, layers: 6, max_per_layer: 12 }
  finer = with_budget(halves, main_rate: 0.015, decay_rate: 0.00001)
  expect run_on(finer, command).stdout.starts_with("Placement 0,3,9,12,0,0 is safe ")
}

test "one percent in the core is enough to overheat on a loop" with scenarios {
  stdout = """
    Compared 2 placements of 101 portions in gas from 620 K to 660 K.
    The pellet overheats above 800 K.

    placement  depth mm     verdict   low yield  high yield  peak K  ignition K  extinction K
    100,0,1    0.000-1.200  rejected      174.7        2169  1125.0           -             -
    101,0,0    0.000-0.152  safe          174.5       174.5   666.7           -             -

    {comparison_legend}

    Chosen: 101,0,0, with its metal 0.000-0.152 mm below the surface.
    It has the greatest low yield of the safe placements.

    """
  expect run_on(closed_loop(), "choose study.json 99%,0%,1% 100%,0%,0%") == CommandResult { stdout }
}

test "percentages get the report and exit code of their portions" with scenarios {
  (command, option) = each(
    ("choose", ""),
    ("trace", ""),
    ("trace", " --csv"),
    ("trace", " --case normal"),
    ("states", " --at 500"),
  )
  study = oxidation(upsets: [each(low_flow, typo)])
  in_portions = run_on(study, "{command} study.json 0,2,5,5,0,0{option}")
  expect in_portions.exit_code != 2
  expect run_on(study, "{command} study.json 0%,12.5%,43.75%,43.75%,0%,0%{option}") == in_portions
}

test "wrong percentages are refused with their reason, and no report" with scenarios {
  (placement, reason) = each(
    ("0%,50%,49.99%,0%,0%,0%", "a placement's percentages have to add up to exactly 100"),
    (
      "0%,50%,6,0%,0%,0%",
      "in percentages, every entry is digits with at most two decimals and then %, as in 12.5%",
    ),
    ("0%,50%,50%", "a placement needs 6 layers, but this has 3"),
    ("0%,75%,25%,0%,0%,0%", "a layer can't hold more than 6 portions"),
    (
      "0%,12.5%,37.5%,50%,0%,0%",
      "a placement has to use exactly 12 portions, but these percentages round to 0,2,5,6,0,0",
    ),
  )
  expect run_on(oxidation(), "choose study.json 0,6,6,0,0,0 {placement}") == refusal(reason)
  expect run_on(oxidation(), "trace study.json {placement}") == refusal(reason)
  expect run_on(oxidation(), "states study.json {placement} --at 500") == refusal(reason)
}

// Both are 0,8,5,0,0,0, which is over the budget and also overloads a layer.
test "an overloaded layer is reported before the total for percentages, but not portions"
    with scenarios {
  expect run_on(oxidation(), "trace study.json 0%,62.5%,37.5%,0%,0%,0%")
    == refusal("a layer can't hold more than 6 portions")
  expect run_on(oxidation(), "trace study.json 0,8,5,0,0,0")
    == refusal("a placement has to use exactly 12 portions")
}

test "the help shows both forms of a placement" with scenarios {
  help = run_on(oxidation(), "--help").stdout
  expect help.contains("0,6,6,0") and help.contains("0%,12.5%,87.5%,0%")
}
