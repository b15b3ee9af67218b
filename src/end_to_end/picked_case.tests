// Looking at one case alone, with --case.
import server/scenarios { CommandResult }
import ../samples { low_flow, oxidation, rich_feed, typo }
import ../studies { Upset }
import ./harness { comparison_legend, refusal, run_on, yield_legend }

// A report gets a heading, but the CSV and a run that prints nothing don't.
fn under_name(name: Str, result: CommandResult) -> CommandResult {
  if result.stdout == "" or result.stdout.starts_with("gas_k,") { return result }
  CommandResult { ..result, stdout: "Case: {name}\n{result.stdout}" }
}

test "--case compares placements in one case alone" with scenarios {
  study = oxidation(upsets: [rich_feed, low_flow])
  stdout = """
    Case: rich-feed
    Compared 3 placements of 12 portions in gas from 470 K to 520 K.
    The pellet overheats above 700 K.

    placement    depth mm     verdict   low yield  high yield  peak K  ignition K  extinction K
    0,6,6,0,0,0  0.177-0.619  rejected      28.74       42.19   709.2       501.6         489.7
    0,4,4,4,0,0  0.177-0.920  safe          24.72       26.72   693.4       502.4         499.8
    0,0,6,6,0,0  0.379-0.920  safe          9.844       9.844   596.6           -             -

    {comparison_legend}

    Chosen: 0,4,4,4,0,0, with its metal 0.177-0.920 mm below the surface.
    It has the greatest low yield of the safe placements.

    """
  expect run_on(study, "choose study.json 0,6,6,0,0,0 0,4,4,4,0,0 0,0,6,6,0,0 --case rich-feed")
    == CommandResult { stdout }
}

test "--case traces a placement in one case alone" with scenarios {
  var study = oxidation(upsets: [rich_feed])
  study.gas.high_temperature_k = 470.0
  stdout = """
    Case: rich-feed
    Placement 6,6,0,0,0,0 is rejected in gas from 470 K to 470 K.
    Hottest state: 2361.7 K, in gas at 470.0 K. The limit is 700 K.
    Mean yield: 0.9441 in the least productive states, 46.22 in the most.

    Turning points:
    gas K  surface K  peak K  yield  selectivity
    500.8      524.7   527.0  11.91       100.0%  ignition
    A hot state survives however cold the gas is, so cooling won't put it out.

    States across the operating range:
    gas K  surface K  peak K   yield  selectivity
    470.0      471.9   472.1  0.9441       100.0%
    470.0      562.5   571.2   46.22       100.0%  unstable
    470.0     2361.0  2361.7   19.31         3.5%  overheats

    {yield_legend}

    """
  expect run_on(study, "trace study.json 6,6,0,0,0,0 --case rich-feed")
    == CommandResult { exit_code: 1, stdout }
}

test "--case gives what a study with its values written in does, under its name" with scenarios {
  (name, reactant) = each(("normal", 8.0), ("rich-feed", 11.0), ("typo", 1e308))
  (command, option) =
    each(("choose", ""), ("trace", ""), ("trace", " --csv"), ("states", " --at 496"))
  line = "{command} study.json 0,6,6,0,0,0{option}"
  var study = oxidation()
  study.gas.reactant_mol_per_m3 = reactant
  written_in = run_on(study, line)
  expect run_on(study, "{line} --case normal") == under_name("normal", written_in)

  with_upsets = oxidation(upsets: [typo, rich_feed])
  expect run_on(with_upsets, "{line} --case {name}") == under_name(name, written_in)
}

test "--case takes any case's name, and lists them all if it's given another" with scenarios {
  command = "states study.json 0,0,0,0,6,6 --at 500"
  expect run_on(oxidation(), "{command} --case low-flow")
    == refusal("there's no case named low-flow. The cases are: normal")

  study = oxidation(upsets: [rich_feed, Upset { name: "-10k" }])
  expect run_on(study, "{command} --case -10k").stdout.starts_with("Case: -10k\n")
  expect run_on(study, "{command} --case rich")
    == refusal("there's no case named rich. The cases are: normal, rich-feed, -10k")
}
