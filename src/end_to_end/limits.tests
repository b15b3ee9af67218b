// Pellets at the two limits of temperature: the study's own, and absolute zero.
import server/scenarios { CommandResult }
import ../samples { oxidation, typo }
import ../studies { Study, Upset }
import ./harness { comparison_legend, run_on, yield_legend }

// The example with no film and no decay, and with this heat for its main reaction.
fn bare_study(heat: F64) -> Study {
  var study = Study { ..oxidation(), film: none }
  study.reactions.decay = none
  study.reactions.main.heat_kj_per_mol = heat
  study
}

// Its range ends at its limit, which is 600 K.
fn study_at_limit(heat: F64) -> Study {
  var study = bare_study(heat)
  study.gas.high_temperature_k = 600.0
  study.pellet.max_temperature_k = 600.0
  study
}

test "a pellet that absorbs heat is safe in gas at exactly its limit" with scenarios {
  set_time_limit(120s)
  study = study_at_limit(heat: -100.0)
  stdout = """
    Compared 15 placements of 12 portions in gas from 470 K to 600 K.
    The pellet overheats above 600 K.

    placement    depth mm     verdict  low yield  high yield  peak K  ignition K  extinction K
    6,6,0,0,0,0  0.000-0.379  safe         21.16       21.16   600.0           -             -
    4,4,4,0,0,0  0.000-0.619  safe         18.39       18.39   600.0           -             -
    3,3,3,3,0,0  0.000-0.920  safe         16.35       16.35   600.0           -             -
    3,3,2,2,2,0  0.000-1.349  safe         16.05       16.05   600.0           -             -
    2,2,2,2,2,2  0.000-3.000  safe         13.41       13.41   600.0           -             -
    0,6,6,0,0,0  0.177-0.619  safe         13.39       13.39   600.0           -             -
    0,4,4,4,0,0  0.177-0.920  safe         12.12       12.12   600.0           -             -
    0,3,3,3,3,0  0.177-1.349  safe         11.07       11.07   600.0           -             -
    0,3,3,2,2,2  0.177-3.000  safe         10.88       10.88   600.0           -             -
    0,0,6,6,0,0  0.379-0.920  safe         9.429       9.429   600.0           -             -
    0,0,4,4,4,0  0.379-1.349  safe         8.628       8.628   600.0           -             -
    0,0,3,3,3,3  0.379-3.000  safe         7.917       7.917   600.0           -             -
    0,0,0,6,6,0  0.619-1.349  safe         6.768       6.768   600.0           -             -
    0,0,0,4,4,4  0.619-3.000  safe         6.167       6.167   600.0           -             -
    0,0,0,0,6,6  0.920-3.000  safe         4.657       4.657   600.0           -             -

    {comparison_legend}

    Chosen: 6,6,0,0,0,0, with its metal 0.000-0.379 mm below the surface.
    It has the greatest low yield of the safe placements.

    """
  expect run_on(study, "choose study.json") == CommandResult { stdout }

  traced = run_on(study, "trace study.json 6,6,0,0,0,0")
  expect traced.exit_code == 0 and not traced.stdout.contains("overheats")
}

test "an upset whose gas reaches the limit leaves a margin of 0.0" with scenarios {
  var study = bare_study(heat: -200.0)
  study.upsets = [Upset { name: "hot-inlet", high_temperature_k: 700.0 }]
  stdout = """
    Compared 3 placements of 12 portions in gas from 470 K to 520 K.
    The pellet overheats above 700 K.
    Verdicts also cover 1 upset: hot-inlet.
    Yields, peaks, ignition and extinction are those of the normal case.

    placement    depth mm     verdict  worst case  margin K  low yield  high yield  peak K  ignition K  extinction K
    6,6,0,0,0,0  0.000-0.379  safe     hot-inlet        0.0      2.664       2.664   520.0           -             -
    2,2,2,2,2,2  0.000-3.000  safe     hot-inlet        0.0      2.319       2.319   520.0           -             -
    0,0,6,6,0,0  0.379-0.920  safe     hot-inlet        0.0      2.234       2.234   520.0           -             -

    {comparison_legend}

    Chosen: 6,6,0,0,0,0, with its metal 0.000-0.379 mm below the surface.
    It has the greatest low yield of the safe placements.

    """
  expect run_on(study, "choose study.json 6,6,0,0,0,0 2,2,2,2,2,2 0,0,6,6,0,0")
    == CommandResult { stdout }
}

test "a state at the limit isn't marked, even if its decay releases some heat" with scenarios {
  var study = study_at_limit(heat: -100.0)
  study.reactions.decay = oxidation().reactions.decay
  stdout = """
    Placement 0,6,6,0,0,0: found 1 steady state in gas at 600 K.

    gas K  surface K  peak K  yield  selectivity
    600.0      600.0   600.0  36.68        99.8%

    {yield_legend}

    """
  expect run_on(study, "states study.json 0,6,6,0,0,0 --at 600") == CommandResult { stdout }
}

test "the limit has no allowance, so a pellet that's 0.00006 K over is rejected" with scenarios {
  study = study_at_limit(heat: 0.001)
  stdout = """
    Compared 1 placement of 12 portions in gas from 470 K to 600 K.
    The pellet overheats above 600 K.

    placement    depth mm     verdict   low yield  high yield  peak K  ignition K  extinction K
    6,6,0,0,0,0  0.000-0.379  rejected      22.13       22.13   600.0           -             -

    {comparison_legend}

    No placement was found to be safe.

    """
  expect run_on(study, "choose study.json 6,6,0,0,0,0") == CommandResult { exit_code: 1, stdout }
}

// Its reaction never slows as it cools. Using up the reactant takes 0.4 K for each kJ/mol.
fn chilling_study(heat: F64, rate: F64 = 3.0) -> Study {
  var study = bare_study(heat)
  study.gas.reactant_mol_per_m3 = 40.0
  study.reactions.main.rate_per_portion_per_s = rate
  study.reactions.main.activation_kj_per_mol = 0.0
  study
}

const below_zero = "part of the pellet would be below absolute zero"

test "a pellet whose inside is below 0 K is untraced, and has no report" with scenarios {
  (command, option) =
    each(("trace", ""), ("trace", " --csv"), ("states", " --at 500"), ("states", " --at 900"))
  study = chilling_study(heat: -2000.0)
  expect run_on(study, "{command} study.json 2,2,2,2,2,2{option}")
    == CommandResult { exit_code: 3, stderr: "pellet: {below_zero}\n" }
}

test "choose leaves out a placement whose inside is below 0 K" with scenarios {
  study = chilling_study(heat: -2000.0, rate: 0.2)
  stdout = """
    Compared 2 placements of 12 portions in gas from 470 K to 520 K.
    The pellet overheats above 700 K.

    placement    depth mm     verdict   low yield  high yield  peak K  ignition K  extinction K
    2,2,2,2,2,2  0.000-3.000  untraced
    6,6,0,0,0,0  0.000-0.379  safe          83.76       83.76   520.0           -             -

    {comparison_legend}

    Placement 2,2,2,2,2,2 is left out of the choice: {below_zero}.

    Chosen: 6,6,0,0,0,0, with its metal 0.000-0.379 mm below the surface.
    It has the greatest low yield of the safe placements.

    """
  expect run_on(study, "choose study.json 2,2,2,2,2,2 6,6,0,0,0,0")
    == CommandResult { exit_code: 3, stdout }
}

// This pellet's center is 480 K below its gas.
test "gas that's too cold only counts if states asks for it, or an upset has it" with scenarios {
  var study = chilling_study(heat: -1200.0)
  study.gas.low_temperature_k = 490.0
  stdout = """
    Placement 2,2,2,2,2,2: found 1 steady state in gas at 490 K.

    gas K  surface K  peak K  yield  selectivity
    490.0      490.0   490.0  312.5       100.0%

    {yield_legend}

    """
  expect run_on(study, "states study.json 2,2,2,2,2,2 --at 490") == CommandResult { stdout }
  expect run_on(study, "states study.json 2,2,2,2,2,2 --at 470")
    == CommandResult { exit_code: 3, stderr: "pellet: {below_zero}\n" }

  study.upsets = [Upset { name: "cold-inlet", low_temperature_k: 470.0 }]
  reason = "in case cold-inlet, {below_zero}"
  expect run_on(study, "trace study.json 2,2,2,2,2,2")
    == CommandResult { exit_code: 3, stderr: "pellet: {reason}\n" }
  expect run_on(study, "choose study.json 2,2,2,2,2,2").stdout.contains("the choice: {reason}.\n")
  expect run_on(study, "trace study.json 2,2,2,2,2,2 --case normal").exit_code == 0
}

test "a case that's too cold is named ahead of a later one that can't be followed" with scenarios {
  var study = chilling_study(heat: -1200.0)
  study.gas.low_temperature_k = 490.0
  study.upsets = [Upset { name: "cold-inlet", low_temperature_k: 470.0 }, typo]
  expect run_on(study, "states study.json 2,2,2,2,2,2 --at 500")
    == CommandResult { exit_code: 3, stderr: "pellet: in case cold-inlet, {below_zero}\n" }
}
