// What each command makes of a study with upsets.
import server/scenarios { CommandResult }
import ../samples { low_flow, oxidation, reaction, rich_feed, textbook, typo, upsets_example }
import ../studies { Upset }
import ./harness { comparison_legend, refusal, run_on, yield_legend }

const start_up = Upset {
  name: "start-up",
  low_temperature_k: 430.0,
  high_temperature_k: 480.0,
  activity_factor: 4.0,
}

test "a study with a wrong upset is refused, and the upset is named" with scenarios {
  study = oxidation(upsets: [rich_feed, Upset { name: "hot-inlet", low_temperature_k: 530.0 }])
  expect run_on(study, "choose study.json")
    == refusal(`"study.json": upset hot-inlet: low_temperature_k is above high_temperature_k`)
}

test "choose passes over the placements that an upset overheats, and says the cost" with scenarios {
  set_time_limit(120s)
  study = oxidation(upsets: [rich_feed, low_flow])
  stdout = """
    Compared 15 placements of 12 portions in gas from 470 K to 520 K.
    The pellet overheats above 700 K.
    Verdicts also cover 2 upsets: rich-feed, low-flow.
    Yields, peaks, ignition and extinction are those of the normal case.

    placement    depth mm     verdict   worst case  margin K  low yield  high yield  peak K  ignition K  extinction K
    6,6,0,0,0,0  0.000-0.379  rejected  rich-feed    -1713.6      8.459       38.60  1871.7       509.2          32.3
    4,4,4,0,0,0  0.000-0.619  rejected  rich-feed    -1706.5      9.368       45.98  1860.6       510.1          70.6
    3,3,3,3,0,0  0.000-0.920  rejected  rich-feed    -1700.5      9.467       53.82  1851.1       511.7          98.2
    3,3,2,2,2,0  0.000-1.349  rejected  rich-feed    -1700.5      8.931       54.09  1851.1       512.6          98.2
    2,2,2,2,2,2  0.000-3.000  rejected  rich-feed    -1690.5      5.103       66.31  1835.2       519.4         137.8
    0,6,6,0,0,0  0.177-0.619  rejected  low-flow       -64.7      7.106       7.106   604.6           -             -
    0,4,4,4,0,0  0.177-0.920  rejected  low-flow       -46.3      5.259       5.259   577.7           -             -
    0,3,3,3,3,0  0.177-1.349  rejected  low-flow       -31.3      4.502       4.502   564.0           -             -
    0,3,3,2,2,2  0.177-3.000  rejected  low-flow       -32.1      4.267       4.267   563.1           -             -
    0,0,6,6,0,0  0.379-0.920  safe      low-flow        91.9      4.252       4.252   557.1           -             -
    0,0,4,4,4,0  0.379-1.349  safe      low-flow       103.2      3.889       3.889   553.6           -             -
    0,0,3,3,3,3  0.379-3.000  safe      low-flow       113.4      3.514       3.514   552.5           -             -
    0,0,0,6,6,0  0.619-1.349  safe      low-flow       129.0      3.430       3.430   548.3           -             -
    0,0,0,4,4,4  0.619-3.000  safe      low-flow       133.9      3.101       3.101   548.6           -             -
    0,0,0,0,6,6  0.920-3.000  safe      rich-feed      141.3      2.668       2.668   545.5           -             -

    {comparison_legend}

    Chosen: 0,0,6,6,0,0, with its metal 0.379-0.920 mm below the surface.
    It has the greatest low yield of the safe placements.
    Without the upsets, 0,6,6,0,0,0 would be chosen, with a low yield of 7.106.

    """
  expect run_on(study, "choose study.json") == CommandResult { stdout }
}

test "an upset may add a film and have its own limit, and may cost nothing" with scenarios {
  brief = Upset { ..low_flow, max_temperature_k: 790.0 }
  var study = oxidation(upsets: [Upset { name: "same" }, brief])
  study.film = none
  stdout = """
    Compared 2 placements of 12 portions in gas from 470 K to 520 K.
    The pellet overheats above 700 K.
    Verdicts also cover 2 upsets: same, low-flow.
    Yields, peaks, ignition and extinction are those of the normal case.

    placement    depth mm     verdict  worst case  margin K  low yield  high yield  peak K  ignition K  extinction K
    0,6,6,0,0,0  0.177-0.619  safe     low-flow        25.3      2.728       2.728   523.1           -             -
    0,0,6,6,0,0  0.379-0.920  safe     normal         174.8      2.646       2.646   525.2           -             -

    {comparison_legend}

    Chosen: 0,6,6,0,0,0, with its metal 0.177-0.619 mm below the surface.
    It has the greatest low yield of the safe placements.

    """
  expect run_on(study, "choose study.json 0,6,6,0,0,0 0,0,6,6,0,0") == CommandResult { stdout }
}

test "choose finds none safe if an upset overheats them all" with scenarios {
  study = oxidation(upsets: [rich_feed])
  result = run_on(study, "choose study.json 0,6,6,0,0,0")
  expect result.exit_code == 1
  expect result.stdout.contains("\nNo placement was found to be safe.\nWithout the upsets, 0,6,6,")
  expect not run_on(study, "choose study.json 6,6,0,0,0,0").stdout.contains("Without the upsets")
}

test "the example with upsets buries the metal one layer deeper" with scenarios {
  result = run_on(upsets_example(), "choose study.json 0,6,6,0,0,0 0,0,6,6,0,0")
  expect result.exit_code == 0 and result.stdout.contains("\nChosen: 0,0,6,6,0,0,")
}

test "trace judges each case by its own range and limit, and reports the worst" with scenarios {
  brief = Upset { ..low_flow, max_temperature_k: 780.0 }
  study = oxidation(upsets: [rich_feed, brief, start_up])
  stdout = """
    Placement 0,6,6,0,0,0 is rejected in 1 of 4 cases.

    case       verdict   limit K  margin K  low yield  high yield  peak K  ignition K  extinction K
    normal     safe        700.0      95.4      7.106       7.106   604.6           -             -
    rich-feed  rejected    700.0      -9.2      28.74       42.19   709.2       501.6         489.7
    low-flow   safe        780.0      15.3      23.22       42.12   764.7       498.0         476.8
    start-up   safe        700.0     141.6      2.150       2.511   558.4       480.2         479.1

    Worst case: rich-feed
    Placement 0,6,6,0,0,0 is rejected in gas from 470 K to 520 K.
    Hottest state: 709.2 K, in gas at 520.0 K. The limit is 700 K.
    Mean yield: 28.74 in the least productive states, 42.19 in the most.

    Turning points:
    gas K  surface K  peak K  yield  selectivity
    501.6      527.8   533.7  13.10       100.0%  ignition
    489.7      585.7   603.8  47.69        99.6%  extinction

    States across the operating range:
    gas K  surface K  peak K   yield  selectivity
    470.0      471.9   472.3  0.9459       100.0%
    475.0      477.6   478.1   1.280       100.0%
    480.0      483.5   484.3   1.741       100.0%
    485.0      489.8   490.9   2.395       100.0%
    490.0      496.7   498.2   3.366       100.0%
    490.0      577.8   595.1   43.68        99.7%  unstable
    490.0      594.1   612.9   51.59        99.5%
    495.0      504.9   507.1   4.947       100.0%
    495.0      554.8   567.7   29.87        99.9%  unstable
    495.0      623.0   642.6   62.60        98.7%
    500.0      516.8   520.6   8.388       100.0%
    500.0      539.3   548.1   19.66       100.0%  unstable
    500.0      639.6   659.3   67.37        98.0%
    505.0      653.3   673.1   70.41        97.1%
    510.0      665.6   685.6   72.46        96.0%
    515.0      677.2   697.5   73.77        94.6%
    520.0      688.5   709.2   74.46        93.0%  overheats

    {yield_legend}

    """
  expect run_on(study, "trace study.json 0,6,6,0,0,0") == CommandResult { exit_code: 1, stdout }
}

test "trace counts the cases that reject a placement, if any do" with scenarios {
  (placement, exit_code, verdict, worst) = each(
    ("0,0,6,6,0,0", 0, "safe in all 3", "low-flow"),
    ("0,6,6,0,0,0", 1, "rejected in 2 of 3", "low-flow"),
    ("6,6,0,0,0,0", 1, "rejected in 3 of 3", "rich-feed"),
  )
  study = oxidation(upsets: [rich_feed, low_flow])
  result = run_on(study, "trace study.json {placement}")
  expect result.exit_code == exit_code
  expect result.stdout.starts_with("Placement {placement} is {verdict} cases.\n")
  alone = run_on(study, "trace study.json {placement} --case {worst}").stdout
  expect result.stdout.ends_with(alone.replace("Case: ", "\n\nWorst case: "))
}

test "the CSV has every case's rows in turn, and exits with the verdict on all" with scenarios {
  (placement, exit_code) = each(("0,0,6,6,0,0", 0), ("0,6,6,0,0,0", 1))
  study = oxidation(upsets: [rich_feed, start_up])
  command = "trace study.json {placement} --csv"
  var stdout = "gas_k,surface_k,peak_k,yield_mol_per_m3_s,consumption_mol_per_m3_s,course,case\n"
  for name in ["normal", "rich-feed", "start-up"] {
    alone = run_on(study, "{command} --case {name}").stdout
    for row in alone.lines()[1..] { stdout.add("{row},{name}\n") }
  }

  expect run_on(study, command) == CommandResult { exit_code, stdout }
}

test "the CSV has every digit of each case's states" with scenarios {
  var study = textbook(:slab, reaction(1.0, arrhenius: 0.0))
  study.pellet.conductivity_w_per_m_k = 0.2
  study.pellet.max_temperature_k = 700.0
  study.gas.reactant_mol_per_m3 = 10.0
  study.reactions.main.heat_kj_per_mol = 200.0
  study.upsets = [Upset { name: "fresh", activity_factor: 4.0, max_temperature_k: 505.0 }]
  stdout = """
    gas_k,surface_k,peak_k,yield_mol_per_m3_s,consumption_mol_per_m3_s,course,case
    500,500,503.51934027226406,7.615334179956812,7.615334179956813,forward,normal
    520.1407736108906,520.1407736108906,523.6601138831546,7.615334179956813,7.615334179956813,forward,normal
    500,500,507.3414918967111,19.27588152162081,19.27588152162081,forward,fresh
    520.2936596758684,520.2936596758684,527.6351515725795,19.27588152162081,19.27588152162081,forward,fresh

    """
  expect run_on(study, "trace study.json 1 --csv") == CommandResult { exit_code: 1, stdout }
}

test "states lists each case's under its name" with scenarios {
  study = oxidation(upsets: [start_up, rich_feed])
  stdout = """
    Case: normal
    Placement 0,6,6,0,0,0: found 1 steady state in gas at 496 K.

    gas K  surface K  peak K  yield  selectivity
    496.0      502.2   503.6  3.119       100.0%

    Case: start-up
    Placement 0,6,6,0,0,0: found 1 steady state in gas at 496 K, which is outside the operating range.

    gas K  surface K  peak K  yield  selectivity
    496.0      596.7   611.0  48.88        98.3%

    Case: rich-feed
    Placement 0,6,6,0,0,0: found 3 steady states in gas at 496 K.

    gas K  surface K  peak K  yield  selectivity
    496.0      506.8   509.2  5.398       100.0%
    496.0      551.9   564.0  27.90        99.9%  unstable
    496.0      626.7   646.3  63.77        98.6%

    {yield_legend}

    """
  expect run_on(study, "states study.json 0,6,6,0,0,0 --at 496") == CommandResult { stdout }
}

test "states says which overheat by each case's own limit" with scenarios {
  study = oxidation(upsets: [Upset { name: "strict", max_temperature_k: 500.0 }])
  report = run_on(study, "states study.json 0,6,6,0,0,0 --at 496").stdout
  (normal, strict) = report.cut_text("Case: strict")
  expect not normal.contains("overheats") and strict?.contains("overheats") == true
}

test "a placement is untraced if any case is, even if another rejects it" with scenarios {
  study = oxidation(upsets: [rich_feed, typo])
  stdout = """
    Compared 1 placement of 12 portions in gas from 470 K to 520 K.
    The pellet overheats above 700 K.
    Verdicts also cover 2 upsets: rich-feed, typo.
    Yields, peaks, ignition and extinction are those of the normal case.

    placement    depth mm     verdict   worst case  margin K  low yield  high yield  peak K  ignition K  extinction K
    0,6,6,0,0,0  0.177-0.619  untraced

    {comparison_legend}

    Placement 0,6,6,0,0,0 is left out of the choice: in case typo, the study's numbers are too extreme to compute with.

    No placement was found to be safe.
    Without the upsets, 0,6,6,0,0,0 would be chosen, with a low yield of 7.106.

    """
  expect run_on(study, "choose study.json 0,6,6,0,0,0") == CommandResult { exit_code: 3, stdout }
}

test "the first case that can't be traced is named, and there's no report" with scenarios {
  (command, option) = each(("trace", ""), ("trace", " --csv"), ("states", " --at 500"))
  line = "{command} study.json 0,6,6,0,0,0{option}"
  reason = "the study's numbers are too extreme to compute with"
  long_name = "typo".repeat(100)
  var study = oxidation(upsets: [rich_feed, Upset { ..typo, name: long_name }, typo])
  expect run_on(study, line)
    == CommandResult { exit_code: 3, stderr: "pellet: in case {long_name}, {reason}\n" }
  expect run_on(study, "choose study.json 0,6,6,0,0,0").stdout.count("in case ") == 1

  study.upsets = [rich_feed]
  study.reactions.main.heat_kj_per_mol = 1e308
  expect run_on(study, line)
    == CommandResult { exit_code: 3, stderr: "pellet: in case normal, {reason}\n" }
}
