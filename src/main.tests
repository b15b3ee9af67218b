// These tests run the real main on a simulated machine.
import csv
import json
import server/scenarios { CommandResult, run_command, write_file }
import ./end_to_end/harness { refusal }
import ./samples { oxidation_json, reaction, textbook, with_upsets }

fn with_tool(scene: fn()) {
  scenarios.run(main, autostart: false, files: [("study.json", oxidation_json)], scene)
}

fn change_study(written: Str, replacement: Str) {
  require oxidation_json.contains(written)

  write_file("study.json", oxidation_json.replace(written, replacement))
}

test "states lists them all, from the coolest peak to the hottest" with scenarios {
  with_tool(() => {
    stdout = """
      Placement 6,6,0,0,0,0: found 3 steady states in gas at 491 K.

      gas K  surface K  peak K  yield  selectivity
      491.0      495.6   496.1  2.304       100.0%
      491.0      570.0   577.2  39.47        99.9%  unstable
      491.0     1838.8  1839.9  29.82         7.5%  overheats

      Yield is the product that leaves, in mol per m³ of pellet per second.

      """
    expect run_command("states study.json 6,6,0,0,0,0 --at 491") == CommandResult { stdout }
  })
}

test "states can look outside the operating range, and says so" with scenarios {
  with_tool(() => {
    for gas_k in [4, 9000] {
      expect run_command("states study.json 6,6,0,0,0,0 --at {gas_k}").stdout
        .contains("found 1 steady state in gas at {gas_k} K, which is outside the operating range")
    }
  })
}

test "trace reports the verdict, ignition and extinction" with scenarios {
  with_tool(() => {
    shell = run_command("trace study.json 6,6,0,0,0,0")
    expect shell.exit_code == 1
    expect shell.stdout.starts_with("Placement 6,6,0,0,0,0 is rejected in gas from 470 K to 520 K.")
    expect shell.stdout.count("ignition") == 1 and shell.stdout.count("extinction") == 1

    core = run_command("trace study.json 0,0,0,0,6,6")
    expect core.exit_code == 0 and core.stdout.starts_with("Placement 0,0,0,0,6,6 is safe")
    expect core.stdout.contains("no ignition or extinction")
    expect not core.stdout.contains("overheats")

    change_study(`"reactant_mol_per_m3": 8`, `"reactant_mol_per_m3": 30`)
    expect run_command("trace study.json 6,6,0,0,0,0").stdout.contains("cooling won't put it out")
  })
}

test "the CSV follows the curve around its turning points" with scenarios {
  with_tool(() => {
    lines = run_command("trace study.json 6,6,0,0,0,0 --csv").stdout
    rows = csv.rows(lines, ',')
    expect rows[0][..3].join(" ") == "gas_k surface_k peak_k" and rows.all(row => row.size == 6)
    expect rows.count(row => row[0] == "470") == 3

    var courses = rows[1..].map(row => row[5])
    courses.dedup()
    expect courses.join(" ") == "forward ignition backward extinction forward"
  })
}

test "choose prints each placement's own findings" with scenarios {
  with_tool(() => {
    stdout = """
      Compared 3 placements of 12 portions in gas from 470 K to 520 K.
      The pellet overheats above 700 K.

      placement    depth mm     verdict   low yield  high yield  peak K  ignition K  extinction K
      0,0,0,0,6,6  0.920-3.000  safe          2.668       2.668   545.5           -             -
      6,6,0,0,0,0  0.000-0.379  rejected      8.459       38.60  1871.7       509.2          32.3
      0,6,6,0,0,0  0.177-0.619  safe          7.106       7.106   604.6           -             -

      Yield is the product that leaves, in mol per m³ of pellet per second.
      Low and high yield take the least and the most productive state at each gas temperature,
      averaged over the operating range.

      Chosen: 0,6,6,0,0,0, with its metal 0.177-0.619 mm below the surface.
      It has the greatest low yield of the safe placements.

      """
    expect run_command("choose study.json 0,0,0,0,6,6 6,6,0,0,0,0 0,6,6,0,0,0")
      == CommandResult { stdout }

    change_study(`"reactant_mol_per_m3": 8`, `"reactant_mol_per_m3": 30`)
    expect run_command("choose study.json 6,6,0,0,0,0").stdout.contains(" never\n")
  })
}

test "choose buries the metal, since the shell that yields more overheats" with scenarios {
  with_tool(() => {
    command = "choose study.json 6,6,0,0,0,0 0,6,6,0,0,0 0,0,0,0,6,6"
    result = run_command(command)
    expect result.exit_code == 0
    expect result.stdout.contains("Chosen: 0,6,6,0,0,0, with its metal 0.177-0.619 mm below")

    change_study(`"max_temperature_k": 700`, `"max_temperature_k": 2000`)
    expect run_command(command).stdout.contains("Chosen: 6,6,0,0,0,0,")
  })
}

test "a rate that doesn't depend on temperature neither ignites nor goes out" with scenarios {
  activation = each("0", "1e-9", "0.001")
  with_tool(() => {
    change_study(`"activation_kj_per_mol": 100`, "\"activation_kj_per_mol\": {activation}")
    stdout = """
      Compared 1 placement of 12 portions in gas from 470 K to 520 K.
      The pellet overheats above 700 K.

      placement    depth mm     verdict  low yield  high yield  peak K  ignition K  extinction K
      0,6,6,0,0,0  0.177-0.619  safe         2.690       2.690   526.6           -             -

      Yield is the product that leaves, in mol per m³ of pellet per second.
      Low and high yield take the least and the most productive state at each gas temperature,
      averaged over the operating range.

      Chosen: 0,6,6,0,0,0, with its metal 0.177-0.619 mm below the surface.
      It has the greatest low yield of the safe placements.

      """
    expect run_command("choose study.json 0,6,6,0,0,0") == CommandResult { stdout }
    expect not run_command("trace study.json 0,6,6,0,0,0 --csv").stdout.contains("ignition")
  })
}

test "choose says when every band overheats" with scenarios {
  with_tool(() => {
    change_study(`"layers": 6`, `"layers": 2`)
    result = run_command("choose study.json")
    expect result.exit_code == 1 and result.stdout.ends_with("No placement was found to be safe.\n")
  })
}

test "choose won't list the bands of over 200 layers, but takes given placements" with scenarios {
  with_tool(() => {
    for layers in [201, 1_000_000_000_000] {
      write_file("study.json", json.encode(textbook(:slab, reaction(0.1), layers)))
      expect run_command("choose study.json")
        == refusal("choose can't try every band of more than 200 layers, and this has {layers}")
    }

    write_file("study.json", json.encode(textbook(:slab, reaction(0.1), layers: 201)))
    placement = "1" + ",0".repeat(200)
    expect run_command("choose study.json {placement}").exit_code == 0
    expect run_command("trace study.json {placement}").exit_code == 0
    expect run_command("states study.json {placement} --at 500").exit_code == 0
  })
}

test "wrong input is refused with its reason" with scenarios {
  with_tool(() => {
    expect run_command("states x 1 --at 500") == refusal(`"x": no such file or folder`)
    expect run_command("states study.json 6,6,0,0,0,1 --at 500")
      == refusal("a placement has to use exactly 12 portions")
    expect run_command("states study.json 6,6,0,0,0,0 --at 0")
      == refusal("--at: must be a finite number above 0 (see --help)")

    change_study(`"radius_mm": 3`, `"radius_mm": 0`)
    expect run_command("states study.json 6,6,0,0,0,0 --at 500")
      == refusal(`"study.json": "pellet.radius_mm": must be a finite number above 0`)
  })
}

test "a curve that can't be followed is reported, with no partial list" with scenarios {
  with_tool(() => {
    change_study(`"heat_kj_per_mol": 200`, `"heat_kj_per_mol": 1e308`)
    stderr = "pellet: the study's numbers are too extreme to compute with\n"
    expect run_command("trace study.json 6,6,0,0,0,0") == CommandResult { exit_code: 3, stderr }

    change_study(`"rate_per_portion_per_s": 0.03`, `"rate_per_portion_per_s": 1.7e308`)
    result = run_command("states study.json 6,6,0,0,0,0 --at 500")
    expect result.exit_code == 3 and result.stdout == ""
    expect result.stderr.starts_with("pellet: the curve couldn't be followed")

    comparison = run_command("choose study.json 6,6,0,0,0,0")
    expect comparison.exit_code == 3 and not comparison.stdout.contains("Chosen")
    expect comparison.stdout.contains("6,6,0,0,0,0 is left out of the choice: the curve couldn't")
  })
}

// At the surface, this reaction's skin is too thin for any mesh. Below an empty layer, diffusion
// through that layer sets the yield, at exactly 2. The steep rate only keeps the curve short.
test "choose names an untraced placement, and still picks among the safe ones" with scenarios {
  with_tool(() => {
    write_file("study.json", json.encode(textbook(:slab, reaction(1e12, 2000.0), layers: 2)))
    result = run_command("choose study.json {each("", "0,1 1,0")}")
    expect result.exit_code == 3 and result.stderr == ""
    expect result.stdout.contains("\n1,0        0.000-0.500  untraced\n")
    expect result.stdout.contains("\n0,1        0.500-1.000  safe          2.000       2.000 ")
    expect result.stdout.ends_with("""
      Placement 1,0 is left out of the choice: the results were still changing on the finest mesh.

      Chosen: 0,1, with its metal 0.500-1.000 mm below the surface.
      It has the greatest low yield of the safe placements.

      """)
  })
}

const rich_feed = `{"name": "rich-feed", "reactant_mol_per_m3": 11}`

const low_flow =
  `{"name": "low-flow", "mass_transfer_m_per_s": 0.035, "heat_transfer_w_per_m2_k": 60}`

const start_up =
  `{"name": "start-up", "low_temperature_k": 430, "high_temperature_k": 480, "activity_factor": 4}`

const typo = `{"name": "typo", "reactant_mol_per_m3": 1e308}`

fn add_upsets(upsets: [Str]) {
  write_file("study.json", with_upsets(oxidation_json, upsets))
}

test "a study with a wrong upset is refused, and the upset is named" with scenarios {
  with_tool(() => {
    add_upsets([rich_feed, `{"name": "hot-inlet", "low_temperature_k": 530}`])
    expect run_command("choose study.json")
      == refusal(`"study.json": upset hot-inlet: low_temperature_k is above high_temperature_k`)
  })
}

test "--case compares placements in one case alone" with scenarios {
  with_tool(() => {
    add_upsets([rich_feed, low_flow])
    stdout = """
      Case: rich-feed
      Compared 3 placements of 12 portions in gas from 470 K to 520 K.
      The pellet overheats above 700 K.

      placement    depth mm     verdict   low yield  high yield  peak K  ignition K  extinction K
      0,6,6,0,0,0  0.177-0.619  rejected      28.74       42.19   709.2       501.6         489.7
      0,4,4,4,0,0  0.177-0.920  safe          24.72       26.72   693.4       502.4         499.8
      0,0,6,6,0,0  0.379-0.920  safe          9.844       9.844   596.6           -             -

      Yield is the product that leaves, in mol per m³ of pellet per second.
      Low and high yield take the least and the most productive state at each gas temperature,
      averaged over the operating range.

      Chosen: 0,4,4,4,0,0, with its metal 0.177-0.920 mm below the surface.
      It has the greatest low yield of the safe placements.

      """
    expect run_command("choose study.json 0,6,6,0,0,0 0,4,4,4,0,0 0,0,6,6,0,0 --case rich-feed")
      == CommandResult { stdout }
  })
}

// A report gets a heading, but the CSV and a run that prints nothing don't.
fn under_name(name: Str, result: CommandResult) -> CommandResult {
  if result.stdout == "" or result.stdout.starts_with("gas_k,") { return result }
  CommandResult { ..result, stdout: "Case: {name}\n{result.stdout}" }
}

test "--case gives what a study with its values written in does, under its name" with scenarios {
  (name, reactant) = each(("normal", "8"), ("rich-feed", "11"), ("typo", "1e308"))
  (command, option) =
    each(("choose", ""), ("trace", ""), ("trace", " --csv"), ("states", " --at 496"))
  line = "{command} study.json 0,6,6,0,0,0{option}"
  with_tool(() => {
    change_study(`m3": 8`, `m3": ` + reactant)
    written_in = run_command(line)
    expect run_command("{line} --case normal") == under_name("normal", written_in)

    add_upsets([typo, rich_feed])
    expect run_command("{line} --case {name}") == under_name(name, written_in)
  })
}

test "--case takes any case's name, and lists them all if it's given another" with scenarios {
  with_tool(() => {
    command = "states study.json 0,0,0,0,6,6 --at 500"
    expect run_command("{command} --case low-flow")
      == refusal("there's no case named low-flow. The cases are: normal")

    add_upsets([rich_feed, `{"name": "-10k"}`])
    expect run_command("{command} --case -10k").stdout.starts_with("Case: -10k\n")
    expect run_command("{command} --case rich")
      == refusal("there's no case named rich. The cases are: normal, rich-feed, -10k")
  })
}

test "choose passes over the placements that an upset overheats, and says the cost" with scenarios {
  set_time_limit(120s)
  with_tool(() => {
    add_upsets([rich_feed, low_flow])
    stdout = """
      Compared 15 placements of 12 portions in gas from 470 K to 520 K.
      The pellet overheats above 700 K.
      Verdicts also cover 2 upsets: rich-feed, low-flow.
      Yields, peaks, ignition and extinction are those of the normal case.

      placement    depth mm     verdict   worst case  margin K  low yield  high yield  peak K  ignition K  extinction K
      6,6,0,0,0,0  0.000-0.379  rejected  rich-feed    -1713.6      8.459       38.60  1871.7       509.2          32.3
      4,4,4,0,0,0  0.000-0.619  rejected  rich-feed    -1706.5      9.368       45.98  1860.6       510.1          70.6
      3,3,3,3,0,0  0.000-0.920  rejected  rich-feed    -1700.5      9.467       53.82  1851.1       511.7          98.2
      3,3,2,2,2,0  0.000-1.349  rejected  rich-feed    -1700.5      8.931       54.09  1851.1       512.6          98.2
      2,2,2,2,2,2  0.000-3.000  rejected  rich-feed    -1690.5      5.103       66.31  1835.2       519.4         137.8
      0,6,6,0,0,0  0.177-0.619  rejected  low-flow       -64.7      7.106       7.106   604.6           -             -
      0,4,4,4,0,0  0.177-0.920  rejected  low-flow       -46.3      5.259       5.259   577.7           -             -
      0,3,3,3,3,0  0.177-1.349  rejected  low-flow       -31.3      4.502       4.502   564.0           -             -
      0,3,3,2,2,2  0.177-3.000  rejected  low-flow       -32.1      4.267       4.267   563.1           -             -
      0,0,6,6,0,0  0.379-0.920  safe      low-flow        91.9      4.252       4.252   557.1           -             -
      0,0,4,4,4,0  0.379-1.349  safe      low-flow       103.2      3.889       3.889   553.6           -             -
      0,0,3,3,3,3  0.379-3.000  safe      low-flow       113.4      3.514       3.514   552.5           -             -
      0,0,0,6,6,0  0.619-1.349  safe      low-flow       129.0      3.430       3.430   548.3           -             -
      0,0,0,4,4,4  0.619-3.000  safe      low-flow       133.9      3.101       3.101   548.6           -             -
      0,0,0,0,6,6  0.920-3.000  safe      rich-feed      141.3      2.668       2.668   545.5           -             -

      Yield is the product that leaves, in mol per m³ of pellet per second.
      Low and high yield take the least and the most productive state at each gas temperature,
      averaged over the operating range.

      Chosen: 0,0,6,6,0,0, with its metal 0.379-0.920 mm below the surface.
      It has the greatest low yield of the safe placements.
      Without the upsets, 0,6,6,0,0,0 would be chosen, with a low yield of 7.106.

      """
    expect run_command("choose study.json") == CommandResult { stdout }
  })
}

test "an upset may add a film and have its own limit, and may cost nothing" with scenarios {
  with_tool(() => {
    bare = oxidation_json.replace(samples.film_json, "")
    brief = low_flow.replace("}", `, "max_temperature_k": 790}`)
    write_file("study.json", with_upsets(bare, [`{"name": "same"}`, brief]))
    stdout = """
      Compared 2 placements of 12 portions in gas from 470 K to 520 K.
      The pellet overheats above 700 K.
      Verdicts also cover 2 upsets: same, low-flow.
      Yields, peaks, ignition and extinction are those of the normal case.

      placement    depth mm     verdict  worst case  margin K  low yield  high yield  peak K  ignition K  extinction K
      0,6,6,0,0,0  0.177-0.619  safe     low-flow        25.3      2.728       2.728   523.1           -             -
      0,0,6,6,0,0  0.379-0.920  safe     normal         174.8      2.646       2.646   525.2           -             -

      Yield is the product that leaves, in mol per m³ of pellet per second.
      Low and high yield take the least and the most productive state at each gas temperature,
      averaged over the operating range.

      Chosen: 0,6,6,0,0,0, with its metal 0.177-0.619 mm below the surface.
      It has the greatest low yield of the safe placements.

      """
    expect run_command("choose study.json 0,6,6,0,0,0 0,0,6,6,0,0") == CommandResult { stdout }
  })
}

test "a placement is untraced if any case is, even if another rejects it" with scenarios {
  with_tool(() => {
    add_upsets([rich_feed, typo])
    stdout = """
      Compared 1 placement of 12 portions in gas from 470 K to 520 K.
      The pellet overheats above 700 K.
      Verdicts also cover 2 upsets: rich-feed, typo.
      Yields, peaks, ignition and extinction are those of the normal case.

      placement    depth mm     verdict   worst case  margin K  low yield  high yield  peak K  ignition K  extinction K
      0,6,6,0,0,0  0.177-0.619  untraced

      Yield is the product that leaves, in mol per m³ of pellet per second.
      Low and high yield take the least and the most productive state at each gas temperature,
      averaged over the operating range.

      Placement 0,6,6,0,0,0 is left out of the choice: in case typo, the study's numbers are too extreme to compute with.

      No placement was found to be safe.
      Without the upsets, 0,6,6,0,0,0 would be chosen, with a low yield of 7.106.

      """
    expect run_command("choose study.json 0,6,6,0,0,0") == CommandResult { exit_code: 3, stdout }
  })
}

test "choose finds none safe if an upset overheats them all" with scenarios {
  with_tool(() => {
    add_upsets([rich_feed])
    result = run_command("choose study.json 0,6,6,0,0,0")
    expect result.exit_code == 1
    expect result.stdout.contains(
      "\nNo placement was found to be safe.\nWithout the upsets, 0,6,6,"
    )
    expect not run_command("choose study.json 6,6,0,0,0,0").stdout.contains("Without the upsets")
  })
}

test "trace judges each case by its own range and limit, and reports the worst" with scenarios {
  with_tool(() => {
    add_upsets([rich_feed, low_flow.replace("}", `, "max_temperature_k": 780}`), start_up])
    stdout = """
      Placement 0,6,6,0,0,0 is rejected in 1 of 4 cases.

      case       verdict   limit K  margin K  low yield  high yield  peak K  ignition K  extinction K
      normal     safe        700.0      95.4      7.106       7.106   604.6           -             -
      rich-feed  rejected    700.0      -9.2      28.74       42.19   709.2       501.6         489.7
      low-flow   safe        780.0      15.3      23.22       42.12   764.7       498.0         476.8
      start-up   safe        700.0     141.6      2.150       2.511   558.4       480.2         479.1

      Worst case: rich-feed
      Placement 0,6,6,0,0,0 is rejected in gas from 470 K to 520 K.
      Hottest state: 709.2 K, in gas at 520.0 K. The limit is 700 K.
      Mean yield: 28.74 in the least productive states, 42.19 in the most.

      Turning points:
      gas K  surface K  peak K  yield  selectivity
      501.6      527.8   533.7  13.10       100.0%  ignition
      489.7      585.7   603.8  47.69        99.6%  extinction

      States across the operating range:
      gas K  surface K  peak K   yield  selectivity
      470.0      471.9   472.3  0.9459       100.0%
      475.0      477.6   478.1   1.280       100.0%
      480.0      483.5   484.3   1.741       100.0%
      485.0      489.8   490.9   2.395       100.0%
      490.0      496.7   498.2   3.366       100.0%
      490.0      577.8   595.1   43.68        99.7%  unstable
      490.0      594.1   612.9   51.59        99.5%
      495.0      504.9   507.1   4.947       100.0%
      495.0      554.8   567.7   29.87        99.9%  unstable
      495.0      623.0   642.6   62.60        98.7%
      500.0      516.8   520.6   8.388       100.0%
      500.0      539.3   548.1   19.66       100.0%  unstable
      500.0      639.6   659.3   67.37        98.0%
      505.0      653.3   673.1   70.41        97.1%
      510.0      665.6   685.6   72.46        96.0%
      515.0      677.2   697.5   73.77        94.6%
      520.0      688.5   709.2   74.46        93.0%  overheats

      Yield is the product that leaves, in mol per m³ of pellet per second.

      """
    expect run_command("trace study.json 0,6,6,0,0,0") == CommandResult { exit_code: 1, stdout }
  })
}

test "trace counts the cases that reject a placement, if any do" with scenarios {
  (placement, exit_code, verdict, worst) = each(
    ("0,0,6,6,0,0", 0, "safe in all 3", "low-flow"),
    ("0,6,6,0,0,0", 1, "rejected in 2 of 3", "low-flow"),
    ("6,6,0,0,0,0", 1, "rejected in 3 of 3", "rich-feed"),
  )
  with_tool(() => {
    add_upsets([rich_feed, low_flow])
    result = run_command("trace study.json {placement}")
    expect result.exit_code == exit_code
    expect result.stdout.starts_with("Placement {placement} is {verdict} cases.\n")
    alone = run_command("trace study.json {placement} --case {worst}").stdout
    expect result.stdout.ends_with(alone.replace("Case: ", "\n\nWorst case: "))
  })
}

test "the CSV has every case's rows in turn, and exits with the verdict on all" with scenarios {
  (placement, exit_code) = each(("0,0,6,6,0,0", 0), ("0,6,6,0,0,0", 1))
  with_tool(() => {
    add_upsets([rich_feed, start_up])
    command = "trace study.json {placement} --csv"
    var stdout = "gas_k,surface_k,peak_k,yield_mol_per_m3_s,consumption_mol_per_m3_s,course,case\n"
    for name in ["normal", "rich-feed", "start-up"] {
      alone = run_command("{command} --case {name}").stdout
      for row in alone.lines()[1..] { stdout.add("{row},{name}\n") }
    }

    expect run_command(command) == CommandResult { exit_code, stdout }
  })
}

test "the first case that can't be traced is named, and there's no report" with scenarios {
  (command, option) = each(("trace", ""), ("trace", " --csv"), ("states", " --at 500"))
  line = "{command} study.json 0,6,6,0,0,0{option}"
  reason = "the study's numbers are too extreme to compute with"
  with_tool(() => {
    long_name = "typo".repeat(100)
    add_upsets([rich_feed, typo.replace("typo", long_name), typo])
    expect run_command(line)
      == CommandResult { exit_code: 3, stderr: "pellet: in case {long_name}, {reason}\n" }
    expect run_command("choose study.json 0,6,6,0,0,0").stdout.count("in case ") == 1

    write_file("study.json", with_upsets(oxidation_json.replace(": 200", ": 1e308"), [rich_feed]))
    expect run_command(line)
      == CommandResult { exit_code: 3, stderr: "pellet: in case normal, {reason}\n" }
  })
}

test "states lists each case's under its name" with scenarios {
  with_tool(() => {
    add_upsets([start_up, rich_feed])
    stdout = """
      Case: normal
      Placement 0,6,6,0,0,0: found 1 steady state in gas at 496 K.

      gas K  surface K  peak K  yield  selectivity
      496.0      502.2   503.6  3.119       100.0%

      Case: start-up
      Placement 0,6,6,0,0,0: found 1 steady state in gas at 496 K, which is outside the operating range.

      gas K  surface K  peak K  yield  selectivity
      496.0      596.7   611.0  48.88        98.3%

      Case: rich-feed
      Placement 0,6,6,0,0,0: found 3 steady states in gas at 496 K.

      gas K  surface K  peak K  yield  selectivity
      496.0      506.8   509.2  5.398       100.0%
      496.0      551.9   564.0  27.90        99.9%  unstable
      496.0      626.7   646.3  63.77        98.6%

      Yield is the product that leaves, in mol per m³ of pellet per second.

      """
    expect run_command("states study.json 0,6,6,0,0,0 --at 496") == CommandResult { stdout }
  })
}

test "states says which overheat by each case's own limit" with scenarios {
  with_tool(() => {
    add_upsets([`{"name": "strict", "max_temperature_k": 500}`])
    report = run_command("states study.json 0,6,6,0,0,0 --at 496").stdout
    (normal, strict) = report.cut_text("Case: strict")
    expect not normal.contains("overheats") and strict?.contains("overheats") == true
  })
}

test "the example with upsets buries the metal one layer deeper" with scenarios {
  with_tool(() => {
    write_file("study.json", samples.upsets_json)
    result = run_command("choose study.json 0,6,6,0,0,0 0,0,6,6,0,0")
    expect result.exit_code == 0 and result.stdout.contains("\nChosen: 0,0,6,6,0,0,")
  })
}
