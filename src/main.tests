// The three commands on a plain study, from end to end. Other subjects are in end_to_end/.
import csv
import server/scenarios { CommandResult }
import ./end_to_end/harness { comparison_legend, refusal, run_on, run_on_text, yield_legend }
import ./samples { oxidation, oxidation_json, reaction, textbook }
import ./studies { Reaction }

test "states lists them all, from the coolest peak to the hottest" with scenarios {
  stdout = """
    Placement 6,6,0,0,0,0: found 3 steady states in gas at 491 K.

    gas K  surface K  peak K  yield  selectivity
    491.0      495.6   496.1  2.304       100.0%
    491.0      570.0   577.2  39.47        99.9%  unstable
    491.0     1838.8  1839.9  29.82         7.5%  overheats

    {yield_legend}

    """
  expect run_on(oxidation(), "states study.json 6,6,0,0,0,0 --at 491") == CommandResult { stdout }
}

test "states can look outside the operating range, and says so" with scenarios {
  for gas_k in [4, 9000] {
    expect run_on(oxidation(), "states study.json 6,6,0,0,0,0 --at {gas_k}").stdout
      .contains("found 1 steady state in gas at {gas_k} K, which is outside the operating range")
  }
}

test "trace reports the verdict, ignition and extinction" with scenarios {
  var study = oxidation()
  shell = run_on(study, "trace study.json 6,6,0,0,0,0")
  expect shell.exit_code == 1
  expect shell.stdout.starts_with("Placement 6,6,0,0,0,0 is rejected in gas from 470 K to 520 K.")
  expect shell.stdout.count("ignition") == 1 and shell.stdout.count("extinction") == 1

  core = run_on(study, "trace study.json 0,0,0,0,6,6")
  expect core.exit_code == 0 and core.stdout.starts_with("Placement 0,0,0,0,6,6 is safe")
  expect core.stdout.contains("no ignition or extinction")
  expect not core.stdout.contains("overheats")

  study.gas.reactant_mol_per_m3 = 30.0
  expect run_on(study, "trace study.json 6,6,0,0,0,0").stdout.contains("cooling won't put it out")
}

test "the CSV follows the curve around its turning points" with scenarios {
  lines = run_on(oxidation(), "trace study.json 6,6,0,0,0,0 --csv").stdout
  rows = csv.rows(lines, ',')
  expect rows[0][..3].join(" ") == "gas_k surface_k peak_k" and rows.all(row => row.size == 6)
  expect rows.count(row => row[0] == "470") == 3

  var courses = rows[1..].map(row => row[5])
  courses.dedup()
  expect courses.join(" ") == "forward ignition backward extinction forward"
}

test "choose prints each placement's own findings" with scenarios {
  var study = oxidation()
  stdout = """
    Compared 3 placements of 12 portions in gas from 470 K to 520 K.
    The pellet overheats above 700 K.

    placement    depth mm     verdict   low yield  high yield  peak K  ignition K  extinction K
    0,0,0,0,6,6  0.920-3.000  safe          2.668       2.668   545.5           -             -
    6,6,0,0,0,0  0.000-0.379  rejected      8.459       38.60  1871.7       509.2          32.3
    0,6,6,0,0,0  0.177-0.619  safe          7.106       7.106   604.6           -             -

    {comparison_legend}

    Chosen: 0,6,6,0,0,0, with its metal 0.177-0.619 mm below the surface.
    It has the greatest low yield of the safe placements.

    """
  expect run_on(study, "choose study.json 0,0,0,0,6,6 6,6,0,0,0,0 0,6,6,0,0,0")
    == CommandResult { stdout }

  study.gas.reactant_mol_per_m3 = 30.0
  expect run_on(study, "choose study.json 6,6,0,0,0,0").stdout.contains(" never\n")
}

test "choose buries the metal, since the shell that yields more overheats" with scenarios {
  var study = oxidation()
  command = "choose study.json 6,6,0,0,0,0 0,6,6,0,0,0 0,0,0,0,6,6"
  result = run_on(study, command)
  expect result.exit_code == 0
  expect result.stdout.contains("Chosen: 0,6,6,0,0,0, with its metal 0.177-0.619 mm below")

  study.pellet.max_temperature_k = 2000.0
  expect run_on(study, command).stdout.contains("Chosen: 6,6,0,0,0,0,")
}

test "choose compares uneven bands in a small cylinder with all three reactions" with scenarios {
  var study = oxidation()
  study.pellet.shape = :cylinder
  study.pellet.radius_mm = 0.5
  study.pellet.max_temperature_k = 850.0
  study.metal = Metal { portions: 5, layers: 3, max_per_layer: 3 }
  study.reactions.main.rate_per_portion_per_s = 0.25
  study.reactions.side = Reaction {
    rate_per_portion_per_s: 0.015,
    activation_kj_per_mol: 120.0,
    heat_kj_per_mol: 400.0,
  }

  stdout = """
    Compared 3 placements of 5 portions in gas from 470 K to 520 K.
    The pellet overheats above 850 K.

    placement  depth mm       verdict   low yield  high yield  peak K  ignition K  extinction K
    3,2,0      0.0000-0.2113  rejected      19.99       102.0  2037.0       508.3         never
    2,2,1      0.0000-0.5000  rejected      22.39       107.4  2032.4       508.5         never
    0,3,2      0.0918-0.5000  safe          71.53       300.2   809.8       509.3         464.9

    {comparison_legend}

    Chosen: 0,3,2, with its metal 0.0918-0.5000 mm below the surface.
    It has the greatest low yield of the safe placements.

    """
  expect run_on(study, "choose study.json") == CommandResult { stdout }
}

test "choose says when every band overheats" with scenarios {
  var study = oxidation()
  study.metal.layers = 2
  result = run_on(study, "choose study.json")
  expect result.exit_code == 1 and result.stdout.ends_with("No placement was found to be safe.\n")
}

test "choose won't list the bands of over 200 layers, but takes given placements" with scenarios {
  for layers in [201, 1_000_000_000_000] {
    expect run_on(textbook(:slab, reaction(0.1), layers), "choose study.json")
      == refusal("choose can't try every band of more than 200 layers, and this has {layers}")
  }

  study = textbook(:slab, reaction(0.1), layers: 201)
  placement = "1" + ",0".repeat(200)
  expect run_on(study, "choose study.json {placement}").exit_code == 0
  expect run_on(study, "trace study.json {placement}").exit_code == 0
  expect run_on(study, "states study.json {placement} --at 500").exit_code == 0
}

test "a rate that doesn't depend on temperature neither ignites nor goes out" with scenarios {
  var study = oxidation()
  study.reactions.main.activation_kj_per_mol = each(0.0, 1e-9, 0.001)
  stdout = """
    Compared 1 placement of 12 portions in gas from 470 K to 520 K.
    The pellet overheats above 700 K.

    placement    depth mm     verdict  low yield  high yield  peak K  ignition K  extinction K
    0,6,6,0,0,0  0.177-0.619  safe         2.690       2.690   526.6           -             -

    {comparison_legend}

    Chosen: 0,6,6,0,0,0, with its metal 0.177-0.619 mm below the surface.
    It has the greatest low yield of the safe placements.

    """
  expect run_on(study, "choose study.json 0,6,6,0,0,0") == CommandResult { stdout }
  expect not run_on(study, "trace study.json 0,6,6,0,0,0 --csv").stdout.contains("ignition")
}

test "wrong input is refused with its reason" with scenarios {
  study = oxidation()
  expect run_on(study, "states x 1 --at 500") == refusal(`"x": no such file or folder`)
  expect run_on(study, "states study.json 6,6,0,0,0,1 --at 500")
    == refusal("a placement has to use exactly 12 portions")
  expect run_on(study, "states study.json 6,6,0,0,0,0 --at 0")
    == refusal("--at: must be a finite number above 0 (see --help)")

  no_radius = oxidation_json.replace(`"radius_mm": 3`, `"radius_mm": 0`)
  expect run_on_text(no_radius, "states study.json 6,6,0,0,0,0 --at 500")
    == refusal(`"study.json": "pellet.radius_mm": must be a finite number above 0`)
}

test "a curve that can't be followed is reported, with no partial list" with scenarios {
  var study = oxidation()
  study.reactions.main.heat_kj_per_mol = 1e308
  stderr = "pellet: the study's numbers are too extreme to compute with\n"
  expect run_on(study, "trace study.json 6,6,0,0,0,0") == CommandResult { exit_code: 3, stderr }

  study = oxidation()
  study.reactions.main.rate_per_portion_per_s = 1.7e308
  result = run_on(study, "states study.json 6,6,0,0,0,0 --at 500")
  expect result.exit_code == 3 and result.stdout == ""
  expect result.stderr.starts_with("pellet: the curve couldn't be followed")

  comparison = run_on(study, "choose study.json 6,6,0,0,0,0")
  expect comparison.exit_code == 3 and not comparison.stdout.contains("Chosen")
  expect comparison.stdout.contains("6,6,0,0,0,0 is left out of the choice: the curve couldn't")
}

// At the surface, this reaction's skin is too thin for any mesh. Below an empty layer, diffusion
// through that layer sets the yield, at exactly 2. The steep rate only keeps the curve short.
test "choose names an untraced placement, and still picks among the safe ones" with scenarios {
  study = textbook(:slab, reaction(1e12, 2000.0), layers: 2)
  result = run_on(study, "choose study.json {each("", "0,1 1,0")}")
  expect result.exit_code == 3 and result.stderr == ""
  expect result.stdout.contains("\n1,0        0.000-0.500  untraced\n")
  expect result.stdout.contains("\n0,1        0.500-1.000  safe          2.000       2.000 ")
  expect result.stdout.ends_with("""
    Placement 1,0 is left out of the choice: the results were still changing on the finest mesh.

    Chosen: 0,1, with its metal 0.500-1.000 mm below the surface.
    It has the greatest low yield of the safe placements.

    """)
}
