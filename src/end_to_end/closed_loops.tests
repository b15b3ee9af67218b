// Pellets with a closed loop of states, apart from their curve.
import csv
import server/scenarios { CommandResult }
import ../samples { closed_loop, is_within }
import ../studies { Gas, Positive, Study, Upset }
import ./harness { comparison_legend, run_on, yield_legend }

fn closed_loop_in_gas(low_temperature_k: Positive, high_temperature_k: Positive) -> Study {
  var study = closed_loop()
  study.gas = Gas { ..study.gas, low_temperature_k, high_temperature_k }
  study
}

// The report on a placement that's rejected, and has one loop.
fn rejection(study: Study, placement: Str) -> Text {
  result = run_on(study, "trace study.json {placement}")
  expect result.exit_code == 1 and result.stdout.count("A closed loop") == 1
  result.stdout
}

// The numbers in the first line of a report that starts with `opening`.
fn numbers_in(report: Str, opening: Str) -> List<F64> {
  line = report.lines().first_where(line => line.starts_with(opening)) else return []
  line.words().filter_map(word => word.to_float())
}

// Each state that's expected has its peak, and the end of its row. The margin is README.md's, and
// the rounding of the last digit.
fn expect_listed(report: Str, gas_k: Int, expected: [(F64, Str)]) {
  listing = report.cut_text("States across").1 else report
  rows = listing.lines().filter(line => line.starts_with("{gas_k}.0 "))
  expect rows.size == expected.size
  for at, (peak_k, remarks) in expected {
    expect numbers_in(rows[at], "")[2].is_near(peak_k, 3e-4 * peak_k + 0.05)
    expect rows[at].cut('%').1?.trim() == remarks
  }
}

test "a placement is rejected if a state on a closed loop overheats" with scenarios {
  (limit_k, exit_code, verdict) = each((800.0, 1, "rejected"), (1200.0, 0, "safe"))
  var study = closed_loop()
  study.pellet.max_temperature_k = limit_k
  result = run_on(study, "trace study.json 100,0,1")
  report = result.stdout
  expect result.exit_code == exit_code and report.starts_with("Placement 100,0,1 is {verdict} ")
  expect is_within(numbers_in(report, "Hottest")[0], 1125.1, 3e-4)
  expect is_within(numbers_in(report, "Mean yield")[0], 174.7, 3e-3)
  expect is_within(numbers_in(report, "Mean yield")[1], 2169.0, 3e-3)
  expect report.contains("""
    The curve has no ignition or extinction.

    A closed loop of states lies apart from the curve, in gas from 591.6 K to 679.1 K.

    """)
}

test "trace lists a loop's states among the curve's" with scenarios {
  stdout = """
    Placement 100,0,1 is rejected in gas from 620 K to 660 K.
    Hottest state: 1125.0 K, in gas at 636.9 K. The limit is 800 K.
    Mean yield: 174.7 in the least productive states, 2169 in the most.

    The curve has no ignition or extinction.

    A closed loop of states lies apart from the curve, in gas from 591.6 K to 679.1 K.

    States across the operating range:
    gas K  surface K  peak K  yield  selectivity
    620.0      620.2   621.0  54.42       100.0%
    620.0      626.8  1034.1   1759       100.0%  overheats, loop
    620.0      621.8  1118.3  463.4       100.0%  unstable, overheats, loop
    624.0      624.3   625.2  66.72       100.0%
    624.0      631.2  1032.2   1840       100.0%  overheats, loop
    624.0      625.8  1121.0  458.2       100.0%  unstable, overheats, loop
    628.0      628.3   629.5  81.68       100.0%
    628.0      635.5  1030.3   1919       100.0%  overheats, loop
    628.0      629.8  1123.0  458.9       100.0%  unstable, overheats, loop
    632.0      632.4   633.8  99.85       100.0%
    632.0      639.8  1028.5   1999       100.0%  overheats, loop
    632.0      633.8  1124.4  465.8       100.0%  unstable, overheats, loop
    636.0      636.5   638.2  121.9       100.0%
    636.0      644.1  1026.6   2079       100.0%  overheats, loop
    636.0      637.9  1125.0  479.4       100.0%  unstable, overheats, loop
    640.0      640.6   642.8  148.8       100.0%
    640.0      648.4  1024.5   2160       100.0%  overheats, loop
    640.0      641.9  1124.7  500.9       100.0%  unstable, overheats, loop
    644.0      644.7   647.4  181.5       100.0%
    644.0      652.7  1022.3   2243       100.0%  overheats, loop
    644.0      646.1  1123.4  531.5       100.0%  unstable, overheats, loop
    648.0      648.9   652.1  221.4       100.0%
    648.0      657.1  1019.9   2330       100.0%  overheats, loop
    648.0      650.2  1120.7  573.2       100.0%  unstable, overheats, loop
    652.0      653.1   657.1  270.3       100.0%
    652.0      661.4  1017.1   2421       100.0%  overheats, loop
    652.0      654.4  1116.4  628.7       100.0%  unstable, overheats, loop
    656.0      657.3   662.2  330.6       100.0%
    656.0      665.8  1013.9   2516       100.0%  overheats, loop
    656.0      658.7  1109.8  701.9       100.0%  unstable, overheats, loop
    660.0      661.6   667.7  405.2       100.0%
    660.0      670.2  1010.1   2618       100.0%  overheats, loop
    660.0      663.1  1100.3  798.8       100.0%  unstable, overheats, loop

    {yield_legend}

    """
  expect run_on(closed_loop(), "trace study.json 100,0,1") == CommandResult { exit_code: 1, stdout }
}

test "choose passes over a placement whose loop overheats" with scenarios {
  report = run_on(closed_loop(), "choose study.json 100,0,1 101,0,0").stdout
  expect report.contains("\n100,0,1    0.000-1.200  rejected ")
  expect report.contains("Chosen: 101,0,0,")
}

test "states lists a loop's states, inside the operating range or beyond it" with scenarios {
  (low_k, high_k) = each((620.0, 660.0), (400.0, 450.0), (700.0, 900.0))
  study = closed_loop_in_gas(low_k, high_k)
  expect_listed(run_on(study, "states study.json 100,0,1 --at 640").stdout, 640, [
    (642.7, ""),
    (1024.5, "overheats, loop"),
    (1124.8, "unstable, overheats, loop"),
  ])
}

test "states finds a loop that's wholly outside the operating range" with scenarios {
  study = closed_loop_in_gas(400.0, 450.0)
  stdout = """
    Placement 100,0,1: found 3 steady states in gas at 640 K, which is outside the operating range.

    gas K  surface K  peak K  yield  selectivity
    640.0      640.6   642.8  148.8       100.0%
    640.0      648.4  1024.5   2160       100.0%  overheats, loop
    640.0      641.9  1124.8  501.0       100.0%  unstable, overheats, loop

    {yield_legend}

    """
  expect run_on(study, "states study.json 100,0,1 --at 640") == CommandResult { stdout }
}

test "a loop is found when it lies in only part of the operating range" with scenarios {
  (stable, unstable) = ("overheats, loop", "unstable, overheats, loop")
  cold = rejection(samples.loop_at_cold_end(), "100,0,0,0,0,1")
  expect_listed(cold, 500, [(502.1, ""), (759.1, unstable), (848.2, stable)])
  expect_listed(cold, 528, [(537.9, "")])

  hot = rejection(samples.loop_at_hot_end(), "100,0,0,0,1")
  expect_listed(hot, 522, [(522.1, "")])
  expect_listed(hot, 526, [(526.2, ""), (1033.1, unstable), (1051.9, stable)])
}

test "a loop is found beside a curve that has several states of its own" with scenarios {
  report = rejection(samples.loop_beside_ignition(), "100,0,1")
  expect report.count("ignition") == 1 and report.count("extinction") == 1
  expect_listed(report, 532, [
    (538.5, ""),
    (635.5, "unstable"),
    (692.3, ""),
    (781.4, "overheats, loop"),
    (867.4, "unstable, overheats, loop"),
  ])
}

test "the CSV goes once round a loop, after the curve" with scenarios {
  lines = run_on(closed_loop(), "trace study.json 100,0,1 --csv").stdout
  rows = csv.rows(lines, ',')
  var courses = rows[1..].map(row => row[5])
  courses.dedup()
  expect courses.join(" ") == "forward loop"
  for gas_k in 620..=660 by 4 { expect rows.count(row => row[0] == "{gas_k}") == 3 }
}

// This pellet's loop has all but shrunk away. One mesh has it, and the next doesn't.
test "a placement whose loop can't be followed is never called safe" with scenarios {
  var study = closed_loop()
  study.pellet.conductivity_w_per_m_k = 0.5221
  stderr = "pellet: a closed loop couldn't be followed beyond gas at 660 K\n"
  expect run_on(study, "trace study.json 100,0,1") == CommandResult { exit_code: 3, stderr }
  expect run_on(study, "choose study.json 100,0,1").stdout.contains(" untraced\n")
}

test "an upset's own range is searched for loops" with scenarios {
  var study = closed_loop_in_gas(540.0, 570.0)
  study.upsets = [Upset { name: "hot-inlet", low_temperature_k: 620.0, high_temperature_k: 660.0 }]
  stdout = """
    Compared 2 placements of 101 portions in gas from 540 K to 570 K.
    The pellet overheats above 800 K.
    Verdicts also cover 1 upset: hot-inlet.
    Yields, peaks, ignition and extinction are those of the normal case.

    placement  depth mm     verdict   worst case  margin K  low yield  high yield  peak K  ignition K  extinction K
    100,0,1    0.000-1.200  rejected  hot-inlet     -325.0      1.604       1.604   570.1           -             -
    101,0,0    0.000-0.152  safe      hot-inlet      133.3      1.604       1.604   570.1           -             -

    {comparison_legend}

    Chosen: 101,0,0, with its metal 0.000-0.152 mm below the surface.
    It has the greatest low yield of the safe placements.
    Without the upsets, 100,0,1 would be chosen, with a low yield of 1.604.

    """
  expect run_on(study, "choose study.json 100,0,1 101,0,0") == CommandResult { stdout }
}

// README.md gives this as the remedy for a wide range.
test "narrow upsets find a loop that their whole range's search misses" with scenarios {
  set_time_limit(120s)
  var study = closed_loop_in_gas(470.0, 670.0)
  study.pellet.conductivity_w_per_m_k = 0.52
  expect run_on(study, "choose study.json 101,0,0 100,0,1").stdout.contains("Chosen: 100,0,1,")

  study.upsets = [470.0, 520.0, 570.0, 620.0].map(low_k => {
    Upset { name: "from-{low_k}", low_temperature_k: low_k, high_temperature_k: low_k + 50.0 }
  })

  report = run_on(study, "trace study.json 100,0,1").stdout
  expect report.starts_with("Placement 100,0,1 is rejected in 1 of 5 cases.")
  expect report.contains("Worst case: from-620") and report.contains("Hottest state: 1037.1 K")
}

// README.md warns of this.
test "a catalyst that's safe both fresh and spent can overheat in between" with scenarios {
  set_time_limit(120s)
  var study = closed_loop()
  study.reactions.main.rate_per_portion_per_s = 21.0
  study.upsets = [
    Upset { name: "aged", activity_factor: 0.3 },
    Upset { name: "spent", activity_factor: 0.003 },
  ]
  report = run_on(study, "trace study.json 100,0,1").stdout
  expect report.starts_with("Placement 100,0,1 is rejected in 1 of 3 cases.")
  expect report.contains("Worst case: aged") and report.contains("Hottest state: 1034.2 K")
}
