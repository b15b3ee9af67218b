// The command line. Only this module reads files or prints.
import cli
import io
import ./cases { Cases }
import ./choice
import ./curves { Untraceable, trace_curve }
import ./placements { Placement }
import ./reports
import ./studies { Metal, Positive, Study }
import ./verdicts

// Traces the steady states of a catalyst pellet, and chooses how deep to place its metal. STUDY is
// a JSON file. PLACEMENT is each layer's portions of metal from the surface inward, as in 0,6,6,0.
type Command =
  | choose(study: cli.File, placement: List<Text>)  // compare these placements, or else every band
  // follow one placement's curve, and judge it
  | trace(study: cli.File, placement: Text, TraceOptions)
  | states(study: cli.File, placement: Text, StatesOptions)  // list every state at one temperature

data TraceOptions {
  csv: Bool,  // print the whole curve as CSV, for plotting
}

data StatesOptions {
  at: Positive,  // the gas temperature
}

Command is cli.Cli
TraceOptions is cli.Cli
StatesOptions is cli.Cli { at as "--at KELVIN" }

table Exit | code: u8 {
  success  | 0
  rejected | 1
  invalid  | 2
  untraced | 3
}

data InvalidStudy { file: Text, cause: LogLine }

InvalidStudy is Shown {
  fn text(self) -> LogLine { "{@file}: {@cause}" }
}

fn read_cases(file: cli.File) -> Cases {
  source = io.read(file.path())
  cases.parse(source) catch e { fail InvalidStudy { file: file.text(), cause: "{e}" } }
}

spec fn is_as_asked(compared: [Placement], written: [Text], metal: Metal) -> Bool {
  if written.is_empty() {
    return placements.bands(metal) returns bands and compared == bands
  }

  compared.size == written.size and every at, text in written {
    placements.parse(text, metal) returns placement and compared[at] == placement
  }
}

fn choose_placement(study: Study, written_placements: [Text]) -> Exit {
  // It compares just what was asked for, and prints the choice among all of those.
  claim if succeeds {
    any choice.assess_all(assessed, compared) returned candidates {
      identical(assessed, study)
        and is_as_asked(compared, written_placements, study.metal)
        and io.printed()
          == "{reports.choice_report(study, candidates, choice.choose(candidates))}\n"
        and result
          == if candidates.any(candidate => candidate.outcome is :untraced(_)) {
            Exit.untraced
          } else if choice.choose(candidates) is none {
            Exit.rejected
          } else {
            Exit.success
          }
    }
  }

  compared = if written_placements.is_empty() {
    placements.bands(study.metal)
  } else {
    written_placements.map(written => placements.parse(written, study.metal))
  }

  candidates = choice.assess_all(study, compared)
  chosen = choice.choose(candidates)
  Console.print(reports.choice_report(study, candidates, chosen))
  if candidates.any(candidate => candidate.outcome is :untraced(_)) { return :untraced }
  if chosen is none { :rejected } else { :success }
}

fn trace_placement(study: Study, written_placement: Str, options: TraceOptions) -> Exit {
  // It prints this placement's own curve and verdict, and the exit code is that verdict.
  claim if succeeds {
    placements.parse(written_placement, study.metal) returns placement
      and trace_curve(study, placement) returns curve
      and verdicts.judge(curve, study) returns verdict
      and result == (if verdict.is_rejected { Exit.rejected } else { Exit.success })
      and io.printed()
        == if options.csv {
          "{reports.curve_csv(curve)}\n"
        } else {
          "{reports.trace_report(study, placement, curve, verdict)}\n"
        }
  }

  claim if fails { Console.print never called }

  placement = placements.parse(written_placement, study.metal)
  curve = trace_curve(study, placement)
  verdict = verdicts.judge(curve, study)
  if options.csv {
    Console.print(reports.curve_csv(curve))
  } else {
    Console.print(reports.trace_report(study, placement, curve, verdict))
  }

  if verdict.is_rejected { :rejected } else { :success }
}

fn list_states(study: Study, written_placement: Str, gas_k: Positive) -> Exit {
  // The curve is traced as far as this temperature, and has exact states there.
  claim if succeeds {
    placements.parse(written_placement, study.metal) returns placement
      and trace_curve(study, placement, also_at_k: gas_k) returns curve
      and io.printed() == "{reports.states_report(study, placement, curve, gas_k)}\n"
  }

  claim if fails { Console.print never called }

  placement = placements.parse(written_placement, study.metal)
  curve = trace_curve(study, placement, also_at_k: gas_k)
  Console.print(reports.states_report(study, placement, curve, gas_k))
  :success
}

fn run(command: Command) -> Exit {
  match command {
    :choose(file, written) => choose_placement(read_cases(file).first(), written)
    :trace(file, placement, options) =>
      trace_placement(read_cases(file).first(), placement, options)
    :states(file, placement, options) =>
      list_states(read_cases(file).first(), placement, options.at)
  }
}

fn main() -> u8 {
  command = cli.read<Command>("pellet") catch e { return cli.report(e) }
  exit = run(command) catch e {
    reason: Exit = if e is Untraceable(_) { :untraced } else { :invalid }
    return io.report(reason.code, "pellet: {e}")
  }

  exit.code
}
