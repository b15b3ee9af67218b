// The command line. Only this module reads files or prints.
import cli
import io
import json
import ./choice
import ./curves { Untraceable, trace_curve }
import ./placements
import ./reports
import ./studies { Positive, Study }
import ./verdicts

// Traces the steady states of a catalyst pellet, and chooses how deep to place its metal. STUDY is
// a JSON file. PLACEMENT is each layer's portions of metal from the surface inward, as in 0,6,6,0.
type Command =
  | choose(study: cli.File, placement: List<Text>)  // compare these placements, or else every band
  // follow one placement's curve, and judge it
  | trace(study: cli.File, placement: Text, TraceOptions)
  | states(study: cli.File, placement: Text, StatesOptions)  // list every state at one temperature

data TraceOptions {
  csv: Bool,  // print the whole curve as CSV, for plotting
}

data StatesOptions {
  at: Positive,  // the gas temperature
}

Command is cli.Cli
TraceOptions is cli.Cli
StatesOptions is cli.Cli { at as "--at KELVIN" }

table Exit | code: u8 {
  success  | 0
  rejected | 1
  invalid  | 2
  untraced | 3
}

data InvalidStudy { file: Text, cause: json.Error }

InvalidStudy is Shown {
  fn text(self) -> LogLine { "{@file}: {@cause}" }
}

fn read_study(file: cli.File) -> Study {
  source = io.read(file.path())
  studies.parse(source) catch cause { fail InvalidStudy { file: file.text(), cause } }
}

fn choose_placement(study: Study, written_placements: [Text]) -> Exit {
  compared = if written_placements.is_empty() {
    placements.bands(study.metal)
  } else {
    written_placements.map(written => placements.parse(written, study.metal))
  }

  candidates = choice.assess_all(study, compared)
  chosen = choice.choose(candidates)
  Console.print(reports.choice_report(study, candidates, chosen))
  if candidates.any(candidate => candidate.outcome is :untraced(_)) { return :untraced }
  if chosen is none { :rejected } else { :success }
}

fn trace_placement(study: Study, written_placement: Str, options: TraceOptions) -> Exit {
  placement = placements.parse(written_placement, study.metal)
  curve = trace_curve(study, placement)
  verdict = verdicts.judge(curve, study)
  if options.csv {
    Console.print(reports.curve_csv(curve))
  } else {
    Console.print(reports.trace_report(study, placement, curve, verdict))
  }

  if verdict.is_rejected { :rejected } else { :success }
}

fn list_states(study: Study, written_placement: Str, gas_k: Positive) -> Exit {
  placement = placements.parse(written_placement, study.metal)
  curve = trace_curve(study.reaching(gas_k), placement, also_at_k: gas_k)
  Console.print(reports.states_report(study, placement, curve, gas_k))
  :success
}

fn run(command: Command) -> Exit {
  match command {
    :choose(file, written) => choose_placement(read_study(file), written)
    :trace(file, placement, options) => trace_placement(read_study(file), placement, options)
    :states(file, placement, options) => list_states(read_study(file), placement, options.at)
  }
}

fn main() -> u8 {
  command = cli.read<Command>("pellet") catch e { return cli.report(e) }
  exit = run(command) catch e {
    reason: Exit = if e is Untraceable(_) { :untraced } else { :invalid }
    return io.report(reason.code, "pellet: {e}")
  }

  exit.code
}
