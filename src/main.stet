// The command line. Only this module reads files or prints.
import cli
import io
import ./cases { Cases }
import ./choice
import ./each_case { UntracedCase }
import ./placements { Placement }
import ./reports
import ./studies { Metal, Positive, Study }

// Traces the steady states of a catalyst pellet, and chooses how deep to place its metal. STUDY is
// a JSON file. PLACEMENT is each layer's portions of metal from the surface inward, as in 0,6,6,0,
// or its percentage of the metal, as in 0%,12.5%,87.5%,0%, which is rounded to whole portions.
type Command =
  // compare these placements, or else every band
  | choose(study: cli.File, placement: List<Text>, ChooseOptions)
  // follow one placement's curve, and judge it
  | trace(study: cli.File, placement: Text, TraceOptions)
  | states(study: cli.File, placement: Text, StatesOptions)  // list every state at one temperature

data ChooseOptions {
  case: cli.AnyText?,  // look at this case alone, which is normal or an upset
}

data TraceOptions {
  csv: Bool,           // print the whole curve as CSV, for plotting
  case: cli.AnyText?,  // look at this case alone, which is normal or an upset
}

data StatesOptions {
  at: Positive,        // the gas temperature
  case: cli.AnyText?,  // look at this case alone, which is normal or an upset
}

Command is cli.Cli
ChooseOptions is cli.Cli { case as "--case NAME" }
TraceOptions is cli.Cli { case as "--case NAME" }
StatesOptions is cli.Cli { at as "--at KELVIN", case as "--case NAME" }

table Exit    | code: u8 {
  success     | 0
  rejected    | 1
  invalid     | 2
  untraced    | 3
  lost_output | 101
  closed_pipe | 141
}

data InvalidStudy { file: Text, cause: LogLine }

InvalidStudy is Shown {
  fn text(self) -> LogLine { "{@file}: {@cause}" }
}

fn read_cases(file: cli.File, picked: cli.AnyText?) -> Cases {
  source = io.read(file.path())
  all = cases.parse(source) catch e { fail InvalidStudy { file: file.text(), cause: "{e}" } }
  if picked is some(name) { all.pick(name.text()) } else { all }
}

// Every report is printed here, under its heading. The CSV isn't, since it has to begin with its
// columns' names.
fn print_report(cases: Cases, report: Str) { Console.print(reports.heading(cases) + report) }

spec fn is_as_asked(compared: [Placement], written: [Text], metal: Metal) -> Bool {
  if written.is_empty() {
    return placements.bands(metal) returns bands and compared == bands
  }

  compared.size == written.size and every at, text in written {
    placements.parse(text, metal) returns placement and compared[at] == placement
  }
}

fn choose_placement(cases: Cases, written_placements: [Text]) -> Exit {
  // It compares just what was asked for, and prints the choice among all of those.
  claim if succeeds {
    any choice.assess_all(assessed, compared) returned candidates {
      identical(assessed, cases)
        and is_as_asked(compared, written_placements, cases.metal)
        and io.printed()
          == "{reports.heading(cases)}{reports.choice_report(cases, candidates, choice.choose(candidates))}\n"
        and result
          == if candidates.any(candidate => candidate.untraced is not none) {
            Exit.untraced
          } else if choice.choose(candidates) is none {
            Exit.rejected
          } else {
            Exit.success
          }
    }
  }

  compared = if written_placements.is_empty() {
    placements.bands(cases.metal)
  } else {
    written_placements.map(written => placements.parse(written, cases.metal))
  }

  candidates = choice.assess_all(cases, compared)
  chosen = choice.choose(candidates)
  print_report(cases, reports.choice_report(cases, candidates, chosen))
  if candidates.any(candidate => candidate.untraced is not none) { return :untraced }
  if chosen is none { :rejected } else { :success }
}

fn trace_placement(cases: Cases, written_placement: Str, options: TraceOptions) -> Exit {
  // It prints this placement's own curves and verdicts, and the exit code covers every case.
  claim if succeeds {
    placements.parse(written_placement, cases.metal) returns placement
      and each_case.judge(cases, placement).complete() returns judged
      and result
        == (if judged.any(one => one.verdict.is_rejected) { Exit.rejected } else { Exit.success })
      and io.printed()
        == if options.csv {
          "{reports.trace_csv(cases, judged)}\n"
        } else {
          "{reports.heading(cases)}{reports.trace_report(cases, placement, judged)}\n"
        }
  }

  claim if fails { Console.print never called }

  placement = placements.parse(written_placement, cases.metal)
  judged = each_case.judge(cases, placement).complete()
  if options.csv {
    Console.print(reports.trace_csv(cases, judged))
  } else {
    print_report(cases, reports.trace_report(cases, placement, judged))
  }

  if judged.any(one => one.verdict.is_rejected) { :rejected } else { :success }
}

fn list_states(cases: Cases, written_placement: Str, gas_k: Positive) -> Exit {
  // Each case's curve is traced as far as this temperature, and has exact states there.
  claim if succeeds {
    placements.parse(written_placement, cases.metal) returns placement
      and each_case.trace(cases, placement, gas_k) returns traced
      and io.printed()
        == "{reports.heading(cases)}{reports.states_report(cases, placement, traced, gas_k)}\n"
  }

  claim if fails { Console.print never called }

  placement = placements.parse(written_placement, cases.metal)
  traced = each_case.trace(cases, placement, gas_k)
  print_report(cases, reports.states_report(cases, placement, traced, gas_k))
  :success
}

fn run(command: Command) -> Exit {
  match command {
    :choose(file, written, options) => choose_placement(read_cases(file, options.case), written)
    :trace(file, placement, options) =>
      trace_placement(read_cases(file, options.case), placement, options)
    :states(file, placement, options) =>
      list_states(read_cases(file, options.case), placement, options.at)
  }
}

fn main() -> u8 {
  // Printing only fills a buffer. All of it was written, unless the exit code says that it wasn't.
  claim if result is not 101 | 141 {
    after Console.print(_) returned _ { Stdout.flush returned :done }
  }

  claim never uses Stdout except [Console.print, Stdout.flush, cli.read, cli.report]

  command = cli.read<Command>("pellet") catch e { return cli.report(e) }
  exit = run(command) catch e {
    reason: Exit = if e is UntracedCase(_) { :untraced } else { :invalid }
    return io.report(reason.code, "pellet: {e}")
  }

  // The runtime only reports lost output after an exit with 0, as for --help. These are its words,
  // and its quiet end for a closed pipe.
  match Stdout.flush() {
    :done => exit.code
    :failed(:closed) => Exit.closed_pipe.code
    :failed(_) =>
      io.report(Exit.lost_output.code, "The program couldn't write its standard output.")
  }
}
