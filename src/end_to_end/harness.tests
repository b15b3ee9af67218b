// Runs the real main on a simulated machine. To vary a study, a test sets the fields of a `Study`.
import json
import server/scenarios { CommandResult }
import ../main
import ../studies { Study }

// Runs a command line, with the study saved as study.json.
pub fn run_on(study: Study, command: Str) -> CommandResult {
  run_on_text(json.encode(study), command)
}

// The same, for a file that no `Study` could hold.
pub fn run_on_text(study_json: Str, command: Str) -> CommandResult {
  var result: CommandResult? = none
  scenarios.run(main.main, autostart: false, files: [("study.json", study_json)], () => {
    result = scenarios.run_command(command)
  })

  result else panic("the command was run")
}

pub fn refusal(message: Str) -> CommandResult {
  CommandResult { exit_code: 2, stderr: "pellet: {message}\n" }
}

// The legends are written out here, so that a slip in the program's own can't pass.
pub const yield_legend = "Yield is the product that leaves, in mol per m³ of pellet per second."

pub const comparison_legend = """
  Yield is the product that leaves, in mol per m³ of pellet per second.
  Low and high yield take the least and the most productive state at each gas temperature,
  averaged over the operating range.
  """
