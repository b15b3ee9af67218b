// These tests run the real main on a simulated machine.
import server/scenarios { CommandResult, run_command }
import ./samples { oxidation_json }

fn with_tool(scene: fn()) {
  scenarios.run(main, autostart: false, files: [("study.json", oxidation_json)], scene)
}

test "a study that can't be read is reported" with scenarios {
  with_tool(() => {
    expect run_command("study.json") == CommandResult {}
    expect run_command("x")
      == CommandResult { exit_code: 2, stderr: "pellet: \"x\": no such file or folder\n" }
  })
}
