// Runs the real main on a simulated machine, which has the show `duet` in a file of that name.
import server/scenarios { CommandResult, run_command }
import ../main
import ./samples { duet }

pub fn with_tool(scene: fn()) {
  scenarios.run(main.main, autostart: false, files: [("duet", duet)], scene)
}

// Runs a show with --quiet. The result leaves out the limit and the list of divers.
pub fn run_quietly(source: Str) -> CommandResult {
  run = run_command("--quiet", input: source)
  CommandResult { ..run, stdout: run.stdout.split_text("\n\n").list()[2..].join("\n\n") }
}
