// Helpers that run the command, inside `with_tool`.
import server/scenarios { CommandResult, run_command }
import /src/drawing { Drawing }

// What the designer gets: the picture, with its guides, and the report's lines.
pub fn designed(arguments: Str) -> (Drawing, List<Text>) {
  result = run_command("{arguments} --guides")
  expect result.exit_code == 0
  (Drawing.read(result.stdout), result.stderr.lines().map(line => copy line))
}

pub fn refused(message: Str) -> CommandResult {
  CommandResult { exit_code: 2, stderr: "cookies: {message}\n" }
}
