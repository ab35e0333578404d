// Runs an order that should get a picture. Call it inside `with_tool`.
import server/scenarios { run_command }
import /src/drawing { Drawing }

// What the designer gets: the picture, with its guides, and the report's lines.
pub fn designed(arguments: Str) -> (Drawing, List<Text>) {
  result = run_command("{arguments} --guides")
  expect result.exit_code == 0
  (Drawing.read(result.stdout), result.stderr.lines().map(line => copy line))
}
