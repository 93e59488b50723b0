// The examples in README.md run as they're shown.
import server/scenarios { CommandResult }
import ../main { reeltrace }

with scenarios

const readme: Str = embed "../../README.md"
const short_log: Str = embed "../../examples/short.log"

test "the README shows the short log, with its whole report and trace" {
  [_, log, _, _, _, report, _, traced, _] = readme.split_text("```").map(text => text.trim_start())
    else panic("the README fences a log, the commands, a report and a trace")
  expect log == short_log
  expect reeltrace("", log) == CommandResult { stdout: report }
  expect reeltrace("--trace D", log) == CommandResult { stdout: traced }
}
