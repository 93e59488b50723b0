// Runs the real main on a simulated machine, for the tests in end_to_end/.
import server/scenarios { CommandResult, run_command }

pub const shift_log: Str = embed "../examples/shift.log"
pub const shift_report: Str = embed "../examples/shift.txt"

// Runs the command on a new machine, whose only file is shift.log.
pub fn reeltrace(arguments: Str, input: Str = "") -> CommandResult {
  var outcome: CommandResult? = none
  scenarios.run(main, autostart: false, files: [("shift.log", shift_log)], () => {
    outcome = run_command(arguments, input)
  })

  outcome else panic("the scene always runs")
}

pub fn rejection_of_one(problem: Str) -> CommandResult {
  stderr = "{problem}\nreeltrace: 1 record rejected, so no report was written\n"
  CommandResult { exit_code: 1, stderr }
}
