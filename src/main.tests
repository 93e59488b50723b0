// Runs the real main on a simulated machine, for the tests in end_to_end/.
import server/scenarios { CommandResult, run_command }

pub const shift_log: Str = embed "../examples/shift.log"
pub const shift_report: Str = embed "../examples/shift.txt"

// Runs the command on a new machine, which has just one file.
pub fn reeltrace(
  arguments: Str,
  input: Str = "",
  file: (Str, [u8]) = ("shift.log", shift_log),
) -> CommandResult {
  var outcome: CommandResult? = none
  scenarios.run(main, autostart: false, files: [file], () => {
    outcome = run_command(arguments, input)
  })

  outcome else panic("the scene always runs")
}

pub fn rejection_of_one(problem: Str) -> CommandResult {
  stderr = "{problem}\nreeltrace: 1 record rejected, so no report was written\n"
  CommandResult { exit_code: 1, stderr }
}
