// Runs the whole command on two logs, for the other tests.
import server/scenarios { CommandResult, run_command, write_file }
import ./main

pub const legend =
  "# | must follow the row above.  ~ has no chain to the row above, and may have come first."

pub fn run_logs(a: Str, b: Str, options: Str = "") -> CommandResult {
  var ran = CommandResult {}
  scenarios.run(main.main, autostart: false, () => {
    write_file("a.log", a)
    write_file("b.log", b)
    ran = run_command("a.log b.log {options}")
  })

  ran
}
