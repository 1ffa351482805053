// Runs the real main on a simulated machine. Every test of the whole command goes through here.
import shlex
import server/scenarios { CommandResult, run_command }
import ./main

pub const legend =
  "# | must follow the row above.  ~ has no chain to the row above, and may have come first."

// The option that reads a.log as syslog, which has no year.
pub const syslog = "--time 'a.log=%b %d %H:%M:%S'"

// Each file is a name and its contents. They're given as the logs, in order, and then come the
// other arguments, which are quoted as in a shell.
pub fn run_files(files: [(Str, [u8])], arguments: Str = "") -> CommandResult {
  var ran = CommandResult {}
  scenarios.run(main.main, autostart: false, files: files, () => {
    ran = run_command("{shlex.join(files.map(file => file.0))} {arguments}")
  })

  ran
}

// Most tests need just two logs, which this calls a.log and b.log.
pub fn run_logs(a: [u8], b: [u8], arguments: Str = "") -> CommandResult {
  run_files([("a.log", a), ("b.log", b)], arguments)
}

pub fn refused(message: Str) -> CommandResult {
  CommandResult { exit_code: 2, stderr: "cause: {message}\n" }
}

// The timeline, without the counts under it.
pub fn rows(ran: CommandResult) -> List<Text> {
  ran.stdout.cut_text("\n\n").0.lines().map(row => "{row}")
}
