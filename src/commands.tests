// Runs the whole command on some logs, for the other tests.
import server/scenarios { CommandResult, run_command, write_file }
import ./main

pub const legend =
  "# | must follow the row above.  ~ has no chain to the row above, and may have come first."

pub fn run_logs(a: Str, b: Str, options: Str = "") -> CommandResult {
  run_files([("a.log", a), ("b.log", b)], options)
}

// Each file is a name and its contents.
pub fn run_files(files: [(Str, Str)], options: Str) -> CommandResult {
  var ran = CommandResult {}
  scenarios.run(main.main, autostart: false, () => {
    for (name, contents) in files { write_file(name, contents) }
    ran = run_command("{files.map(file => file.0).join(" ")} {options}")
  })

  ran
}

pub fn refused(message: Str) -> CommandResult {
  CommandResult { exit_code: 2, stderr: "cause: {message}\n" }
}

// The timeline, without the counts under it.
pub fn rows(ran: CommandResult) -> List<Text> {
  ran.stdout.cut_text("\n\n").0.lines().map(row => "{row}")
}
