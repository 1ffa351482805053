// How names and text are shown: in columns, and with no control characters.
import server/scenarios
import ./commands { run_files }
import ./warned

test "a log can't redraw the terminal" with scenarios {
  log = concat(["2027-01-06T10:00:00Z a\tb\u{1b}[2J\r", [0xff]])
  expect run_files([("a", log)]).stdout.contains("a:1  a\tb\u{fffd}[2J\u{fffd}\u{fffd}\n")
}

test "a log's name, and what a warning or a loop quotes, can't redraw the terminal" with scenarios {
  log = "2027-01-06T10:00:00Z recv=x\u{1b}\n"
  ran = run_files([("a\u{1b}", log)])
  expect ran.stdout.starts_with("  2027-01-06T10:00:00Z  a\u{fffd}:1  recv=x\u{fffd}\n")
  expect ran.stderr == warned.never_sent("a\u{fffd}:1", "x\u{fffd}")

  expect run_files([("a\u{1b}", log), ("c\u{1b}", "2027-01-06T10:00:00Z idle")]).stderr
    .contains(warned.silent_log("c\u{fffd}"))

  expect run_files([("b", "2027-01-06T10:00:00Z recv=x\u{1b} send=x\u{1b}")]).stderr
    .contains("b:1  recv=x\u{fffd} send=x\u{fffd}\n      sends x\u{fffd} to\n")
}

test "a name that a refusal quotes can't redraw the terminal" with scenarios {
  hiding = "a\u{1b}[8m"
  (name, log, arguments) = each(
    (hiding, "no time", ""),
    (hiding, "no time", "'{hiding}'"),
    ("web", "2027-01-06T10:00:00Z up", "--line '{hiding}:1'"),
  )

  ran = run_files([(name, log)], arguments)
  expect ran.exit_code == 2 and ran.stderr.contains("a\u{fffd}[8m")
}

test "columns line up, whatever the widths of the nudges and the names" with scenarios {
  expected = """
      2027-01-06T10:02:00Z        東京:1  send=m
    | 2027-01-06T10:02:00Z +120s  db:1    recv=m
    | 2027-01-06T10:02:00Z   +1s  db:2
    """

  fast = "2027-01-06T10:02:00Z send=m"
  slow = "2027-01-06T10:00:00Z recv=m\n2027-01-06T10:01:59Z"
  expect run_files([("東京", fast), ("db", slow)]).stdout.cut_text("\n\n").0 == expected
}
