// The warnings about logs that may give a wrong story, as the whole command prints them.
import server/scenarios
import ./commands { run_logs }

fn silent(name: Str) -> Text {
  "cause: warning: {name} names no message, so nothing orders it against the other logs\n"
}

test "a log that names no message gets one warning" with scenarios {
  json = "2027-01-06T10:00:01Z \{\"recv\":\"m\"}\n2027-01-06T10:00:02Z idle\n"
  ran = run_logs("2027-01-06T10:00:03Z send=m\n", json)
  expect ran.exit_code == 0 and ran.stderr == silent("b.log")
}

test "a log with no lines gets none, but counts as one of the logs" with scenarios {
  expect run_logs("2027-01-06T10:00:01Z idle\n", each("", " \n\n")).stderr == silent("a.log")
}
