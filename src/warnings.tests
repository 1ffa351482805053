// The warnings about logs that may give a wrong story, as the whole command prints them.
import server/scenarios { CommandResult }
import ./commands { legend, run_files, run_logs }
import ./samples { logs_of }
import ./warned

test "a log that names no message gets one warning" with scenarios {
  json = "2027-01-06T10:00:01Z \{\"recv\":\"m\"}\n2027-01-06T10:00:02Z idle\n"
  ran = run_logs("2027-01-06T10:00:03Z send=m\n", json)
  expect ran.exit_code == 0 and ran.stderr == warned.silent_log("b.log")
}

test "an empty log gets no warning, but counts as a second log for a silent one" with scenarios {
  expect run_logs("2027-01-06T10:00:01Z idle\n", each("", " \n\n")).stderr
    == warned.silent_log("a.log")
}

test "an identifier that may be cut short is still linked, with a warning" with scenarios {
  a = "2027-01-06T10:00:01Z send=req-17\n2027-01-06T10:00:05Z send=req-1\n"
  expected = """
      2027-01-06T10:00:01Z      a.log:1  send=req-17
    | 2027-01-06T10:00:05Z      a.log:2  send=req-1
    | 2027-01-06T10:00:05Z +3s  b.log:1  recv=req-1

    # 3 lines from 2 logs. 1 nudged forward.
    {legend}

    """

  expect run_logs(a, "2027-01-06T10:00:02Z recv=req-1")
    == CommandResult { stdout: expected, stderr: warned.cut_short("b.log:1", "req-1") }
}

test "the warning of a cut comes before a refusal for two senders, or a loop" with scenarios {
  stderr = warned.cut_short("b.log:1", "req-1")
    + "cause: a.log:1 and b.log:1 both send req-1, but only one machine may send each identifier\n"

  expect run_logs("2027-01-06T10:00:01Z send=req-1\n", "2027-01-06T10:00:02Z send=req-1")
    == CommandResult { exit_code: 2, stderr }

  ran = run_logs("2027-01-06T10:00:01Z recv=r send=q\n", "2027-01-06T10:00:02Z send=r recv=q")
  expect ran.exit_code == 1 and ran.stdout == ""
  expect ran.stderr.starts_with(
    warned.cut_short("b.log:1", "q") + "cause: the logs contradict each other"
  )
}

test "a cut is warned of just if the last byte is in an unquoted identifier's word" with scenarios {
  a = "2027-01-06T10:00:01Z send=m\n"
  b = "2027-01-06T10:00:02Z recv=m\n\n  "
  expect run_logs(a, b + each("(recv=m),", "recv=m")).stderr == warned.cut_short("b.log:3", "m")
  expect run_logs(a, b + "send=x\u{1b}").stderr == warned.cut_short("b.log:3", "x\u{fffd}")

  whole = each("recv=m ", "recv=m\r", "recv=m ok", "recv='m'", "send='x recv=m'", "recv=-", "recv=")
  expect run_logs(a, b + whole).stderr == ""
}

test "a zone's name isn't guessed at, but the nudge that it causes gets a warning" with scenarios {
  expected = """
      2027-01-06T11:00:00Z         a.log:1  CET send=q
    | 2027-01-06T11:00:00Z +3599s  b.log:1  UTC recv=q

    # 2 lines from 2 logs. 1 nudged forward.
    {legend}

    """

  expect run_logs("2027-01-06 11:00:00 CET send=q\n", "2027-01-06 10:00:01 UTC recv=q\n")
    == CommandResult { stdout: expected, stderr: warned.large_nudge("b.log:1") }
}

test "each log is warned of once, at its first nudge of 600 seconds or more" with scenarios {
  // This clock goes back by itself, as a local one does in the fall.
  a = "2027-01-06T10:10:00Z send=q\n2027-01-06T09:10:00Z\n2027-01-06T09:00:00Z\n"
  b = "2027-01-06T10:00:00.000000001Z recv=q\n2027-01-06T10:00:00Z\n0000-01-01T00:00:00Z\n"
  expect run_logs(a, b).stderr == warned.large_nudge("a.log:2") + warned.large_nudge("b.log:2")
}

test "a receipt with no send and a repeated send get warnings, and still a timeline"
    with scenarios {
  expected = warned.never_sent("a:1", "x") + warned.sent_again("a:2", "m", first: "a:1")
  ran = run_files([("a", "2027-01-06T10:00:00Z send=m recv=x\n2027-01-06T10:00:01Z send=m\n")])
  expect ran.exit_code == 0 and ran.stderr == expected and ran.stdout.contains("a:2  send=m")
}

test "a log that's given alone needn't name a message" with scenarios {
  ran = run_files([("a", "2027-01-06T10:00:00Z up")])
  expect ran.exit_code == 0 and ran.stderr == ""
}

test "all seven warnings are printed in their order" with scenarios {
  a = """
    \{"t":"2027-01-06T10:20:00Z","send":"m"}
    \{"t":"2027-01-06T10:20:01Z","send":"m"}
    \{"t":"2027-01

    """

  b = "2027-01-06T10:00:00Z recv=m recv=\"open\n2027-01-06T10:20:05Z recv=ghost"
  c = "2027-01-06T10:20:03Z idle\n"
  stdout = """
      2027-01-06T10:20:00Z         a.log:1  \{"t":"2027-01-06T10:20:00Z","send":"m"}
    | 2027-01-06T10:20:00Z +1200s  b.log:1  recv=m recv="open
    ~ 2027-01-06T10:20:01Z         a.log:2  \{"t":"2027-01-06T10:20:01Z","send":"m"}
    | 2027-01-06T10:20:01Z         a.log:3  \{"t":"2027-01
    ~ 2027-01-06T10:20:03Z         c.log:1  idle
    ~ 2027-01-06T10:20:05Z         b.log:2  recv=ghost

    # 6 lines from 3 logs. 1 nudged forward.
    {legend}

    """

  stderr = warned.cut_short("b.log:2", "ghost")
    + warned.not_json("a.log:3")
    + warned.unclosed_quote("b.log:1")
    + warned.silent_log("c.log")
    + warned.sent_again("a.log:2", "m", first: "a.log:1")
    + warned.never_sent("b.log:2", "ghost")
    + warned.large_nudge("b.log:1")

  expect run_files([("a.log", a), ("b.log", b), ("c.log", c)], "--json a.log=t")
    == CommandResult { stdout, stderr }
}

test "warnings of broken JSON and of open quotes are printed line by line" with scenarios {
  log = "\{\"t\":1,\"msg\":\"send='a\"}\n\{ send='b\n\{\n"
  expect run_files([("a", log)], "--json a=t --time a=%s").stderr
    == warned.unclosed_quote("a:1")
      + warned.not_json("a:2")
      + warned.unclosed_quote("a:2")
      + warned.not_json("a:3")
}

test "no warning is printed with a refusal of a line or of --line" with scenarios {
  (b, arguments) = each(("no time", ""), ("", "--line b.log:1"))
  ran = run_logs("2027-01-06T10:00:01Z send=m", b, arguments)
  expect ran.exit_code == 2 and not ran.stderr.contains("warning")
}

fn found_in(texts: [Str]) -> List<Warning> {
  all = logs_of(texts)
  about_messages(all.lines, links.link(all.lines).first_sends)
}

test "a reply, a broadcast and a lost message get no warning" {
  expect found_in(["1 send=q, 2 recv=r", "3 recv=q, 4 send=r"]).is_empty()
  expect found_in(["1 send=all send=lost", "1 recv=all", "1 recv=all"]).is_empty()
}

test "a receipt with no send and a repeated send are each found at their line" {
  expect found_in(["1 send=m", "2 recv=x"]) == [:never_sent("x".bytes, 1)]
  expect found_in(["1 send=m, 2 send=m", "3 recv=m"]) == [:sent_again("m".bytes, 0, 1)]
}
