// Which words name a message, as the whole command shows it.
import server/scenarios { CommandResult }
import ./commands { legend, run_logs }
import ./warned

test "quoted identifiers are compared whole, and without their quotes" with scenarios {
  a = """
    2027-01-06T10:00:01Z queued send="job 1"
    2027-01-06T10:00:03Z queued send='job 2'
    2027-01-06T10:00:06Z ping send="m"

    """

  b = """
    2027-01-06T10:00:02Z took recv="job 2"
    2027-01-06T10:00:04Z pong recv=m

    """

  expected = """
      2027-01-06T10:00:01Z      a.log:1  queued send="job 1"
    | 2027-01-06T10:00:03Z      a.log:2  queued send='job 2'
    | 2027-01-06T10:00:03Z +1s  b.log:1  took recv="job 2"
    ~ 2027-01-06T10:00:06Z      a.log:3  ping send="m"
    | 2027-01-06T10:00:06Z +2s  b.log:2  pong recv=m

    # 5 lines from 2 logs. 2 nudged forward.
    {legend}

    """

  expect run_logs(a, b) == CommandResult { stdout: expected }
}

test "identifiers that differ after a space aren't linked" with scenarios {
  a = "2027-01-06T10:00:05Z queued send=\"job 1\"\n"
  b = "2027-01-06T10:00:02Z took recv=\"job 2\"\n"
  expected = """
    chosen        2027-01-06T10:00:02Z  b.log:1  took recv="job 2"
    independent ~ 2027-01-06T10:00:05Z  a.log:1  queued send="job 1"

    # 2 lines from 2 logs. 0 nudged forward.
    {legend}
    # before: 0 lines could have influenced b.log:1.
    # after: 0 lines could have been influenced by it.
    # independent: 1 line had no chain to or from it.

    """

  stderr = warned.never_sent("b.log:1", "job 2")
  expect run_logs(a, b, "--line b.log:1") == CommandResult { stdout: expected, stderr }
}

test "placeholders name no message" with scenarios {
  a = "2027-01-06T10:00:02Z GET /health send=- recv=-\n"
  b = "2027-01-06T10:00:01Z idle send=\"\" recv=\"-\"\n"
  expected = """
      2027-01-06T10:00:01Z  b.log:1  idle send="" recv="-"
    ~ 2027-01-06T10:00:02Z  a.log:1  GET /health send=- recv=-

    # 2 lines from 2 logs. 0 nudged forward.
    {legend}

    """

  stderr = warned.silent_log("a.log") + warned.silent_log("b.log")
  expect run_logs(a, b) == CommandResult { stdout: expected, stderr }
}

test "an identifier with no closing quote is ignored, with a warning" with scenarios {
  a = "2027-01-06T10:00:01Z send=m\n2027-01-06T10:00:04Z send=\"job 1\n"
  b = "2027-01-06T10:00:02Z recv=m\n2027-01-06T10:00:03Z recv=\"job 1\n"
  expected = """
      2027-01-06T10:00:01Z  a.log:1  send=m
    | 2027-01-06T10:00:02Z  b.log:1  recv=m
    | 2027-01-06T10:00:03Z  b.log:2  recv="job 1
    ~ 2027-01-06T10:00:04Z  a.log:2  send="job 1

    # 4 lines from 2 logs. 0 nudged forward.
    {legend}

    """

  stderr = warned.unclosed_quote("a.log:2") + warned.unclosed_quote("b.log:2")
  expect run_logs(a, b) == CommandResult { stdout: expected, stderr }
}

test "brackets and end marks don't hide a message" with scenarios {
  (sent, received) = each(("call (send=m)", "got (recv=m)"), ("send=m, ok", "recv=m"))
  ran = run_logs(
    "2027-01-06T10:00:03Z {sent}\n",
    "2027-01-06T10:00:01Z {received}\n",
    "--line b.log:1",
  )

  expect ran.stdout.starts_with("before        2027-01-06T10:00:03Z      a.log:1  {sent}\n")
  expect ran.exit_code == 0 and ran.stderr == ""
}

test "brackets and end marks don't hide the prefixes of --send and --recv" with scenarios {
  a = """
    2027-01-06T10:00:03Z call (tx:m)
    2027-01-06T10:00:04Z answered [rx:r].

    """

  b = """
    2027-01-06T10:00:01Z got rx:m, working
    2027-01-06T10:00:05Z msg="done tx:r"

    """

  expected = """
      2027-01-06T10:00:03Z      a.log:1  call (tx:m)
    | 2027-01-06T10:00:03Z +2s  b.log:1  got rx:m, working
    | 2027-01-06T10:00:05Z      b.log:2  msg="done tx:r"
    | 2027-01-06T10:00:05Z +1s  a.log:2  answered [rx:r].

    # 4 lines from 2 logs. 2 nudged forward.
    {legend}

    """

  expect run_logs(a, b, "--send tx: --recv rx:") == CommandResult { stdout: expected }
}

test "a message may open a quoted value" with scenarios {
  a = "2027-01-06T10:00:05Z level=info msg=\"send=m to b\"\n"
  b = "2027-01-06T10:00:01Z level=info msg=\"recv=m ok\"\n"
  expected = """
    chosen        2027-01-06T10:00:05Z      a.log:1  level=info msg="send=m to b"
    after       | 2027-01-06T10:00:05Z +4s  b.log:1  level=info msg="recv=m ok"

    # 2 lines from 2 logs. 1 nudged forward.
    {legend}
    # before: 0 lines could have influenced a.log:1.
    # after: 1 line could have been influenced by it.
    # independent: 0 lines had no chain to or from it.

    """

  expect run_logs(a, b, "--line a.log:1") == CommandResult { stdout: expected }
}

test "a message may open a call, but only a word's first prefix is read" with scenarios {
  a = """
    2027-01-06T10:00:05Z call(tx:m)
    2027-01-06T10:00:08Z Job\{tx:"job 1"} tx:f(rx:r)

    """

  b = """
    2027-01-06T10:00:01Z prx:m x,rx:m
    2027-01-06T10:00:02Z got[rx:m]
    2027-01-06T10:00:06Z take(rx:'job 1')
    2027-01-06T10:00:09Z tx:r

    """

  expected = """
      2027-01-06T10:00:01Z      b.log:1  prx:m x,rx:m
    ~ 2027-01-06T10:00:05Z      a.log:1  call(tx:m)
    | 2027-01-06T10:00:05Z +3s  b.log:2  got[rx:m]
    ~ 2027-01-06T10:00:08Z      a.log:2  Job\{tx:"job 1"} tx:f(rx:r)
    | 2027-01-06T10:00:08Z +2s  b.log:3  take(rx:'job 1')
    | 2027-01-06T10:00:09Z      b.log:4  tx:r

    # 6 lines from 2 logs. 2 nudged forward.
    {legend}

    """

  expect run_logs(a, b, "--send tx: --recv rx:") == CommandResult { stdout: expected }
}

test "a message that opens a call gets the same warnings as any other" with scenarios {
  ran = run_logs("2027-01-06T10:00:01Z call(send='job 1)\ncall(send=m", "")
  expect ran.stderr == warned.cut_short("a.log:2", "m") + warned.unclosed_quote("a.log:1")
}

test "an empty list names no message" with scenarios {
  a = """
    2027-01-06T10:00:05Z poll send=[] recv=[]
    2027-01-06T10:00:06Z send="[]" send=\{}, send=m

    """

  b = """
    2027-01-06T10:00:01Z poll recv=[] recv="[]" recv=\{}
    2027-01-06T10:00:02Z send=[] recv=m

    """

  expected = """
      2027-01-06T10:00:01Z      b.log:1  poll recv=[] recv="[]" recv=\{}
    ~ 2027-01-06T10:00:05Z      a.log:1  poll send=[] recv=[]
    | 2027-01-06T10:00:06Z      a.log:2  send="[]" send=\{}, send=m
    | 2027-01-06T10:00:06Z +4s  b.log:2  send=[] recv=m

    # 4 lines from 2 logs. 1 nudged forward.
    {legend}

    """

  expect run_logs(a, b) == CommandResult { stdout: expected }
}

test "an empty list isn't taken for an identifier that was cut short" with scenarios {
  expect run_logs("2027-01-06T10:00:05Z send=m send={each("[]", "[")}", "").stderr == ""
}
