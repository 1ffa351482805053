// The command's main jobs: the timeline, --line, contradictions and refusals.
import server/scenarios { CommandResult }
import ./commands { legend, refused, run_files, run_logs }
import ./warned

const web = """
  2027-01-06T10:00:00.100Z send=q GET /cart
  2027-01-06T10:00:00.400Z recv=r 200 OK
  """

// This machine's clock is slow.
const db = """
  2027-01-06T09:59:59.000Z recv=q SELECT
  2027-01-06T09:59:59.050Z send=r 3 rows
  2027-01-06T10:00:00.200Z vacuum
  """

test "the timeline puts each receipt after its send" with scenarios {
  expected = """
      2027-01-06T10:00:00.100Z          web:1  send=q GET /cart
    | 2027-01-06T10:00:00.100Z +1.100s  db:1   recv=q SELECT
    | 2027-01-06T10:00:00.100Z +1.050s  db:2   send=r 3 rows
    | 2027-01-06T10:00:00.200Z          db:3   vacuum
    ~ 2027-01-06T10:00:00.400Z          web:2  recv=r 200 OK

    # 5 lines from 2 logs. 2 nudged forward.
    # | must follow the row above.  ~ has no chain to the row above, and may have come first.

    """

  expect run_files([("web", web), ("db", db)]) == CommandResult { stdout: expected }
}

test "--line marks how each line is related to the chosen one" with scenarios {
  expected = """
    before        2027-01-06T10:00:00.100Z          web:1  send=q GET /cart
    before      | 2027-01-06T10:00:00.100Z +1.100s  db:1   recv=q SELECT
    before      | 2027-01-06T10:00:00.100Z +1.050s  db:2   send=r 3 rows
    independent | 2027-01-06T10:00:00.200Z          db:3   vacuum
    chosen      ~ 2027-01-06T10:00:00.400Z          web:2  recv=r 200 OK

    # 5 lines from 2 logs. 2 nudged forward.
    # | must follow the row above.  ~ has no chain to the row above, and may have come first.
    # before: 3 lines could have influenced web:2.
    # after: 0 lines could have been influenced by it.
    # independent: 1 line had no chain to or from it.

    """

  expect run_files([("web", web), ("db", db)], "--line web:2") == CommandResult { stdout: expected }
  expect run_files([("web", web), ("db", db)], "-l web:3")
    == refused("--line web:3: that line is blank, or isn't in the log")
}

test "a retry isn't called independent of a receipt that may have answered it" with scenarios {
  payer = """
    2027-01-06T10:00:00Z send=pay attempt 1
    2027-01-06T10:00:01Z timed out, switched account
    2027-01-06T10:00:02Z send=pay attempt 2
    2027-01-06T10:00:04Z idle
    """

  expected = """
    before        2027-01-06T10:00:00Z  a:1  send=pay attempt 1
    uncertain   | 2027-01-06T10:00:01Z  a:2  timed out, switched account
    uncertain   | 2027-01-06T10:00:02Z  a:3  send=pay attempt 2
    chosen      ~ 2027-01-06T10:00:03Z  b:1  recv=pay charged
    independent ~ 2027-01-06T10:00:04Z  a:4  idle

    # 5 lines from 2 logs. 0 nudged forward.
    # | must follow the row above.  ~ has no chain to the row above, and may have come first.
    # before: 1 line could have influenced b:1.
    # after: 0 lines could have been influenced by it.
    # uncertain: 2 lines may have had a chain to or from it, by a message that was sent again.
    # independent: 1 line had no chain to or from it.

    """

  files: List<(Str, [u8])> = [("a", payer), ("b", "2027-01-06T10:00:03Z recv=pay charged")]
  expect run_files(files, "--line b:1").stdout == expected
  expect run_files(files, "--line a:2").stdout.contains("uncertain   ~ 2027-01-06T10:00:03Z  b:1")
}

test "a receipt is uncertain if the chosen line is a retry that it may have answered"
    with scenarios {
  a = """
    2027-01-06T10:00:00Z send=pay try 1
    2027-01-06T10:00:02Z send=pay try 2
    2027-01-06T10:00:04Z idle

    """

  b = "2027-01-06T10:00:01Z awake\n2027-01-06T10:00:03Z recv=pay charged\n"
  stdout = """
    before        2027-01-06T10:00:00Z  a.log:1  send=pay try 1
    independent ~ 2027-01-06T10:00:01Z  b.log:1  awake
    chosen      ~ 2027-01-06T10:00:02Z  a.log:2  send=pay try 2
    uncertain   ~ 2027-01-06T10:00:03Z  b.log:2  recv=pay charged
    after       ~ 2027-01-06T10:00:04Z  a.log:3  idle

    # 5 lines from 2 logs. 0 nudged forward.
    {legend}
    # before: 1 line could have influenced a.log:2.
    # after: 1 line could have been influenced by it.
    # uncertain: 1 line may have had a chain to or from it, by a message that was sent again.
    # independent: 1 line had no chain to or from it.

    """

  stderr = warned.sent_again("a.log:2", "pay", first: "a.log:1")
  expect run_logs(a, b, "--line a.log:2") == CommandResult { stdout, stderr }
}

test "an offset counts even if a space sets it apart from the time" with scenarios {
  expected = """
      2027-01-06T10:00:00Z  a:1  CEST send=m
    | 2027-01-06T10:00:01Z  b:1  recv=m
    """

  a = "2027-01-06 12:00:00 +0200 CEST send=m"
  b = "2027-01-06 05:00:01 -05:00 recv=m"
  expect run_files([("a", a), ("b", b)]).stdout.cut_text("\n\n").0 == expected
}

test "--send and --recv choose other words for messages" with scenarios {
  a = "2027-01-06T10:00:05Z tx:7\n"
  b = "2027-01-06T10:00:00Z rx:7 recv=ignored"
  ran = run_files([("a", a), ("b", b)], "--send tx: --recv rx:")
  expect ran.stdout.contains("| 2027-01-06T10:00:05Z +5s  b:1") and ran.stderr == ""

  // Each of these would match no word, or make one word both a send and a receipt.
  options = each("--send=", "--recv 'got '", "--send id --recv id=", "--send id= --recv id")
  expect run_files([("a", a)], options).exit_code == 2
}

test "a contradiction is reported as a loop, with no timeline" with scenarios {
  expected = """
    cause: the logs contradict each other, since this line would have to come before itself:
      a:1  recv=y
          is earlier in the same log than
      a:2  send=x
          sends x to
      b:1  recv=x send=y
          sends y to
      a:1  (the line that this loop began with)

    """

  a = "2027-01-06T10:00:00Z recv=y\n2027-01-06T10:00:01Z send=x\n"
  b = "2027-01-06T10:00:02Z recv=x send=y\n"
  expect run_files([("a", a), ("b", b)]) == CommandResult { exit_code: 1, stderr: expected }
}

test "a loop's reason names each message once, and leaves out one that was only sent again"
    with scenarios {
  a = "2027-01-06T10:00:00Z send=old\nrecv=y send=x send=old send=z send=x"
  b = "2027-01-06T10:00:02Z recv=z recv=old recv=x send=y"
  ran = run_files([("a", a), ("b", b)])
  expect ran.exit_code == 1 and ran.stderr.contains("\n      sends x and z to\n  b:1")
}

test "an empty log makes an empty timeline" with scenarios {
  expect run_files([("a", "")]).stdout.starts_with("\n# 0 lines from 1 log.")
}

test "a log that's given under two names is refused" with scenarios {
  expect run_files([("a", "2027-01-06T10:00:00Z up")], "./a --line a:1")
    == refused("./a is the same file as a")
}

test "input that can't be used is refused" with scenarios {
  expect run_files([]).exit_code == 2
  expect run_files([("web", web)], "missing") == refused("missing: no such file or folder")
  expect run_files([("web", web)], "web") == refused("web is given twice")
  expect run_files([("web", web), ("db", db)], "web") == refused("web is given twice")
  expect run_files([("web", web), ("copy", web)])
    == refused("web:1 and copy:1 both send q, but only one machine may send each identifier")

  expect run_files([("notes", "\nhello")])
    == refused("notes:2: a log has to begin with a timestamp, such as 2027-01-06T10:00:00.250Z")
}
