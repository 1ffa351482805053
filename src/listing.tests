// Which lines --match lists, as the whole command shows it.
import system
import server/scenarios { CommandResult }
import ./commands { legend, refused, rows, run_files, run_logs }
import ./warned

test "--match lists only the lines that contain its text" with scenarios {
  a = """
    2027-01-06T10:00:01Z order 7 placed send=q
    2027-01-06T10:00:02Z health check
    2027-01-06T10:00:06Z order 7 confirmed recv=r
    2027-01-06T10:00:07Z order 8 placed

    """

  b = """
    2027-01-06T10:00:00Z charged order 7 recv=q send=r

    """

  expected = """
      2027-01-06T10:00:01Z      a.log:1  order 7 placed send=q
    | 2027-01-06T10:00:01Z +1s  b.log:1  charged order 7 recv=q send=r
    | 2027-01-06T10:00:06Z      a.log:3  order 7 confirmed recv=r

    # 5 lines from 2 logs. 1 nudged forward.
    {legend}
    # Showing 3 of 5 lines.

    """

  expect run_logs(a, b, "--match 'order 7'") == CommandResult { stdout: expected }
}

test "--match finds any of its texts, but not in another case, a time or a log's name"
    with scenarios {
  a = """
    2027-01-06T10:00:01Z disk full on v1.2
    2027-01-06T10:00:04Z Disk checked
    2027-01-06T10:00:05Z running v1x2

    """

  b = """
    2027-01-06T10:00:02Z ramdisk mounted
    2027-01-06T10:00:03Z running v1.2
    2027-01-06T10:00:06Z idle

    """

  expected = """
      2027-01-06T10:00:01Z  a.log:1  disk full on v1.2
    ~ 2027-01-06T10:00:02Z  b.log:1  ramdisk mounted
    | 2027-01-06T10:00:03Z  b.log:2  running v1.2

    # 6 lines from 2 logs. 0 nudged forward.
    {legend}
    # Showing 3 of 6 lines.

    """

  expect run_logs(a, b, "--match disk --match v1.2 --match b.log --match 10:00")
    == CommandResult { stdout: expected, stderr: run_logs(a, b).stderr }
}

test "--match always lists the chosen line, and the notes count every line" with scenarios {
  a = """
    2027-01-06T10:00:01Z job queued send=q
    2027-01-06T10:00:03Z job polled
    2027-01-06T10:00:06Z idle

    """

  b = """
    2027-01-06T10:00:02Z woke recv=q
    2027-01-06T10:00:04Z job done
    2027-01-06T10:00:05Z asleep

    """

  expected = """
    before        2027-01-06T10:00:01Z  a.log:1  job queued send=q
    chosen      | 2027-01-06T10:00:02Z  b.log:1  woke recv=q
    independent ~ 2027-01-06T10:00:03Z  a.log:2  job polled
    after       ~ 2027-01-06T10:00:04Z  b.log:2  job done

    # 6 lines from 2 logs. 0 nudged forward.
    {legend}
    # before: 1 line could have influenced b.log:1.
    # after: 2 lines could have been influenced by it.
    # independent: 2 lines had no chain to or from it.
    # Showing 4 of 6 lines.

    """

  expect run_logs(a, b, "--line b.log:1 --match job") == CommandResult { stdout: expected }
}

test "lines that --match hides still set the widths, the decimals and the marks" with scenarios {
  a = """
    2027-01-06T10:00:01Z cart opened
    2027-01-06T10:00:02Z cart priced recv=m

    """

  queue = """
    2027-01-06T10:00:15.250Z prices out send=m
    2027-01-06T10:00:03Z clock stepped back

    """

  expected = """
      2027-01-06T10:00:01.000Z           a.log:1      cart opened
    | 2027-01-06T10:00:15.250Z +13.250s  a.log:2      cart priced recv=m

    # 4 lines from 2 logs. 2 nudged forward.
    {legend}
    # Showing 2 of 4 lines.

    """

  expect run_files([("a.log", a), ("queue.log", queue)], "--match cart")
    == CommandResult { stdout: expected }
}

test "--match finds JSON as it was logged" with scenarios {
  a = """
    \{"time":"2027-01-06T10:00:01Z","user":"ann"}
    \{"time":"2027-01-06T10:00:02Z","ann":true}
    \{"time":"2027-01-06T10:00:03Z","user":"\\u0061nn"}

    """

  expected = """
      2027-01-06T10:00:01Z  a.log:1  \{"time":"2027-01-06T10:00:01Z","user":"ann"}
    | 2027-01-06T10:00:02Z  a.log:2  \{"time":"2027-01-06T10:00:02Z","ann":true}

    # 3 lines from 1 log. 0 nudged forward.
    {legend}
    # Showing 2 of 3 lines.

    """

  expect run_files([("a.log", a)], `--json a.log=time --match '"ann"'`)
    == CommandResult { stdout: expected }
}

test "if --match finds nothing, the notes and the warnings are still printed" with scenarios {
  ran = run_files([("a.log", "2027-01-06T10:00:01Z got recv=ghost\n")], "--match timeout")
  expect ran == CommandResult {
    stdout: "\n# 1 line from 1 log. 0 nudged forward.\n{legend}\n# Showing 0 of 1 line.\n",
    stderr: warned.never_sent("a.log:1", "ghost"),
  }
}

test "a loop is reported even if --match finds none of its lines" with scenarios {
  a = "2027-01-06T10:00:00Z boot\n2027-01-06T10:00:01Z recv=r\n2027-01-06T10:00:02Z send=q\n"
  b = "2027-01-06T10:00:03Z recv=q\n2027-01-06T10:00:04Z send=r\n"
  ran = run_logs(a, b, "--match boot")
  expect ran.exit_code == 1 and ran.stdout == "" and ran.stderr.contains("contradict")
  expect ran == run_logs(a, b)
}

test "an empty text for --match is refused" with scenarios {
  options = each("--match boot --match ''", "--match=")
  expect run_files([("a.log", "2027-01-06T10:00:00Z boot\n")], options)
    == refused("--match needs a text that isn't empty (see --help)")
}

test "--match says how many lines it shows, even if that's all of them" with scenarios {
  expect run_logs("2027-01-06T10:00:00Z up\n".repeat(1200), "", "--match up --match u").stdout
    .ends_with("\n# Showing 1,200 of 1,200 lines.\n")

  expect run_logs("", "", "--match up").stdout.ends_with("\n# Showing 0 of 0 lines.\n")
}

test "a text for --match may look like an option" with scenarios {
  a = "2027-01-06T10:00:00Z ran sync --help\n2027-01-06T10:00:01Z ran sync"
  expect rows(run_logs(a, "", each("--match --help", "--match=--help", "--match -h")))
    == ["  2027-01-06T10:00:00Z  a.log:1  ran sync --help"]
}

test "--match finds a byte that can't be shown as it was logged" with scenarios {
  log = concat(["2027-01-06T10:00:00Z caf", [0xe9], "\nred \u{1b}[31m\nlost \u{fffd}\n"])
  (text, row) = each(
    (system.decode_file_name([0xe9]), "a:1  caf\u{fffd}"),
    ("\u{1b}", "a:2  red \u{fffd}[31m"),
    ("\u{fffd}", "a:3  lost \u{fffd}"),
  )

  expect rows(run_files([("a", log)], "--match {text}")) == ["  2027-01-06T10:00:00Z  {row}"]
}

test "--match doesn't see whitespace at the end of a line" with scenarios {
  a = "2027-01-06T10:00:00Z order 7 \r\n2027-01-06T10:00:01Z order 7 paid\r\n"
  expect rows(run_logs(a, "", "--match 'order 7 '"))
    == ["  2027-01-06T10:00:01Z  a.log:2  order 7 paid"]
}
