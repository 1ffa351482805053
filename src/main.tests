// The command's main jobs: the timeline, --line, contradictions and refusals.
import shlex
import server/scenarios { CommandResult }
import ./commands { refused, rows, run_files }

const web = """
  2027-01-06T10:00:00.100Z send=q GET /cart
  2027-01-06T10:00:00.400Z recv=r 200 OK
  """

// This machine's clock is slow.
const db = """
  2027-01-06T09:59:59.000Z recv=q SELECT
  2027-01-06T09:59:59.050Z send=r 3 rows
  2027-01-06T10:00:00.200Z vacuum
  """

test "the timeline puts each receipt after its send" with scenarios {
  expected = """
      2027-01-06T10:00:00.100Z          web:1  send=q GET /cart
    | 2027-01-06T10:00:00.100Z +1.100s  db:1   recv=q SELECT
    | 2027-01-06T10:00:00.100Z +1.050s  db:2   send=r 3 rows
    | 2027-01-06T10:00:00.200Z          db:3   vacuum
    ~ 2027-01-06T10:00:00.400Z          web:2  recv=r 200 OK

    # 5 lines from 2 logs. 2 nudged forward.
    # | must follow the row above.  ~ has no chain to the row above, and may have come first.

    """

  expect run_files([("web", web), ("db", db)]) == CommandResult { stdout: expected }
}

test "--line marks how each line is related to the chosen one" with scenarios {
  expected = """
    before        2027-01-06T10:00:00.100Z          web:1  send=q GET /cart
    before      | 2027-01-06T10:00:00.100Z +1.100s  db:1   recv=q SELECT
    before      | 2027-01-06T10:00:00.100Z +1.050s  db:2   send=r 3 rows
    independent | 2027-01-06T10:00:00.200Z          db:3   vacuum
    chosen      ~ 2027-01-06T10:00:00.400Z          web:2  recv=r 200 OK

    # 5 lines from 2 logs. 2 nudged forward.
    # | must follow the row above.  ~ has no chain to the row above, and may have come first.
    # before: 3 lines could have influenced web:2.
    # after: 0 lines could have been influenced by it.
    # independent: 1 line had no chain to or from it.

    """

  expect run_files([("web", web), ("db", db)], "--line web:2") == CommandResult { stdout: expected }
  expect run_files([("web", web), ("db", db)], "-l web:3")
    == refused("--line web:3: that line is blank, or isn't in the log")
}

test "a retry isn't called independent of a receipt that may have answered it" with scenarios {
  payer = """
    2027-01-06T10:00:00Z send=pay attempt 1
    2027-01-06T10:00:01Z timed out, switched account
    2027-01-06T10:00:02Z send=pay attempt 2
    2027-01-06T10:00:04Z idle
    """

  expected = """
    before        2027-01-06T10:00:00Z  a:1  send=pay attempt 1
    uncertain   | 2027-01-06T10:00:01Z  a:2  timed out, switched account
    uncertain   | 2027-01-06T10:00:02Z  a:3  send=pay attempt 2
    chosen      ~ 2027-01-06T10:00:03Z  b:1  recv=pay charged
    independent ~ 2027-01-06T10:00:04Z  a:4  idle

    # 5 lines from 2 logs. 0 nudged forward.
    # | must follow the row above.  ~ has no chain to the row above, and may have come first.
    # before: 1 line could have influenced b:1.
    # after: 0 lines could have been influenced by it.
    # uncertain: 2 lines may have had a chain to or from it, by a message that was sent again.
    # independent: 1 line had no chain to or from it.

    """

  files: List<(Str, [u8])> = [("a", payer), ("b", "2027-01-06T10:00:03Z recv=pay charged")]
  expect run_files(files, "--line b:1").stdout == expected
  expect run_files(files, "--line a:2").stdout.contains("uncertain   ~ 2027-01-06T10:00:03Z  b:1")
}

test "an offset counts even if a space sets it apart from the time" with scenarios {
  expected = """
      2027-01-06T10:00:00Z  a:1  CEST send=m
    | 2027-01-06T10:00:01Z  b:1  recv=m
    """

  a = "2027-01-06 12:00:00 +0200 CEST send=m"
  b = "2027-01-06 05:00:01 -05:00 recv=m"
  expect run_files([("a", a), ("b", b)]).stdout.cut_text("\n\n").0 == expected
}

test "--send and --recv choose other words for messages" with scenarios {
  a = "2027-01-06T10:00:05Z tx:7\n"
  b = "2027-01-06T10:00:00Z rx:7 recv=ignored"
  ran = run_files([("a", a), ("b", b)], "--send tx: --recv rx:")
  expect ran.stdout.contains("| 2027-01-06T10:00:05Z +5s  b:1") and ran.stderr == ""

  // Each of these would match no word, or make one word both a send and a receipt.
  options = each("--send=", "--recv 'got '", "--send id --recv id=", "--send id= --recv id")
  expect run_files([("a", a)], options).exit_code == 2
}

test "a contradiction is reported as a loop, with no timeline" with scenarios {
  expected = """
    cause: the logs contradict each other, since this line would have to come before itself:
      a:1  recv=y
          is earlier in the same log than
      a:2  send=x
          sends x to
      b:1  recv=x send=y
          sends y to
      a:1  (the line that this loop began with)

    """

  a = "2027-01-06T10:00:00Z recv=y\n2027-01-06T10:00:01Z send=x\n"
  b = "2027-01-06T10:00:02Z recv=x send=y\n"
  expect run_files([("a", a), ("b", b)]) == CommandResult { exit_code: 1, stderr: expected }
}

test "a loop's reason names each message once, and leaves out one that was only sent again"
    with scenarios {
  a = "2027-01-06T10:00:00Z send=old\nrecv=y send=x send=old send=z send=x"
  b = "2027-01-06T10:00:02Z recv=z recv=old recv=x send=y"
  ran = run_files([("a", a), ("b", b)])
  expect ran.exit_code == 1 and ran.stderr.contains("\n      sends x and z to\n  b:1")
}

test "doubts are warnings, and the timeline is still printed" with scenarios {
  expected = """
    cause: warning: a:1 receives x, which no log sends
    cause: warning: a:2 sends m again, so its receipts are only known to follow a:1

    """

  ran = run_files([("a", "2027-01-06T10:00:00Z send=m recv=x\n2027-01-06T10:00:01Z send=m\n")])
  expect ran.exit_code == 0 and ran.stderr == expected and ran.stdout.contains("a:2  send=m")
}

test "a log that's given alone needn't name a message" with scenarios {
  ran = run_files([("a", "2027-01-06T10:00:00Z up")])
  expect ran.exit_code == 0 and ran.stderr == ""
}

test "a log can't redraw the terminal" with scenarios {
  log = concat(["2027-01-06T10:00:00Z a\tb\u{1b}[2J\r", [0xff]])
  expect run_files([("a", log)]).stdout.contains("a:1  a\tb\u{fffd}[2J\u{fffd}\u{fffd}\n")
}

test "nor can its name, or what a warning or a loop quotes from it" with scenarios {
  log = "2027-01-06T10:00:00Z recv=x\u{1b}\n"
  ran = run_files([("a\u{1b}", log)])
  expect ran.stdout.starts_with("  2027-01-06T10:00:00Z  a\u{fffd}:1  recv=x\u{fffd}\n")
  expect ran.stderr == "cause: warning: a\u{fffd}:1 receives x\u{fffd}, which no log sends\n"

  expect run_files([("a\u{1b}", log), ("c\u{1b}", "2027-01-06T10:00:00Z idle")]).stderr
    .contains("warning: c\u{fffd} names no message")

  expect run_files([("b", "2027-01-06T10:00:00Z recv=x\u{1b} send=x\u{1b}")]).stderr
    .contains("b:1  recv=x\u{fffd} send=x\u{fffd}\n      sends x\u{fffd} to\n")
}

test "nor can a name that a refusal quotes" with scenarios {
  hiding = "a\u{1b}[8m"
  (name, log, arguments) = each(
    (hiding, "no time", ""),
    (hiding, "no time", "'{hiding}'"),
    ("web", web, "--line '{hiding}:1'"),
  )

  ran = run_files([(name, log)], arguments)
  expect ran.exit_code == 2 and ran.stderr.contains("a\u{fffd}[8m")
}

test "columns line up, whatever the widths of the nudges and the names" with scenarios {
  expected = """
      2027-01-06T10:02:00Z        東京:1  send=m
    | 2027-01-06T10:02:00Z +120s  db:1    recv=m
    | 2027-01-06T10:02:00Z   +1s  db:2
    """

  fast = "2027-01-06T10:02:00Z send=m"
  slow = "2027-01-06T10:00:00Z recv=m\n2027-01-06T10:01:59Z"
  expect run_files([("東京", fast), ("db", slow)]).stdout.cut_text("\n\n").0 == expected
}

test "an empty log makes an empty timeline" with scenarios {
  expect run_files([("a", "")]).stdout.starts_with("\n# 0 lines from 1 log.")
}

test "a log that's given under two names is refused" with scenarios {
  expect run_files([("a", "2027-01-06T10:00:00Z up")], "./a --line a:1")
    == refused("./a is the same file as a")
}

test "input that can't be used is refused" with scenarios {
  expect run_files([]).exit_code == 2
  expect run_files([("web", web)], "missing") == refused("missing: no such file or folder")
  expect run_files([("web", web)], "web") == refused("web is given twice")
  expect run_files([("web", web), ("db", db)], "web") == refused("web is given twice")
  expect run_files([("web", web), ("copy", web)])
    == refused("web:1 and copy:1 both send q, but only one machine may send each identifier")

  expect run_files([("notes", "\nhello")])
    == refused("notes:2: a log has to begin with a timestamp, such as 2027-01-06T10:00:00.250Z")
}

test "--send, --recv and --line may each be given once" with scenarios {
  (options, name) = each(
    ("--send send= --send tx=", "--send"),
    ("--recv=recv= --recv recv=", "--recv"),
    ("--line web:1 -l web:1", "--line"),
    ("-l web:1 --line=db:1", "--line"),
    ("-l web:1 -lweb:2", "--line"),
  )

  expect run_files([("web", web), ("db", db)], options)
    == refused("{name} was given twice (see --help)")
}

// The options come from the help, so one that's added later is tried too.
test "an option is refused a second time unless the help says that it can be repeated"
    with scenarios {
  listed = run_files([], "--help").stdout
    .lines()
    .map(line => "{line.trim()}")
    .filter(line => line.starts_with("-") and not line.contains("--help"))

  expect not listed.is_empty()
  for line in listed {
    name = line.words().first_where(word => word.starts_with("--")) else panic("a long name")
    ran = run_files([("web", web)], "{name} web:1 {name} web:1")
    expect (ran == refused("{name} was given twice (see --help)"))
      != line.contains("can be repeated")
  }
}

// An argument with these very bytes.
fn quoted(bytes: [u8]) -> Text { shlex.join([system.decode_file_name(bytes)]) }

test "a prefix may have a byte that isn't UTF-8" with scenarios {
  prefix = concat(["re", [0xe7], "u="])
  expected = """
    chosen        2027-01-06T10:00:05Z      a:1  send=m
    after       | 2027-01-06T10:00:05Z +4s  b:1  re\u{fffd}u=m send=r
    """

  a = "2027-01-06T10:00:05Z send=m\n"
  b = concat(["2027-01-06T10:00:01Z ", prefix, "m send=r\n"])
  ran = run_files([("a", a), ("b", b)], "--recv {quoted(prefix)} --line a:1")
  expect rows(ran).join("\n") == expected and ran.stderr == ""
}

test "one prefix may not start with the other's bytes" with scenarios {
  expect run_files([("web", web)], "--send é= --recv {quoted([0xc3])}")
    == refused("neither of --send and --recv may start with the other (see --help)")
}

test "a pattern may have such a byte, and a refusal shows it as U+FFFD" with scenarios {
  option = "--time {quoted(concat(["f=%d/%m/%Y ", [0xe0], " %H:%M:%S"]))}"
  same = concat(["06/01/2027 ", [0xe0], " 10:00:00 ok\n"])
  expect rows(run_files([("f", same)], option)) == ["  2027-01-06T10:00:00Z  f:1  ok"]

  other = concat(["06/01/2027 ", each([0xe1], "\u{fffd}".bytes), " 10:00:00 ok\n"])
  expect run_files([("f", other)], option)
    == refused("f:1: a log has to begin with a timestamp that fits %d/%m/%Y \u{fffd} %H:%M:%S")
}

// Valid JSON is UTF-8, but an argument is escaped for this character as it is for a stray byte.
test "a JSON time's field is matched by its bytes" with scenarios {
  field = "t\u{10fee7}"
  log = "\{\"{field}\":\"2027-01-06T10:00:00Z\"}\n"
  expect run_files([("j", log)], "--json j={quoted(field)}").exit_code == 0
  expect run_files([("j", log)], "--json j={quoted(['t', 0xe7])}") == refused(
    "j:1: a log has to begin with a timestamp, such as 2027-01-06T10:00:00.250Z, "
      + "in the JSON field t\u{fffd}"
  )
}

// What text in some encoding may hold. An argument escapes the third as well as a stray byte.
type Glyph = accented | replacement | private_use | stray(u8)
type Glyphs = List<Glyph> where it.size <= 4

fn Glyph.bytes(self) -> List<u8> {
  match self {
    :accented => concat(["é"])
    :replacement => concat(["\u{fffd}"])
    :private_use => concat(["\u{10fee7}"])
    :stray(byte) => [byte | 0x80]
  }
}

test "an option finds the bytes that it was given, and no others" (given: Glyphs, other: Glyphs)
    with scenarios {
  (own, others) = (given.flat_map(glyph => glyph.bytes()), other.flat_map(glyph => glyph.bytes()))
  logged = each(own, others)
  is_same = logged == own
  argument = quoted(concat([own, "="]))
  log = concat(["2027-01-06T10:00:03Z ", logged, "=m\n"])
  sending =
    run_files([("own", log), ("early", "2027-01-06T10:00:01Z recv=m\n")], "--send {argument}")
  expect sending.stdout.contains("+2s  early:1") == is_same

  receiving =
    run_files([("own", log), ("late", "2027-01-06T10:00:05Z send=m\n")], "--recv {argument}")
  expect receiving.stdout.contains("+2s  own:1") == is_same

  text = quoted(concat(["<", own, ">"]))
  timed = concat(["<", logged, ">1\n"])
  expect (run_files([("timed", timed)], "--time timed={text}%s").exit_code == 0) == is_same

  matching = run_files([("timed", timed)], "--time 'timed=*%s' --match {text}")
  expect matching.stdout.contains("timed:1") == is_same
}
