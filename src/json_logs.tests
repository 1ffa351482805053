// Logs of JSON lines, as the whole command shows them.
import server/scenarios { CommandResult }
import ./commands { legend, refused, rows, run_files, run_logs }
import ./warned

fn with_newlines(lines: [Str]) -> Text { lines.join("\n") + "\n" }

test "JSON strings and numbers name messages, and --line marks JSON lines" with scenarios {
  a = [
    `{"level":"info","time":"2027-01-06T10:00:01Z","send":["job\u00201",9007199254740993],"recv":null}`,
    `{"time":"2027-01-06T10:00:04Z","send":9007199254740992,"recv":"-"}`,
  ]

  b = `{"ts":1799229600.123456789,"msg":"took recv=\"job 1\"","ctx":{"send":"r"}}`
  c = "t=1799229602500 recv=9007199254740993\nt=1799229603000 recv=r\n"
  options = "--json a.log=time --json b.log=ts --time b.log=%s --zone b.log=+01:00 "
    + "--time host=c.log=t=%Q --line b.log:1"

  expected = """
    before        2027-01-06T10:00:01.000000000Z                a.log:1       {a[0]}
    chosen      | 2027-01-06T10:00:01.000000000Z +0.876543211s  b.log:1       {b}
    independent ~ 2027-01-06T10:00:02.500000000Z                host=c.log:1  recv=9007199254740993
    after       | 2027-01-06T10:00:03.000000000Z                host=c.log:2  recv=r
    independent ~ 2027-01-06T10:00:04.000000000Z                a.log:2       {a[1]}

    # 5 lines from 3 logs. 1 nudged forward.
    {legend}
    # before: 1 line could have influenced b.log:1.
    # after: 1 line could have been influenced by it.
    # independent: 2 lines had no chain to or from it.

    """

  expect run_files(
    [("a.log", with_newlines(a)), ("b.log", with_newlines([b])), ("host=c.log", c)],
    options,
  ) == CommandResult { stdout: expected }
}

test "the first top-level field gives the time, and the prefixes name the fields" with scenarios {
  a = [
    `{"at":"2027-01-06 04:30:02","tx":"m","tx":"v1.","at":"later"}`,
    `{"ctx":{"at":"2027-01-06 09:00:00"},"send":"z","msg":"call (tx:n)"}`,
  ]

  b = "2027-01-06T10:00:00Z tx:z tx:v1\n2027-01-06T10:00:03Z rx:n rx:m rx:\"v1.\"\n"
  expected = """
      2027-01-06T10:00:00Z  b.log:1  tx:z tx:v1
    ~ 2027-01-06T10:00:02Z  a.log:1  {a[0]}
    | 2027-01-06T10:00:02Z  a.log:2  {a[1]}
    | 2027-01-06T10:00:03Z  b.log:2  rx:n rx:m rx:"v1."

    # 4 lines from 2 logs. 0 nudged forward.
    {legend}

    """

  expect run_logs(with_newlines(a), b, "--json a.log=at --zone a.log=-05:30 --send tx: --recv rx:")
    == CommandResult { stdout: expected }
}

test "a JSON log reads other lines as text, with a warning if they start like objects"
    with scenarios {
  a = [
    `{"time":"2027-01-06T10:00:01Z","msg":"start"}`,
    "panic: out of memory",
    `{"time":"2027-01-06T10:00:09Z","msg":"got recv=m and`,
  ]

  expected = """
      2027-01-06T10:00:01Z      a.log:1  {a[0]}
    | 2027-01-06T10:00:01Z      a.log:2  panic: out of memory
    ~ 2027-01-06T10:00:03Z      b.log:1  send=m
    | 2027-01-06T10:00:03Z +2s  a.log:3  {a[2]}

    # 4 lines from 2 logs. 1 nudged forward.
    {legend}

    """

  expect run_logs(with_newlines(a), "2027-01-06T10:00:03Z send=m\n", "--json a.log=time")
    == CommandResult { stdout: expected, stderr: warned.not_json("a.log:3") }
}

const by_seconds = "--json a.log=t --time a.log=%s"

test "in a JSON log, a line that isn't an object has no time, even if one would fit"
    with scenarios {
  line = each("9 up", "9", `[{"t":9}]`, `  {"t":9`, "2027-01-06T10:00:09Z up")
  ran = run_logs(with_newlines([`{"t":1}`, line, "send=m"]), "", by_seconds)
  expect rows(ran)[1] == "| 1970-01-01T00:00:01Z  a.log:2  {line}" and ran.stderr == ""
}

test "a JSON log's first line needs the time field" with scenarios {
  expect run_logs(each("1 up", `{"t":1`, `{"a":{"t":1}}`, `{}`), "", by_seconds)
    == refused("a.log:1: a log has to begin with a timestamp that fits %s, in the JSON field t")
}

test "a JSON object may follow stray bytes or an indent" with scenarios {
  front = each("\u{0}\u{0}", "\u{feff}", " \t")
  ran = run_logs(`{"t":1}` + "\r\n{front}" + `{"t":"2","send":"m"}` + " \r\n", "", by_seconds)
  expect rows(ran)[1].starts_with("| 1970-01-01T00:00:02Z") and ran.stderr == ""
}

test "the whole of a JSON time has to fit the pattern" with scenarios {
  time = each(
    "null",
    "true",
    "[1]",
    `{"t":1}`,
    "-1",
    "1e3",
    `""`,
    `"1 "`,
    `" 1"`,
    `"\u00001"`,
    "253402300800",
  )
  expect run_logs(with_newlines([`{"t":1}`, "\{\"t\":{time},\"t\":2}"]), "", by_seconds)
    == refused("a.log:2: the timestamp isn't a valid time that fits %s, in the JSON field t")
}

test "a pattern's * stands for the start of a JSON time, but not for its end" with scenarios {
  options = "--json a.log=t --time 'a.log=*%s'"
  expect rows(run_logs(`{"t":"at 7"}`, "", options))[0].starts_with("  1970-01-01T00:00:07Z")
  expect run_logs(`{"t":"at 7 or so"}`, "", options).exit_code == 2
}

test "with no pattern, the whole of a JSON time has to be in the usual form" with scenarios {
  first = `{"t":"2027-01-06T10:00:00Z"}`
  spaced =
    run_logs(with_newlines([first, `{"t":"2027-01-06 11:00:01 +0100"}`]), "", "--json a.log=t")
  expect rows(spaced)[1].starts_with("| 2027-01-06T10:00:01Z")

  time = each(
    "1799229600",
    `"2027-01-06"`,
    `"2027-02-30 10:00:00"`,
    `"2027-01-06 10:00:00 CET"`,
    `"2027-01-06 10:00:00 "`,
    `"2027-01-06T10:00:02Z "`,
    `"\ufeff2027-01-06 10:00:00"`,
  )
  expect run_logs(with_newlines([first, "\{\"t\":{time}}"]), "", "--json a.log=t") == refused(
    "a.log:2: the timestamp isn't a valid time, such as 2027-01-06T10:00:00.250Z, in the JSON field t"
  )
}

test "a loop may pass through logs in any formats" with scenarios {
  a = [`{"time":"2027-01-06T10:00:01Z","recv":"r"}`, `{"time":"2027-01-06T10:00:02Z","send":"q"}`]
  b = "1799229603|recv=q\n1799229604|send=r\n"
  expected = """
    cause: the logs contradict each other, since this line would have to come before itself:
      a.log:1  {a[0]}
          is earlier in the same log than
      a.log:2  {a[1]}
          sends q to
      b.log:1  recv=q
          is earlier in the same log than
      b.log:2  send=r
          sends r to
      a.log:1  (the line that this loop began with)

    """

  expect run_logs(with_newlines(a), b, "--json a.log=time --time 'b.log=%s|'")
    == CommandResult { exit_code: 1, stderr: expected }
}

test "a whole JSON object isn't cut short, but a broken one may be" with scenarios {
  expect run_logs(each(`{"t":1,"msg":"a send=m"}`, `{"t":1,"send":7}`), "", by_seconds).stderr == ""
  expect run_logs(`{"t":1}` + "\n" + `{"t":2,"msg":"a send=m`, "", by_seconds).stderr
    == warned.cut_short("a.log:2", "m") + warned.not_json("a.log:2")
}

test "a quote that a JSON string leaves open gets a warning" with scenarios {
  expect run_logs(`{"t":1,"a":"send=\"m","b":"\" send=n"}`, "", by_seconds).stderr
    == warned.unclosed_quote("a.log:1")
}

test "--json for one log doesn't make another's lines JSON" with scenarios {
  b = with_newlines(["1970-01-01T00:00:00Z up", `{"t":9,"recv":"m"}`, `{"t":`])
  expect run_logs(`{"t":1,"send":"m"}`, b, by_seconds).stderr == warned.silent_log("b.log")
}

test "--json needs a field for the time, and one each for sends and receipts" with scenarios {
  expect run_logs("", "", "--json a.log=") == refused("--json a.log=: expected a field's name")
  expect run_logs("", "", "--send id= --recv id:").exit_code == 0

  ran = run_logs("", "", "--send id= --recv id: --json a.log=t")
  expect ran.exit_code == 2 and ran.stderr.contains("--json needs --send and --recv to name")
}

test "a JSON string of brackets names no message, and a call in a string does" with scenarios {
  a = [`{"t":"2027-01-06T10:00:05Z","send":"[]","msg":"call(send=m)"}`]
  b = [
    `{"t":"2027-01-06T10:00:01Z","recv":"[]"}`,
    `{"t":"2027-01-06T10:00:02Z","log":"msg=\"recv=m ok\""}`,
  ]

  expected = """
      2027-01-06T10:00:01Z      b.log:1  {b[0]}
    ~ 2027-01-06T10:00:05Z      a.log:1  {a[0]}
    | 2027-01-06T10:00:05Z +3s  b.log:2  {b[1]}

    # 3 lines from 2 logs. 1 nudged forward.
    {legend}

    """

  expect run_logs(with_newlines(a), with_newlines(b), "--json a.log=t --json b.log=t")
    == CommandResult { stdout: expected }
}

test "a JSON log may mix objects, text, blank lines and stray bytes" with scenarios {
  a = [
    "\u{feff}" + `{"t":"2027-01-06T10:00:01Z"}`,
    "",
    "\u{0}" + `{"t":"2027-01-06 11:00:02 +0100","send":7}`,
    "2027-01-06T10:00:09Z stray",
    `{"msg":"got recv=r"}`,
  ]

  expected = """
      2027-01-06T10:00:01Z      a.log:1  \{"t":"2027-01-06T10:00:01Z"}
    | 2027-01-06T10:00:02Z      a.log:3  \u{fffd}\{"t":"2027-01-06 11:00:02 +0100","send":7}
    | 2027-01-06T10:00:02Z      a.log:4  2027-01-06T10:00:09Z stray
    ~ 2027-01-06T10:00:03Z      b.log:1  recv=7 send=r
    | 2027-01-06T10:00:03Z +1s  a.log:5  \{"msg":"got recv=r"}

    # 5 lines from 2 logs. 1 nudged forward.
    {legend}

    """

  expect run_logs(
    a.join("\r\n"),
    "\u{0}\u{0}2027-01-06T10:00:03Z recv=7 send=r\n",
    "--json a.log=t",
  ) == CommandResult { stdout: expected }
}
