// Logs whose times are read by a pattern, as the whole command shows them.
import server/scenarios { CommandResult }
import ./commands { legend, refused, rows, run_files, run_logs, syslog }
import ./warned

test "each log's times are read by its own pattern and zone" with scenarios {
  web = "10.0.0.1 - - [06/Jan/2027:05:00:01 -0500] \"GET /cart\" send=q\n"
  api = """
    [2027/01/06 10:00:00,250] got recv=q
      cached at [2027/01/06 12:00:00]
    [2027/01/06 10:00:02]query send=s

    """

  db = "2027-01-06 11:00:03 CET begin recv=s\n2027-01-06T10:00:04Z commit\n"
  options = "--time 'web.log=*[%d/%b/%Y:%H:%M:%S %z]' --zone web.log=+09:00 "
    + "--time 'api.log=[%Y/%m/%d %H:%M:%S]' --zone db.log=+01:00"

  expected = """
      2027-01-06T10:00:01.000Z          web.log:1  {web.trim()}
    | 2027-01-06T10:00:01.000Z +0.750s  api.log:1  got recv=q
    | 2027-01-06T10:00:01.000Z +0.750s  api.log:2    cached at [2027/01/06 12:00:00]
    | 2027-01-06T10:00:02.000Z          api.log:3  query send=s
    | 2027-01-06T10:00:03.000Z          db.log:1   CET begin recv=s
    | 2027-01-06T10:00:04.000Z          db.log:2   commit

    # 6 lines from 3 logs. 2 nudged forward.
    {legend}

    """

  expect run_files([("web.log", web), ("api.log", api), ("db.log", db)], options)
    == CommandResult { stdout: expected }
}

test "a pattern replaces the usual form, and a zone never moves a count from 1970" with scenarios {
  (pattern, time) = each(("%s", "1799229601"), ("%Q", "1799229601000"))
  ran = run_logs("{time} up\n", "", "--time a.log={pattern} --zone a.log=+01:00")
  expect rows(ran) == ["  2027-01-06T10:00:01Z  a.log:1  up"]

  usual = run_logs("t={time}\n2027-02-30T10:00:09Z\n", "", "--time a.log=t={pattern}")
  expect rows(usual)[1] == "| 2027-01-06T10:00:01Z  a.log:2  2027-02-30T10:00:09Z"
}

test "a pattern matches after stray bytes, and its last space may end the line" with scenarios {
  expect rows(run_logs("1 up \r\n\u{0}\u{feff}2 \r\n3\r\n", "", "--time 'a.log=%s '")) == [
    "  1970-01-01T00:00:01Z  a.log:1  up",
    "| 1970-01-01T00:00:02Z  a.log:2",
    "| 1970-01-01T00:00:02Z  a.log:3  3",
  ]
}

test "a log is refused for a match that's no real time, or a first line with none" with scenarios {
  expect run_logs("1 up\n\n1799229601000 down\n", "", "--time a.log=%s")
    == refused("a.log:3: the timestamp isn't a valid time that fits %s")

  expect run_logs("\nup 1\n", "", "--time a.log=%s")
    == refused("a.log:2: a log has to begin with a timestamp that fits %s")
}

test "an identifier that may be cut short gets its warning under a pattern" with scenarios {
  expect run_logs("1 send=m", "", "--time 'a.log={each("%s", "*%s")}'").stderr
    == warned.cut_short("a.log:1", "m")
}

test "the year turns with January, and turns back if the clock does" with scenarios {
  a = """
    Dec 31 23:59:58 gw job: start
    Jan  1 00:00:01 gw job: send=m
    Dec 31 23:59:59 gw ntpd: stepped back
    Jan  1 00:00:05 gw job: recv=r

    """

  expected = """
      2026-12-31T22:59:58Z      a.log:1  gw job: start
    | 2026-12-31T23:00:01Z      a.log:2  gw job: send=m
    | 2026-12-31T23:00:01Z +2s  a.log:3  gw ntpd: stepped back
    ~ 2026-12-31T23:00:03Z      b.log:1  recv=m send=r
    | 2026-12-31T23:00:05Z      a.log:4  gw job: recv=r

    # 5 lines from 2 logs. 1 nudged forward.
    {legend}

    """

  options = "{syslog} --year a.log=2026 --zone a.log=+0100"
  expect run_logs(a, "2026-12-31T23:00:03Z recv=m send=r\n", options)
    == CommandResult { stdout: expected }
}

test "the year turns only from December to January, even across a line with no time" {
  months = ["Nov", "Jan", "Feb", "Dec", "???", "Jan", "Jun", "Dec", "Feb", "Dec", "Jan"]
  a = months.map(month => "{month} 1 00:00:00\n").join("")
  var clock = LogClock(Format { pattern: patterns.Pattern.parse("%b %d %H:%M:%S"), year: 2020 })
  var years = List<Text>()
  for line in a.lines() {
    if clock.split_time(line) is some(stamped) {
      years.push(stamps.Precision.seconds.time_text(stamped.time)[2..4])
    }
  }

  expect years.join(" ") == "20 20 20 20 21 21 21 21 21 22"
}

test "a date has to be real in the year that it falls in" with scenarios {
  (a, year) = each(
    ("Feb 28 23:59:59 gw up\nFeb 29 00:00:01 gw down\n", "2027"),
    ("Dec 31 23:59:59\nJan  1 00:00:00\n", "9999"),
    ("Jan  1 00:00:00\nDec 31 23:59:59\n", "0000"),
  )

  expect run_logs(a, "", "{syslog} --year a.log={year}")
    == refused("a.log:2: the timestamp isn't a valid time that fits %b %d %H:%M:%S")

  leap = "Dec 31 00:00:00\nJan 31 00:00:00\nFeb 29 00:00:00\n"
  expect rows(run_logs(leap, "", "{syslog} --year a.log=2027"))[2]
    == "| 2028-02-29T00:00:00Z  a.log:3"
}

test "a comma between fields isn't a fraction" with scenarios {
  expected = """
      2027-01-06T10:00:00Z  a.log:1  200,GET
    | 2027-01-06T10:00:05Z  a.log:2  7 items

    # 2 lines from 1 log. 0 nudged forward.
    {legend}

    """

  expect run_files([("a.log", "1799229600,200,GET\n1799229605,7 items\n")], "--time a.log=%s,")
    == CommandResult { stdout: expected }
}

test "a mark after seconds starts a fraction unless the pattern has it there" with scenarios {
  a = "2027-01-06 10:00:01.250,404,GET send=m\n2027-01-06 10:00:02,500,PUT\n"
  b = "1799229600,5;got recv=m\n"
  expected = """
      2027-01-06T10:00:01.250Z          a.log:1  404,GET send=m
    | 2027-01-06T10:00:01.250Z +0.750s  b.log:1  got recv=m
    ~ 2027-01-06T10:00:02.000Z          a.log:2  500,PUT

    # 3 lines from 2 logs. 1 nudged forward.
    {legend}

    """

  expect run_logs(a, b, "--time 'a.log=%Y-%m-%d %H:%M:%S,' --time 'b.log=%s;'")
    == CommandResult { stdout: expected }
}

test "%z takes any offset, but the usual form only a likely one after a space" with scenarios {
  a = "2027-01-06 12:00:00 +0200 up send=m\n2027-01-06 10:00:02 +1500 points\n"
  b = "2027-01-06 10:00:01 opened recv=m\n2027-01-06 10:00:03 -1000 credits\n"
  c = "2027-01-07 01:00:04 +1500 late recv=m\n"
  expected = """
      2027-01-06T10:00:00Z  a.log:1  up send=m
    | 2027-01-06T10:00:01Z  b.log:1  opened recv=m
    ~ 2027-01-06T10:00:02Z  a.log:2  +1500 points
    ~ 2027-01-06T10:00:03Z  b.log:2  -1000 credits
    ~ 2027-01-06T10:00:04Z  c.log:1  late recv=m

    # 5 lines from 3 logs. 0 nudged forward.
    {legend}

    """

  options = "--time 'c.log=%Y-%m-%d %H:%M:%S %z'"
  expect run_files([("a.log", a), ("b.log", b), ("c.log", c)], options)
    == CommandResult { stdout: expected }
}
