// The options that describe one log, as the whole command takes them.
import server/scenarios { CommandResult }
import ./commands { refused, rows, run_logs, syslog }

test "an option is for the longest name that fits" {
  names = each(["a", "a=b", "a=b=c"], ["a=b=c", "a=b", "a"]).map(name => Argument.of(name))
  expect find_log(names, Argument.of(each("a=b=", "a=b=c", "a=b=cd=e"))) == 1
  expect find_log(names, Argument.of("a=b")) == names.find(Argument.of("a"))
  expect find_log(names, Argument.of(each("", "a", "ab=c", "./a=b", "=b"))) is none
}

test "--zone moves only its own log's times that have no offset, and isn't a nudge" with scenarios {
  a = "2027-01-06 12:00:00 +0200 up\n2027-01-06 11:00:01 CET\n2027-01-06T10:00:02Z down\n"
  zone = each("+0100", "+01:00")
  expect rows(run_logs(a, "2027-01-06 10:00:03 idle\n", "--zone a.log={zone}")) == [
    "  2027-01-06T10:00:00Z  a.log:1  up",
    "| 2027-01-06T10:00:01Z  a.log:2  CET",
    "| 2027-01-06T10:00:02Z  a.log:3  down",
    "~ 2027-01-06T10:00:03Z  b.log:1  idle",
  ]
}

test "a zone that isn't Z or a real offset is refused" with scenarios {
  zone = each("", "z", "CET", "+01", "0100", "+1:00", "+01:000", "+2400", "-00:60", "Z1", "+-100")
  expect run_logs("", "", "--zone a.log={zone}")
    == refused("--zone a.log={zone}: expected Z or an offset, such as +0100 or -05:30")
}

test "an option for a log that wasn't given is refused" with scenarios {
  option = each(Option.all)
  given = "--{option.name} {each("c.log=Z", "./a.log=Z", "a.log", "Z")}"
  expect run_logs("", "", given)
    == refused("{given}: expected LOG={option.value}, for a log that was given")
}

test "--zone, --time and --json may each be given once for a log" with scenarios {
  (option, value) = each(("--zone", "Z"), ("--time", "%s"), ("--json", "t"))
  once = "{option} a.log={value} {option} b.log={value}"
  expect run_logs("", "", once).exit_code == 0
  expect run_logs("", "", "{once} {option} a.log={value}")
    == refused("{option} a.log={value}: that option is given twice for a.log")
}

test "a bad pattern is refused" with scenarios {
  expect run_logs("", "", "--time a.log=%s.%f")
    == refused("--time a.log=%s.%f: the codes are %Y, %m, %b, %d, %H, %M, %S, %z, %s and %Q")
}

test "--year is required if the pattern has a month but no year" with scenarios {
  for_other = each("", "--time 'b.log=%m%d %H%M%S' --year b.log=2027")
  expect run_logs("Jan  6 10:00:00 gw up\n", "", "{syslog} {for_other}") == refused(
    "--time a.log=%b %d %H:%M:%S: the pattern has no year, so --year a.log=YYYY is required"
  )
}

test "--year is refused unless the pattern has a month but no year" with scenarios {
  time = each("", "--time a.log=%s", "--time a.log=%Y%m%d%H%M%S")
  expect run_logs("", "", "--year a.log=2027 {time}")
    == refused("--year a.log=2027: that's only for a --time pattern that has a month but no year")
}

test "a year has four digits, and is given once" with scenarios {
  year = each("", "27", "02027", "+027", "20x7")
  expect run_logs("", "", "{syslog} --year a.log={year}")
    == refused("--year a.log={year}: expected four digits")

  expect run_logs("", "", "--year a.log=2026 {syslog} --year a.log=2027")
    == refused("--year a.log=2027: that option is given twice for a.log")
}
