// An option that's given twice either adds to the earlier one or is refused.
import server/scenarios
import ./commands { refused, run_files }

const log = "2027-01-06T10:00:00Z up\n"

test "--send, --recv and --line may each be given once" with scenarios {
  (options, name) = each(
    ("--send send= --send tx=", "--send"),
    ("--recv=recv= --recv recv=", "--recv"),
    ("--line web:1 -l web:1", "--line"),
    ("-l web:1 --line=db:1", "--line"),
    ("-l web:1 -lweb:2", "--line"),
  )

  expect run_files([("web", log), ("db", log)], options)
    == refused("{name} was given twice (see --help)")
}

// The options come from the help, so one that's added later is tried too.
test "an option is refused a second time unless the help says that it can be repeated"
    with scenarios {
  listed = run_files([], "--help").stdout
    .lines()
    .map(line => "{line.trim()}")
    .filter(line => line.starts_with("-") and not line.contains("--help"))

  expect not listed.is_empty()
  for line in listed {
    name = line.words().first_where(word => word.starts_with("--")) else panic("a long name")
    ran = run_files([("web", log)], "{name} web:1 {name} web:1")
    expect (ran == refused("{name} was given twice (see --help)"))
      != line.contains("can be repeated")
  }
}
