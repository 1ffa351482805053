// Works out each log's format from the options that describe it.
import ./patterns { Pattern }
import ./stamps { Zone }

pub data Format {
  pattern: Pattern? = none,
  year: Int? = none,  // That of the first line, if the pattern needs one.
  zone: Zone = stamps.utc,
  time_field: Text? = none,  // A log has one if its lines are JSON objects.
}

pub table Option | value: Str {
  time           | "PATTERN"
  year           | "YYYY"
  zone           | "OFFSET"
  json           | "FIELD"
}

// One use of an option, whose argument should be LOG=VALUE.
pub data Given { option: Option, argument: Text }

pub data BadOption { given: Given, reason: Text }

fn Given.refusal(self, reason: Str) -> BadOption { BadOption { given: self, reason } }

// The format of each of the logs that have these names.
pub fn of_logs(names: [Text], options: [Given]) -> List<Format> {
  var own = List.filled(names.size, List<Given>())
  for given in options {
    log = find_log(names, given.argument)
      else fail given.refusal("expected LOG={given.option.value}, for a log that was given")

    if own[log].any(earlier => earlier.option == given.option) {
      fail given.refusal("that option is given twice for {names[log]}")
    }

    own[log].push(given)
  }

  List.filled_by(names.size, log => Format.of(names[log], own[log]))
}

// A name and a value may each have an = of their own, so several names may fit. The longest wins.
fn find_log(names: [Text], argument: Str) -> Size? {
  var found: Size? = none
  for log, name in names {
    fits = argument.starts_with(name) and argument.get(name.size) == '='
    if fits and not (found is some(best) and names[best].size >= name.size) { found = log }
  }

  found
}

fn Format.of(name: Str, own: [Given]) -> Format {
  var format = Format {}
  for given in own {
    value = given.argument[name.size + 1..]
    match given.option {
      :time => format.pattern = Pattern.parse(value) catch e { fail given.refusal(e.message) }
      :year => format.year = parse_year(value) else fail given.refusal("expected four digits")
      :zone => format.zone = Zone.parse(value)
        else fail given.refusal("expected Z or an offset, such as +0100 or -05:30")
      :json if value.is_empty() => fail given.refusal("expected a field's name")
      :json => format.time_field = value
    }
  }

  needs_year = format.pattern?.needs_year() == true
  for given in own {
    if given.option is :time and needs_year and format.year is none {
      fail given.refusal("the pattern has no year, so --year {name}=YYYY is required")
    }

    if given.option is :year and not needs_year {
      fail given.refusal("that's only for a --time pattern that has a month but no year")
    }
  }

  format
}

fn parse_year(value: Str) -> Int? {
  if value.size == 4 { value.parse_digits(10) } else { none }
}
