// Works out each log's format from the options that describe it.
import ./arguments { Argument }
import ./patterns { Pattern }
import ./stamps { Zone }

pub data Format {
  pattern: Pattern? = none,
  year: Int? = none,  // That of the first line, if the pattern needs one.
  zone: Zone = stamps.utc,
  time_field: List<u8>? = none,  // A log has one if its lines are JSON objects.
}

pub table Option | value: Str {
  time           | "PATTERN"
  year           | "YYYY"
  zone           | "OFFSET"
  json           | "FIELD"
}

// One use of an option, whose argument should be LOG=VALUE.
pub data Given { option: Option, argument: Argument }

pub data BadOption { given: Given, reason: Text }

fn Given.refusal(self, reason: Str) -> BadOption { BadOption { given: self, reason } }

spec fn starts_with_name(argument: Argument, name: Argument) -> Bool {
  size = name.bytes.size
  size < argument.bytes.size
    and argument.bytes[..size] == name.bytes
    and argument.bytes[size] == '='
}

spec fn is_for(argument: Argument, names: [Argument], log: Int) -> Bool {
  0 <= log < names.size and starts_with_name(argument, names[log]) and every name in names {
    if starts_with_name(argument, name) { name.bytes.size <= names[log].bytes.size }
  }
}

spec fn Format.is_usual_in(self, option: Option) -> Bool {
  match option {
    :time => @pattern is none
    :year => @year is none
    :zone => @zone.written == "Z"
    :json => @time_field is none
  }
}

// The format has the VALUE that the option gives, whose argument is NAME=VALUE.
spec fn Format.obeys(self, name: Argument, given: Given) -> Bool {
  if given.argument.bytes.size <= name.bytes.size { return false }
  value = given.argument.bytes[name.bytes.size + 1..]
  match given.option {
    :time => @pattern is some(pattern) and pattern.written == value
    :year => @year is some(year) and value.parse_digits(10) == year
    :zone => @zone.written.bytes == value
    :json => @time_field is some(field) and field == value
  }
}

// The format of each of the logs that have these names.
pub fn of_logs(names: [Argument], options: [Given]) -> List<Format> {
  // No option is ignored.
  claim if succeeds {
    result.size == names.size and every given in options {
      any log in 0..names.size {
        is_for(given.argument, names, log) and result[log].obeys(names[log], given)
      }
    }
  }

  // Nothing about a log is unusual unless one of its own options says so.
  claim if succeeds {
    every log, format in result {
      every option: Option {
        format.is_usual_in(option) or any given in options {
          given.option == option
            and is_for(given.argument, names, log)
            and format.obeys(names[log], given)
        }
      }
    }
  }

  own = by_log(names, options)
  formats = List.filled_by(names.size, log => Format.of(names[log], own[log]))

  // With this step, the first claim needs only a short search.
  prove every log in 0..names.size {
    every given in own[log] {
      is_for(given.argument, names, log) and formats[log].obeys(names[log], given)
    }
  }

  formats
}

spec fn has_no_repeats(own: [Given]) -> Bool {
  every later in 0..own.size {
    every earlier in 0..later { own[earlier].option != own[later].option }
  }
}

spec fn are_by_log(names: [Argument], options: [Given], own: [List<Given>]) -> Bool {
  own.size == names.size
    and (every given in options {
      any log in 0..own.size { own[log].has(given) }
    })
    and every log in 0..own.size {
      has_no_repeats(own[log])
        and every given in own[log] { options.has(given) and is_for(given.argument, names, log) }
    }
}

fn by_log(names: [Argument], options: [Given]) -> List<List<Given>> {
  claim if succeeds { are_by_log(names, options, result) }

  var own = List.filled(names.size, List<Given>())
  for given in options {
    log = find_log(names, given.argument)
      else fail given.refusal("expected LOG={given.option.value}, for a log that was given")

    if own[log].any(earlier => earlier.option == given.option) {
      fail given.refusal("that option is given twice for {names[log]}")
    }

    own[log].push(given)
  }

  own
}

// A name and a value may each have an = of their own, so several names may fit. The longest wins.
fn find_log(names: [Argument], argument: Argument) -> Size? {
  claim match result {
    some(log) => is_for(argument, names, log)
    none => every name in names { not starts_with_name(argument, name) }
  }

  var found: Size? = none
  for log, name in names {
    fits = argument.bytes.starts_with(name.bytes) and argument.bytes.get(name.bytes.size) == '='
    if fits and not (found is some(best) and names[best].bytes.size >= name.bytes.size) {
      found = log
    }
  }

  found
}

spec fn Format.is_made_of(self, name: Argument, own: [Given]) -> Bool {
  (every given in own { @obeys(name, given) }) and every option: Option {
    @is_usual_in(option) or any given in own { given.option == option }
  }
}

fn Format.of(name: Argument, own: [Given]) -> Format {
  proved require has_no_repeats(own)
  claim if succeeds { result.is_made_of(name, own) }

  var format = Format {}
  for at, given in own {
    invariant format.is_made_of(name, own[..at])

    value = given.argument.bytes[name.bytes.size + 1..]
    match given.option {
      :time => format.pattern = Pattern.parse(value) catch e { fail given.refusal(e.message) }
      :year => format.year = parse_year(value) else fail given.refusal("expected four digits")
      :zone => format.zone = Zone.parse(value)
        else fail given.refusal("expected Z or an offset, such as +0100 or -05:30")
      :json if value.is_empty() => fail given.refusal("expected a field's name")
      :json => format.time_field = value
    }
  }

  needs_year = format.pattern?.needs_year() == true
  for given in own {
    if given.option is :time and needs_year and format.year is none {
      fail given.refusal("the pattern has no year, so --year {name}=YYYY is required")
    }

    if given.option is :year and not needs_year {
      fail given.refusal("that's only for a --time pattern that has a month but no year")
    }
  }

  format
}

fn parse_year(value: [u8]) -> Int? {
  if value.size == 4 { value.parse_digits(10) } else { none }
}
