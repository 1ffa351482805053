// The command. It reads the logs and prints the result, and is the only module that uses ports.
import cli
import io
import ./arguments { Argument }
import ./fields
import ./formats { BadOption, Format, Given }
import ./links { TwoSenders }
import ./listing { Query }
import ./logs { BadLine, Logs }
import ./order { Loop }
import ./report
import ./story { Story }
import ./warnings { Warning }
import ./words { Prefixes }

// Merges logs from machines whose clocks disagree into one timeline.
//
// Give one LOG for each machine. Its lines start with a time, such as 2027-01-06T10:00:00.250Z,
// and name their messages with the words send=ID and recv=ID.
data Options {
  files: Files,
  line: Argument?,  // mark what could have influenced this line, and what was independent of it
  matches: List<cli.AnyText>,  // list only the lines whose text contains TEXT, and the chosen line
  // what comes before the identifier of a message that was sent
  send: Prefix = Argument.of("send="),
  // what comes before the identifier of a message that was received
  recv: Prefix = Argument.of("recv="),
  time: List<Argument>,  // how one log writes its times, such as '*[%d/%b/%Y:%H:%M:%S %z]' or %s
  year: List<Argument>,  // the year of one log's first line, if its pattern has a month but no year
  zone: List<Argument>,  // the offset of one log's times that have none, such as +01:00
  json: List<Argument>,  // read one log's lines as JSON objects, which have their time in FIELD
}
  where not send.bytes.starts_with(recv.bytes) and not recv.bytes.starts_with(send.bytes),
    "neither of --send and --recv may start with the other",
    json.is_empty() or fields.name_for(send.bytes) != fields.name_for(recv.bytes),
    "--json needs --send and --recv to name different fields",
    matches.all(each => not each.text().is_empty()), "--match needs a text that isn't empty"

type Files = List<cli.File> where it.size > 0
type Prefix = Argument where it.bytes.words().first() == it.bytes, "has to be one word"

Options is cli.Cli {
  files as "LOG",
  line as "-l --line LOG:NUMBER",
  matches as "--match TEXT",
  send as "--send PREFIX",
  recv as "--recv PREFIX",
  time as "--time LOG=PATTERN",
  year as "--year LOG=YYYY",
  zone as "--zone LOG=OFFSET",
  json as "--json LOG=FIELD"
}

table Outcome   | exit_code: u8 {
  contradiction | 1
  bad_input     | 2
  lost_output   | 3
}

data Failure { outcome: Outcome, message: Text }

fn bad_input(message: Str) -> Failure {
  Failure { outcome: :bad_input, message: report.printable(message) }
}

// Files are compared, and not their names, since a link or another spelling leads to the same log.
fn refuse_repeats(files: [cli.File]) {
  var names = Map<(Int, Int), Text>()
  for file in files {
    name = file.text()
    stat = (io.stat(file.path()) catch e { fail bad_input(e.unquoted()) })
      else fail bad_input("{name}: no such file or folder")

    if names.get((stat.device, stat.inode)) is some(first) {
      problem = if first == name { "is given twice" } else { "is the same file as {first}" }
      fail bad_input("{name} {problem}")
    }

    names[(stat.device, stat.inode)] = name
  }
}

fn Options.log_formats(self) -> List<Format> {
  given = @time.map(argument => Given { option: :time, argument })
    + @year.map(argument => Given { option: :year, argument })
    + @zone.map(argument => Given { option: :zone, argument })
    + @json.map(argument => Given { option: :json, argument })
  formats.of_logs(@files.map(file => Argument.of(file.text())), given) catch BadOption(bad) {
    fail bad_input("--{bad.given.option.name} {bad.given.argument}: {bad.reason}")
  }
}

fn read_logs(files: [cli.File], log_formats: [Format], prefixes: Prefixes) -> Logs {
  var all = Logs()
  for log, file in files {
    name = file.text()
    contents = io.reader(file.path()).read_all() catch e { fail bad_input(e.unquoted()) }
    all.add(name, contents, prefixes, log_formats[log]) catch BadLine(bad) {
      fail bad_input(report.bad_line_text(name, log_formats[log], bad))
    }
  }

  all
}

// Logs keeps its names as text, ready to be shown on every row, so the label is given that way too.
fn find_line(all: Logs, label: Argument) -> Size {
  all.find("{label}") catch e { fail bad_input("--line {label}: {e.message}") }
}

fn merge(all: Logs) -> Story {
  Story.of(all) catch e {
    fail match e {
      Loop(found) => Failure { outcome: :contradiction, message: report.loop_text(all, found) }
      TwoSenders(clash) => bad_input(report.two_senders_text(all, clash))
    }
  }
}

fn warn(all: Logs, warning: Warning) {
  message = report.warning_text(all, warning)
  io.print_error("cause: warning: {message}")
}

fn run(options: Options) {
  refuse_repeats(options.files)

  prefixes = Prefixes { send: options.send.bytes, receive: options.recv.bytes }
  all = read_logs(options.files, options.log_formats(), prefixes)
  chosen = options.line.map(label => find_line(all, label))

  warnings.before_merge(all, prefixes, warning => warn(all, warning))
  merged = merge(all)
  times = merged.timeline.times
  warnings.after_merge(all, times, merged.message_warnings, warning => warn(all, warning))

  query = Query { texts: options.matches.map(each => Argument.of(each.text()).bytes), chosen }
  io.with_stdout(add => report.write_timeline(merged, query, add)) catch e {
    fail Failure { outcome: :lost_output, message: "the timeline is incomplete: {e.text()}" }
  }
}

fn main() -> u8 {
  options = cli.read<Options>("cause", reject_repeats: true) catch e { return cli.report(e) }
  run(options) catch failure {
    io.print_error("cause: {failure.message}")
    return failure.outcome.exit_code
  }

  0
}
