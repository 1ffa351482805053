// The logs and options that are drawn for the slow model, and how they're written down.
import json

// There are few of each, so that times tie and messages cross.
pub type Machine = a | b | c

pub table Message | id: Str {
  p               | "p"
  q               | "p,q"
  r               | "job 1"
  s               | "job recv=p 2"
}

type Messages = List<Message> where it.size <= 3
type Second = Int where 0 <= it <= 3

// With the seconds, these give nudges just under, at and over ten minutes.
table Skew | minutes: Int {
  on_time  | 0
  ahead    | 10
}

// Ways to write 10:00 UTC.
table Zone | hour: Str       | minute: Int | offset: Str {
  utc      | "2027-01-06T10" | 0           | "Z"
  unmarked | "2027-01-06 10" | 0           | ""
  east     | "2027-01-06T15" | 30          | "+05:30"
  west     | "2027-01-05T23" | 0           | "-1100"
}

table Fraction | written: Str  | nanos: Int {
  whole        | ""            | 0
  zeros        | ".000000"     | 0
  half         | ",5"          | 500_000_000
  micro        | ".000001"     | 1_000
  too_fine     | ".9999999999" | 999_999_999
}

// What a crash, or joining two files, may leave in front of a time.
table Padding | written: Str {
  clean       | ""
  joined      | "\u{feff}"
  crashed     | "\u{0}\u{0}"
  both        | "\u{0}\u{feff}\u{0}"
}

pub data Stamp {
  padding: Padding = :clean,
  skew: Skew = :on_time,
  second: Second = 0,
  fraction: Fraction = :whole,
  zone: Zone = :utc,
  wants_space: Bool = false,
}

fn Stamp.is_spaced(self) -> Bool { @wants_space and @zone is :east | :west }

// What ends a line, what ends it if it's the log's last, and how many blank lines follow it.
pub table Ending | written: Str  | last: Str     | blanks: Int {
  lf             | "\n"          | "\n"          | 0
  cut            | "\n"          | ""            | 0
  crlf           | "\r\n"        | "\r\n"        | 0
  cut_crlf       | "\r\n"        | "\r"          | 0
  empty_line     | "\n\n"        | "\n\n"        | 1
  spaced_lines   | " \n\t\r\n\n" | " \n\t\r\n\n" | 2
}

table Quote | mark: Str {
  bare      | ""
  double    | `"`
  single    | "'"
}

// What stands on each side of a word that names a message.
table Wrapping | front: Str | back: Str {
  alone        | ""         | ""
  listed       | ""         | ","
  bracketed    | "("        | ")"
  nested       | `[{"'`     | `'"}].;:`
  called       | "call("    | ")"
  valued       | `msg="`    | `"`
}

// Words at the end of a line that look as if they named a message.
pub table Decoy | written: Str                            | unclosed: Int {
  nothing       | ""                                      | 0
  dashes        | " send=- recv=-"                        | 0
  wrapped       | " (send=-), recv=..."                   | 0
  quoted        | ` send="" recv='-'`                     | 0
  lists         | ` send=[] recv=[], send="{}" recv='()'` | 0
  inner         | ` resend=p x,recv=p send=""(recv=p)`    | 0
  open          | ` recv="job 1`                          | 1
  both_open     | ` send='p recv="p\"`                    | 2
}

// One line of one machine's log.
pub data Step {
  machine: Machine,
  stamp: Stamp?,
  receives: Messages,
  sends: Messages,
  is_send_first: Bool,
  quote: Quote,
  wrapping: Wrapping,
  decoy: Decoy,
  ending: Ending,
}

pub type Steps = List<Step> where it.size <= 12

// The model's answer doesn't depend on the order of the logs, so the program's mustn't either.
pub table LogOrder | written: Str {
  abc              | "a b c"
  acb              | "a c b"
  bac              | "b a c"
  bca              | "b c a"
  cab              | "c a b"
  cba              | "c b a"
}

pub fn LogOrder.machines(self) -> List<Machine> {
  @written.words().map(name => Machine.from_name(name) else panic("each word names a machine"))
}

// The formats that a log may be in, and the value of each option that describes one.
pub table Format | time: Str                 | year: Str | zone: Str | field: Str {
  usual          | ""                        | ""        | ""        | ""
  local          | ""                        | ""        | "+05:30"  | ""
  syslog         | "%b %d %H:%M:%S"          | "2027"    | "-1100"   | ""
  access         | "*[%d/%m/%Y:%H:%M:%S %z]" | ""        | "+09:00"  | ""
  epoch          | "%s|"                     | ""        | "+09:00"  | ""
  json_words     | ""                        | ""        | "+05:30"  | "at"
  json_fields    | "%s"                      | ""        | ""        | "at"
}

pub data Formats { a: Format = :usual, b: Format = :usual, c: Format = :usual }

// Texts for --match. Some are in few lines, and some only in what a row has outside a line's text.
pub table Search | text: Str {
  untimed        | "  more"
  sender         | "send"
  receiver       | "recv"
  comma          | "p,q"
  spaced         | "job 1"
  bracket        | "("
  dash           | "-"
  other_case     | "Work"
  wildcard       | "w.*k"
  date           | "2027"
  name           | "a:1"
}

type Searches = List<Search> where it.size <= 2

pub data Options { order: LogOrder, choice: u8?, formats: Formats, searches: Searches }

pub fn Options.format_of(self, machine: Machine) -> Format {
  match machine {
    :a => @formats.a
    :b => @formats.b
    :c => @formats.c
  }
}

pub fn Options.chosen(self, steps: [Step]) -> Size? {
  if steps.is_empty() { none } else { Int(try @choice) % steps.size }
}

// The arguments that follow the names of the logs.
pub fn Options.arguments(self, steps: [Step]) -> Text {
  var arguments = ""
  for machine in Machine.all {
    format = @format_of(machine)
    values = [format.time, format.year, format.zone, format.field]
    for at, option in ["time", "year", "zone", "json"] {
      if values[at] != "" { arguments.add(" --{option} '{machine.name}={values[at]}'") }
    }
  }

  for search in @searches { arguments.add(" --match '{search.text}'") }

  chosen = @chosen(steps) else return arguments
  "{arguments} --line {label(steps, chosen)}"
}

pub fn Stamp.nanos(self) -> Int {
  (@skew.minutes * 60 + @second) * 1_000_000_000 + @fraction.nanos
}

pub fn label(steps: [Step], at: Size) -> Text {
  above = steps[..at].filter(step => step.machine == steps[at].machine)
  "{steps[at].machine.name}:{1 + above.sum(step => 1 + step.ending.blanks)}"
}

// An identifier with a space in it has to be quoted.
fn Step.quote_for(self, message: Message) -> Quote {
  if @quote is :bare and message.id.contains(" ") { :double } else { @quote }
}

fn Step.word(self, prefix: Str, message: Message) -> Text {
  quote = @quote_for(message).mark
  " {@wrapping.front}{prefix}{quote}{message.id}{quote}{@wrapping.back}"
}

// What follows the time. A line with no time is indented, as in a stack trace.
pub fn Step.words(self) -> Text {
  receipts = @receives.map(message => @word("recv=", message)).join("")
  sends = @sends.map(message => @word("send=", message)).join("")
  start = if @stamp is none { "  more" } else { "work" }
  messages = if @is_send_first { sends + receipts } else { receipts + sends }
  "{start}{messages}{@decoy.written}"
}

// The message that the line's last word names, if it's written with no quotes.
pub fn Step.last_bare_message(self) -> Message? {
  message = try (if @is_send_first { @sends + @receives } else { @receives + @sends }).last()
  if @decoy is :nothing and @quote_for(message) is :bare { message } else { none }
}

// What follows the hour, on a clock in that zone.
fn Stamp.past_hour(self, zone: Zone) -> Text {
  ":{(zone.minute + @skew.minutes).zero_pad(2)}:0{@second}{@fraction.written}"
}

fn Stamp.written(self, format: Format, allows_space: Bool) -> Text {
  space = if allows_space and @is_spaced() { " " } else { "" }
  offset = if @zone is :unmarked { "Z" } else { @zone.offset }
  match format {
    :local | :json_words if @zone is :unmarked => "2027-01-06 15{@past_hour(:east)}"
    :usual | :local | :json_words => "{@zone.hour}{@past_hour(@zone)}{space}{@zone.offset}"
    :syslog => "Jan  5 23{@past_hour(:west)}"
    :access => "[{@zone.hour[8..10]}/01/2027:{@zone.hour[11..]}{@past_hour(@zone)} {offset}]"
    :epoch | :json_fields => "{1_799_229_600 + @skew.minutes * 60 + @second}{@fraction.written}"
  }
}

// One message is a string, and any other number of them is a list.
fn json_ids(messages: [Message]) -> Text {
  ids = messages.map(message => json.quote(message.id)).join(", ")
  if messages.size == 1 { ids } else { "[{ids}]" }
}

fn Step.object(self, format: Format) -> Text {
  time = @stamp?.written(format, true)
  if format is :json_words {
    at = time.map(written => `"at":` + json.quote(written) + ",") else ""
    return "\{{at}\"msg\":{json.quote(@words())}}"
  }

  // A JSON number can't have a comma.
  value = time.map(written => if written.has(',') { json.quote(written) } else { written })
  at = value.map(written => `,"at":` + written) else ""
  "\{\"send\":{json_ids(@sends)},\"in\":\{\"at\":0,\"recv\":{json_ids(@receives)}},"
    + "\"msg\":{json.quote(@decoy.written)}{at}}"
}

fn Step.written(self, format: Format, allows_space: Bool) -> Text {
  padding = @stamp?.padding.written else ""
  if format.field != "" { return padding + @object(format) }
  time = @stamp?.written(format, allows_space) else return @words()
  front = if format is :access { "10.0.0.1 [-] " } else { "" }
  "{padding}{front}{time}{if format is :epoch { "|" } else { " " }}{@words()}"
}

// What the step's row should show. A byte-order mark that opens a log isn't part of its first line.
pub fn Options.text_of(self, steps: [Step], at: Size) -> Text {
  step = steps[at]
  format = @format_of(step.machine)
  if format is not :access | :json_words | :json_fields { return step.words() }
  line = step.written(format, true).replace("\u{0}", "\u{fffd}")
  is_first = steps.find_where(other => other.machine == step.machine) == at
  if is_first { line.trim_prefix("\u{feff}") } else { line }
}

pub fn log_contents(steps: [Step], machine: Machine, format: Format) -> Text {
  own = steps.filter(step => step.machine == machine)

  // A space may come before an offset only in a log that opens that way.
  allows_space = own.first()?.stamp?.is_spaced() else false
  var log = ""
  for at, step in own {
    ending = if at == own.size - 1 { step.ending.last } else { step.ending.written }
    log.add("{step.written(format, allows_space)}{ending}")
  }

  log
}
