// Reads each machine's log into lines, with their times and the messages that they mention.
import ./clocks { LogClock }
import ./fields
import ./formats { Format }
import ./objects
import ./stamps { BadStamp, Time }
import ./words { Mention, MessageId, Prefixes }

pub data Line {
  machine: Size,  // The position of its log in `Logs.names`.
  number: Size,   // Counted from 1, as an editor does.
  logged: Time,
  shape: Shape,
  text: List<u8>,
  sent: List<MessageId>,
  received: List<MessageId>,
  unclosed_quotes: Size,  // How many of its words were ignored for having one.
}

// Only a JSON log has objects. A broken one starts with a brace, and is read as text.
pub type Shape = text | object | broken_object

pub table Fault | message: Str {
  bad_time      | "the timestamp isn't a valid time"
  no_first_time | "a log has to begin with a timestamp"
}

pub data BadLine { number: Size, fault: Fault }

// All the lines of the first log, then all those of the second, and so on. Other modules refer to a
// line by its index in `lines`.
pub type Logs {
  pub readonly names: List<Text> = [],
  pub readonly lines: List<Line> = [],
  // The last line of each log that doesn't end with a newline or other whitespace.
  pub readonly unfinished_lines: List<Size> = [],
}
  claim every line in @lines { line.machine < @names.size }
  claim is_grouped(@lines)

// Each machine's lines are next to each other.
pub spec fn is_grouped(lines: [Line]) -> Bool {
  every later in 0..lines.size {
    every earlier in 0..later { lines[earlier].machine <= lines[later].machine }
  }
}

pub fn Logs.new() -> Logs { Logs {} }

// `lines` has one line for each row of `contents` that isn't blank, in order and with its number.
pub spec fn are_lines_of(contents: [u8], machine: Int, lines: [Line]) -> Bool {
  rows = without_byte_order_mark(contents).parts('\n')
  (every line in lines { line.machine == machine }) and has_first_rows(lines, rows, rows.size)
}

// The same, for just the first `count` rows.
spec fn has_first_rows(lines: [Line], rows: [List<u8>], count: Int) -> Bool {
  (every line in lines {
    1 <= line.number <= min(count, rows.size) and not rows[line.number - 1].trim().is_empty()
  })
    and (every at in 1..lines.size { lines[at - 1].number < lines[at].number })
    and every at, row in rows {
      if at < count and not row.trim().is_empty() {
        any line in lines { line.number == at + 1 }
      }
    }
}

spec fn are_mentions_of(line: Line, prefixes: Prefixes, found: [Mention]) -> Bool {
  if line.shape is not :object { return words.are_mentions_of(line.text, prefixes, found) }
  object_in(line.text) is some(values) and fields.are_mentions_of(values, prefixes, found)
}

pub spec fn has_its_messages(line: Line, prefixes: Prefixes) -> Bool {
  any found: List<Mention> {
    are_mentions_of(line, prefixes, found)
      and words.are_ids_of(found, :send, line.sent)
      and words.are_ids_of(found, :receipt, line.received)
      and line.unclosed_quotes == found.count(mention => mention.form is :unclosed)
  }
}

// Adds the log of one more machine.
pub fn Logs.add(
  edit self,
  name: Str,
  contents: [u8],
  prefixes: Prefixes = Prefixes {},
  format: Format = Format {},
) {
  claim if succeeds {
    @names.size == old @names.size + 1 and (old @lines).is_prefix_of(@lines)
  }

  claim if succeeds {
    (old @names).is_prefix_of(@names) and @names[old @names.size] == name
  }

  claim if succeeds {
    are_lines_of(contents, old @names.size, @lines[old @lines.size..])
  }

  claim if succeeds {
    every line in @lines[old @lines.size..] { has_its_messages(line, prefixes) }
  }

  claim if succeeds and format.time_field is none {
    every line in @lines[old @lines.size..] { line.shape is :text }
  }

  lines = read_lines(@names.size, contents, prefixes, format)
  if not lines.is_empty() and contents.last()?.is_space() == false {
    @unfinished_lines.push(@lines.size + lines.size - 1)
  }

  @names.push(name)
  @lines.append(lines)
}

// Names a line as compilers do, as in api.log:3.
pub fn Logs.label(self, index: Size) -> Text {
  line = @lines[index]
  "{@names[line.machine]}:{line.number}"
}

pub table BadLabel | message: Str {
  malformed        | "expected a log's name and a line number, such as api.log:3"
  no_such_log      | "no log was given by that name"
  no_such_line     | "that line is blank, or isn't in the log"
}

spec fn Logs.has_label(self, index: Int, label: Str) -> Bool {
  line = @lines.get(index) else return false
  (name, some(digits)) = label.cut_last(':') else return false
  @names[line.machine] == name and digits.parse_digits(10) == line.number
}

spec fn Logs.has_distinct_names(self) -> Bool {
  every later in 0..@names.size {
    every earlier in 0..later { @names[earlier] != @names[later] }
  }
}

// Finds the line that has this label.
pub fn Logs.find(self, label: Str) -> Size {
  claim if succeeds { result < @lines.size and @has_label(result, label) }
  claim if fails and @has_distinct_names() {
    every index in 0..@lines.size { not @has_label(index, label) }
  }

  (name, some(digits)) = label.cut_last(':') else fail BadLabel.malformed
  number = digits.parse_digits(10) else fail BadLabel.malformed
  machine = @names.find(name) else fail BadLabel.no_such_log
  found = @lines.find_where(line => line.machine == machine and line.number == number)
  found else fail BadLabel.no_such_line
}

fn without_byte_order_mark(contents: [u8]) -> [u8] {
  contents.strip_prefix("\u{feff}") else contents
}

fn read_lines(machine: Size, contents: [u8], prefixes: Prefixes, format: Format) -> List<Line> {
  claim if succeeds { are_lines_of(contents, machine, result) }
  claim if succeeds {
    every line in result { has_its_messages(line, prefixes) }
  }

  claim if succeeds and format.time_field is none {
    every line in result { line.shape is :text }
  }

  spec rows = without_byte_order_mark(contents).parts('\n')

  var lines = List<Line>(), number = 0, clock = LogClock(format)
  for bytes in without_byte_order_mark(contents).split('\n') {
    invariant 0 <= number <= rows.size and _rest.remaining() == rows[number..]

    number += 1
    if bytes.trim().is_empty() { continue }

    row = Row { machine, number, bytes, time_above: lines.last()?.logged }
    line = match format.time_field {
      none => row.read_in_text_log(prefixes, edit clock)
      some(_) => row.read_in_json_log(prefixes, edit clock)
    } catch BadStamp(_) {
      fail BadLine { number, fault: :bad_time }
    }

    lines.push(line)
  }

  lines
}

// A row of a log that isn't blank, before it's read. Its methods and the calls that find a time run
// for every line, and are measurably faster inline.
type Row { machine: Size, number: Size, bytes: [u8], time_above: Time? }

spec fn Row.is_read_as(self, line: Line, prefixes: Prefixes) -> Bool {
  line.machine == @machine and line.number == @number and has_its_messages(line, prefixes)
}

inline fn Row.read_in_text_log(self, prefixes: Prefixes, edit clock: LogClock) -> Line {
  claim clock.format == old clock.format
  claim if succeeds { @is_read_as(result, prefixes) and result.shape is :text }

  stamped = clock.split_time(@bytes) else return @read_untimed(:text, prefixes)
  @to_line(stamped.time, :text, stamped.rest, words.mentions(stamped.rest, prefixes))
}

inline fn Row.read_in_json_log(self, prefixes: Prefixes, edit clock: LogClock) -> Line {
  claim clock.format == old clock.format
  claim if succeeds { @is_read_as(result, prefixes) }

  text = @bytes.trim_end()
  values = object_in(text) else {
    is_broken = stamps.without_padding(text).starts_with("\{")
    return @read_untimed(if is_broken { :broken_object } else { :text }, prefixes)
  }

  logged = clock.time_in_object(values) else @inherited_time()
  @to_line(logged, :object, text, fields.mentions(values, prefixes))
}

// Reads the whole row as words, in either kind of log.
inline fn Row.read_untimed(self, shape: Shape, prefixes: Prefixes) -> Line {
  text = @bytes.trim_end()
  @to_line(@inherited_time(), shape, text, words.mentions(text, prefixes))
}

// A row with no time, as in a stack trace, takes that of the line above. It stays a line of its
// own, since joining the two could put its receipts ahead of that line's sends.
inline fn Row.inherited_time(self) -> Time {
  @time_above else fail BadLine { number: @number, fault: :no_first_time }
}

inline fn Row.to_line(self, logged: Time, shape: Shape, text: [u8], found: [Mention]) -> Line {
  Line {
    machine: @machine,
    number: @number,
    logged,
    shape,
    text,
    sent: words.ids(found, :send),
    received: words.ids(found, :receipt),
    unclosed_quotes: found.count(mention => mention.form is :unclosed),
  }
}

fn object_in(text: [u8]) -> List<objects.Value>? { objects.values_of(stamps.without_padding(text)) }
