// Words the timeline, and what's wrong or doubtful in the logs.
import printf
import unicode
import ./arguments { Argument }
import ./formats { Format }
import ./influence { Relation }
import ./links { TwoSenders }
import ./listing { Query }
import ./logs { BadLine, Logs }
import ./order { Loop }
import ./stamps { Precision }
import ./story { Story, is_chained }
import ./warnings { Warning }

// Passes the timeline to `add`, a row at a time. If a line is chosen, each row begins with its
// relation to that line. The layout and the counts are those of every line, listed or not.
pub fn write_timeline<E>(merged: Story, query: Query, add: fn([u8]) fails E) {
  layout = Layout.of(merged)
  relations = query.chosen.map(line => merged.relations_to(line))
  places = query.places_in(merged)
  for row, place in places {
    line = merged.timeline.order.lines[place]
    if relations is some(all) { add(all[line].name.pad_end(relation_width)) }
    add("{gutter(merged, places, row)} {layout.row(merged, line)}\n")
  }

  lines = merged.logs.lines.size.with_noun("line")
  sources = merged.logs.names.size.with_noun("log")
  add("\n# {lines} from {sources}. {layout.nudged.with_commas()} nudged forward.\n")
  add("# | must follow the row above.  ~ has no chain to the row above, and may have come first.\n")
  if query.chosen is some(line) and relations is some(all) {
    add(influence_summary(label(merged.logs, line), all))
  }

  if not query.texts.is_empty() { add("# Showing {places.size.with_commas()} of {lines}.\n") }
}

// A listing has to put one row above another, so this says whether that order means anything.
fn gutter(merged: Story, places: [Size], row: Size) -> Str {
  spec lines = merged.timeline.order.lines
  require row < places.size and places[row] < merged.logs.lines.size
  require row == 0 or places[row - 1] < places[row]
  claim (result == "|")
    == (row > 0 and is_chained(merged.logs.lines, lines[places[row - 1]], lines[places[row]]))

  claim (result == "~") == (row > 0 and result != "|")

  if row == 0 { " " } else if merged.follows(places[row], places[row - 1]) { "|" } else { "~" }
}

const relation_width = "independent ".size

fn influence_summary(chosen: Str, relations: [Relation]) -> Text {
  var text = "# before: {tally(relations, :before)} could have influenced {chosen}.\n"
    + "# after: {tally(relations, :after)} could have been influenced by it.\n"

  if relations.has(:uncertain) {
    text.add("# uncertain: {tally(relations, :uncertain)} may have had a chain to or from it, ")
    text.add("by a message that was sent again.\n")
  }

  "{text}# independent: {tally(relations, :independent)} had no chain to or from it.\n"
}

fn tally(relations: [Relation], wanted: Relation) -> Text {
  relations.count(relation => relation == wanted).with_noun("line")
}

type Layout { precision: Precision, nudge_width: Int = 0, label_width: Int = 0, nudged: Int = 0 }

fn Layout.of(merged: Story) -> Layout {
  var layout = Layout {
    precision: Precision.needed_for(merged.logs.lines.map(line => line.logged)),
  }

  for line in 0..merged.logs.lines.size {
    nudge = layout.nudge(merged, line)
    if not nudge.is_empty() { layout.nudged += 1 }
    layout.nudge_width = max(layout.nudge_width, nudge.size)
    layout.label_width = max(layout.label_width, unicode.display_width(label(merged.logs, line)))
  }

  layout
}

fn Layout.nudge(self, merged: Story, line: Size) -> Text {
  logged = merged.logs.lines[line].logged
  time = merged.timeline.times[line]
  if time == logged { "" } else { @precision.gap_text(logged, time) }
}

fn Layout.row(self, merged: Story, line: Size) -> Text {
  var row = @precision.time_text(merged.timeline.times[line])
  if @nudge_width > 0 { row.add(" {@nudge(merged, line).pad_start(@nudge_width)}") }
  row.add("  {unicode.pad_end(label(merged.logs, line), @label_width)}")
  row.add("  {printable(merged.logs.lines[line].text)}")
  row.truncate(row.trim_end().size)  // Returning the trimmed text would copy every row.
  row
}

// Lists the loop's lines, with the reason why each has to come before the next.
pub fn loop_text(all: Logs, found: Loop) -> Text {
  var text = "the logs contradict each other, since this line would have to come before itself:"
  for at, line in found.lines {
    next = found.lines[(at + 1) % found.lines.size]
    text.add("\n  {label(all, line)}  {printable(all.lines[line].text)}")
    text.add("\n      {reason(all, line, next)}")
  }

  "{text}\n  {label(all, found.lines[0])}  (the line that this loop began with)"
}

fn reason(all: Logs, line: Size, next: Size) -> Text {
  if all.lines[line].machine == all.lines[next].machine and line < next {
    return "is earlier in the same log than"
  }

  ids = links.messages_between(all.lines, line, next)
  "sends {ids.map(id => printable(id)).join(" and ")} to"
}

pub fn bad_line_text(name: Str, format: Format, bad: BadLine) -> Text {
  form = match format.pattern {
    some(pattern) => " that fits {Argument { bytes: pattern.written }}"
    none => ", such as 2027-01-06T10:00:00.250Z"
  }

  place = format.time_field.map(field => ", in the JSON field {printable(field)}") else ""
  "{name}:{bad.number}: {bad.fault.message}{form}{place}"
}

pub fn warning_text(all: Logs, warning: Warning) -> Text {
  match warning {
    :cut_short(id, line) =>
      "{label(all, line)} ends with no newline, so {printable(id)} may be cut short"
    :not_json(line) => "{label(all, line)} is not valid JSON, so it is read as text"
    :unclosed_quote(line) =>
      "{label(all, line)} has an identifier with no closing quote, so it is ignored"
    :silent_log(log) =>
      "{printable(all.names[log])} names no message, so nothing orders it against the other logs"
    :never_sent(id, receipt) => "{label(all, receipt)} receives {printable(id)}, which no log sends"
    :sent_again(id, first, again) => "{label(all, again)} sends {printable(id)} again, "
      + "so its receipts are only known to follow {label(all, first)}"
    :large_nudge(line) =>
      "{label(all, line)} was nudged by ten minutes or more, so check each log's time zone"
  }
}

pub fn two_senders_text(all: Logs, clash: TwoSenders) -> Text {
  "{label(all, clash.first)} and {label(all, clash.second)} both send {printable(clash.id)}, "
    + "but only one machine may send each identifier"
}

fn label(all: Logs, line: Size) -> Text { printable(all.label(line)) }

// A log may hold anything, and mustn't be able to redraw the terminal. Tabs are harmless, and stay.
pub fn printable(bytes: [u8]) -> Text {
  if not bytes.has('\t') { return printf.replace_control_chars(bytes.utf8_lossy()) }
  bytes.split('\t').map(part => printf.replace_control_chars(part.utf8_lossy())).join("\t")
}
